// The perspective mapping between two quadrilaterals.

pub module

import ./shapes

pub type Point = shapes.Point
pub type NumberError = shapes.NumberError

pub fn point(x: F64, y: F64) -> Point { shapes.point(x, y) }
