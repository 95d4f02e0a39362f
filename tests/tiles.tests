// Trims outlines that touch themselves but never cross, as a traced shape with holes does. Each is
// grown from triangular tiles, so the right pieces are known without cutting anything.
import perspective { Homography, Point, Window, point }
import random
import ../helpers { winding }

// A tile is joined only to the one that it grew from. The outline passes between any other two.
data Tile { center: Point, parent: Int? }
data Shape { outline: List<Point>, tiles: List<Tile> }

// Returns the last corner of the tile on the right of an edge. The tiles are the halves of unit
// squares, whose diagonals join the points at which x + y is even.
fn corner_on_right(from: Point, to: Point) -> Point {
  step = to - from
  right = point(step.y, -step.x)
  if step.x != 0 and step.y != 0 { return (from + to + right) / 2 }
  (if (from.x + from.y) % 2 == 0 { to } else { from }) + right
}

fn random_shape(edit rng: random.Rng) -> Shape {
  var outline: List<Point> = [point(0, 0), point(1, 0), point(1, 1)]
  var tiles: List<Tile> = [Tile { center: point(2, 1) / 3, parent: none }]
  var edge_tiles: List<Int> = [0, 0, 0]  // The tile on the left of each of the outline's edges.
  for _ in 0..rng.below(100) {
    edge = rng.below(outline.size)
    (from, to) = (outline[edge], outline[(edge + 1) % outline.size])
    corner = corner_on_right(from, to)
    center = (from + to + corner) / 3
    if corner.max_abs_component() > 3 or tiles.any(tile => tile.center == center) { continue }
    outline.insert(edge + 1, corner)
    tiles.push(Tile { center, parent: edge_tiles[edge] })
    edge_tiles[edge] = tiles.size - 1
    edge_tiles.insert(edge, tiles.size - 1)
  }

  Shape { outline, tiles }
}

test "each piece covers just one group of tiles that are joined inside the window" (seed: u32) {
  var rng = random.new(seed)
  for direction in [1, -1, 1, -1] {
    Shape { outline, tiles } = random_shape(edit rng)
    low = point(F64(rng.below(4)) - 3, F64(rng.below(4)) - 3)
    window = Window(low, point(F64(rng.below(3)) + 1, F64(rng.below(3)) + 1))
    polygon = if direction > 0 { outline } else { outline.reversed() }
    pieces = Homography.identity().map_polygon_within(polygon, window).pieces()

    // A tile in the window belongs to its parent's group, or starts one if that's outside.
    var groups = List<Int?>(), count = 0
    for tile in tiles {
      if not window.has(tile.center) {
        groups.push(none)
      } else if tile.parent is some(parent) and groups[parent] is some(group) {
        groups.push(group)
      } else {
        groups.push(count)
        count += 1
      }
    }

    expect pieces.size == count
    for piece in pieces {
      windings = tiles.map(tile => winding(piece, tile.center))
      covered = windings.find(direction) else panic("a piece covers a tile")
      expect groups[covered] is not none
      expect windings == groups.map(group => if group == groups[covered] { direction } else { 0 })
    }

    for tile in tiles.filter(tile => window.has(tile.center)) {
      expect pieces.sum(piece => winding(piece, tile.center)) == direction
    }
  }
}
