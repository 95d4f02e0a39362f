// Prints an SVG of a tiled yard as a camera sees it, knowing only where a rug's corners appear.
// The yard and its U-shaped path go on behind the camera, so they have to be trimmed.
import markup
import perspective { Homography, Point, Segment, Window, point }

const rug_in_meters = [point(0, 0), point(2, 0), point(2, 3), point(0, 3)]
const rug_in_pixels = [point(400, 440), point(625, 395), point(475, 285), point(325, 302)]
const picture_size = point(900, 520)

const path_in_meters = [
  point(-2, 12),
  point(-2, -20),
  point(4, -20),
  point(4, 12),
  point(3, 12),
  point(3, -19),
  point(-1, -19),
  point(-1, 12),
]

fn main() {
  camera = Homography.between(rug_in_meters, rug_in_pixels)
  picture = Window(point(0, 0), picture_size)
  var shapes = filled(camera, picture, square(point(-1e6, -1e6), 2e6), "#9dbb84")
  for x in -12..12 {
    for y in -12..12 {
      shade = if (x + y) % 2 == 0 { "#efe7d8" } else { "#d8cbb3" }
      shapes.append(filled(camera, picture, square(point(F64(x), F64(y)), 1), shade))
    }
  }

  shapes.append(filled(camera, picture, path_in_meters, "#6f8499"))
  shapes.append(filled(camera, picture, rug_in_meters, "#b8483a"))

  // The rug's long sides meet at a vanishing point.
  along = point(0, 1)
  for corner in rug_in_meters[..2] {
    guide = Segment { from: corner - along * 1e6, to: corner + along * 1e6 }
    Segment { from, to } = camera.map_segment_within(guide, picture) else continue
    shapes.push("<line x1='{from.x}' y1='{from.y}' x2='{to.x}' y2='{to.y}' stroke='#222'/>")
  }

  if camera.vanishing_point(along) is some(at) {
    shapes.push("<circle cx='{at.x}' cy='{at.y}' r='5' fill='#222'/>")
  }

  // A ball of the same size stands at each corner of the rug.
  for corner in rug_in_meters {
    at = camera.map_point(corner) else continue
    zoom = camera.magnification(corner) else continue
    radius = 0.1 * zoom.most
    shapes.push("<circle cx='{at.x}' cy='{at.y - radius}' r='{radius}' fill='#f0b429'/>")
  }

  svg: Html = """
    <svg xmlns="http://www.w3.org/2000/svg" width="{picture_size.x}" height="{picture_size.y}">
    <rect width="{picture_size.x}" height="{picture_size.y}" fill="#cfe6f5"/>{shapes}</svg>
    """

  Console.print(svg.text())
}

fn square(corner: Point, side: F64) -> [Point; 4] {
  [corner, corner + point(side, 0), corner + point(side, side), corner + point(0, side)]
}

fn filled(camera: Homography, picture: Window, polygon: [Point], color: Str) -> List<Html> {
  camera.map_polygon_within(polygon, picture).pieces().map(piece => {
    points = piece.map(at => "{at.x.to_fixed(2)},{at.y.to_fixed(2)}").join(" ")
    shape: Html = "<polygon points='{points}' fill='{color}'/>"
    shape
  })
}
