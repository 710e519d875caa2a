// The road's surface.
import shading { Rgb, srgb }
import vectors { vec3 }
import ./canvas { Surface }
import ./mesh { Point, Triangle }
import ./road { Road, Spot }

const asphalt = srgb(0x55575c)
pub const gravel = srgb(0xb3a78c)
const white_paint = srgb(0xeeeee6)
const yellow_paint = srgb(0xf2c230)

// The strips that run along the road, from left to right. Markings are strips of their own, and not
// a layer on top, so no two surfaces are equally near. The center line is dashed.
table Strip      | color: Rgb   | is_paved: Bool {
  left_shoulder  | gravel       | false
  left_line      | white_paint  | true
  left_lane      | asphalt      | true
  center_line    | yellow_paint | true
  right_lane     | asphalt      | true
  right_line     | white_paint  | true
  right_shoulder | gravel       | false
}

// The left edge of each strip, and then the right edge of the last.
fn cross_section(spot: Spot, width: F64) -> [Point; 8] {
  edge = width / 2
  into_ground = vec3(0.0, 0.0, -0.3)
  [
    spot.beside(-edge - 1.5) + into_ground,
    spot.beside(-edge),
    spot.beside(-edge + 0.15),
    spot.beside(-0.08),
    spot.beside(0.08),
    spot.beside(edge - 0.15),
    spot.beside(edge),
    spot.beside(edge + 1.5) + into_ground,
  ]
}

fn triangles_of(strips: [Strip], route: Road) -> List<Triangle> {
  claim mesh.is_scenery(result)

  sections = route.spots(3).map(spot => cross_section(spot, route.width))
  var triangles = List<Triangle>()
  for index in 1..sections.size {
    (near, far) = (sections[index - 1], sections[index])
    for strip in strips {
      is_between_dashes = strip is :center_line and index % 3 != 0
      color = if is_between_dashes { asphalt } else { strip.color }
      (left, right) = (Int(strip), Int(strip) + 1)
      triangles += mesh.quad(near[left], near[right], far[right], far[left], Surface { color })
    }
  }

  triangles
}

pub fn surface(route: Road) -> List<Triangle> {
  claim mesh.is_scenery(result)

  triangles_of(Strip.all, route)
}

// The surface without its gravel shoulders, which run into the land.
pub fn paved_part(route: Road) -> List<Triangle> {
  triangles_of(Strip.all.filter(strip => strip.is_paved), route)
}
