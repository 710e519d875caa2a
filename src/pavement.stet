// The road's surface, and the gravel driveway at the turnoff.
import shading { Rgb, srgb }
import vectors { vec3 }
import ./canvas { Surface }
import ./ground { Ground }
import ./mesh { Point, Triangle }
import ./road { Road, Spot }
import ./scene { Turnoff }

const asphalt = srgb(0x55575c)
const gravel = srgb(0xb3a78c)
const white_paint = srgb(0xeeeee6)
const yellow_paint = srgb(0xf2c230)

// Markings are strips of their own, and not a layer on top, so no two surfaces are equally near.
fn cross_section(spot: Spot, width: F64) -> [Point; 8] {
  edge = width / 2
  into_ground = vec3(0.0, 0.0, -0.3)
  [
    spot.beside(-edge - 1.5) + into_ground,
    spot.beside(-edge),
    spot.beside(-edge + 0.15),
    spot.beside(-0.08),
    spot.beside(0.08),
    spot.beside(edge - 0.15),
    spot.beside(edge),
    spot.beside(edge + 1.5) + into_ground,
  ]
}

// The strips of the cross section from `first` up to `end`, all along the road.
fn strips(route: Road, first: Size, end: Size) -> List<Triangle> {
  claim mesh.is_scenery(result)

  sections = route.spots(3).map(spot => cross_section(spot, route.width))
  var triangles = List<Triangle>()
  for index in 1..sections.size {
    (near, far) = (sections[index - 1], sections[index])
    center = if index % 3 == 0 { yellow_paint } else { asphalt }
    colors: [Rgb; 7] = [gravel, white_paint, asphalt, center, asphalt, white_paint, gravel]
    for strip in first..end {
      triangles += mesh.quad(near[strip], near[strip + 1], far[strip + 1], far[strip], Surface {
        color: colors[strip],
      })
    }
  }

  triangles
}

pub fn surface(route: Road) -> List<Triangle> {
  claim mesh.is_scenery(result)

  strips(route, 0, 7)
}

// The surface without its gravel shoulders, which run into the land.
pub fn paved_part(route: Road) -> List<Triangle> { strips(route, 1, 6) }

// It lies on the ground, and flares where it meets the road.
pub fn driveway(route: Road, land: Ground, turnoff: Turnoff) -> List<Triangle> {
  claim mesh.is_scenery(result)

  spot = route.spot(turnoff.at)
  side = turnoff.side.sign
  edges = List.filled_by(16, meters => {
    middle = spot.beside(side * (route.width / 2 + F64(meters)))
    half = Point.of(spot.ahead, 0) * (side * (3 + 5 / F64(meters + 1)))
    above = vec3(0.0, 0.0, 0.08)
    (land.under(middle - half) + above, land.under(middle + half) + above)
  })

  var triangles = List<Triangle>()
  for index in 1..edges.size {
    (inner, outer) = (edges[index - 1], edges[index])
    triangles += mesh.quad(inner.0, outer.0, outer.1, inner.1, Surface { color: gravel })
  }

  triangles
}
