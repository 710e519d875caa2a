// The gravel driveway at the turnoff.
import vectors { vec3 }
import ./canvas { Surface }
import ./ground { Ground }
import ./mesh { Point, Triangle }
import ./pavement { gravel }
import ./road { Road }
import ./scene { Turnoff }

// It lies on the ground, and flares where it meets the road.
pub fn surface(route: Road, land: Ground, turnoff: Turnoff) -> List<Triangle> {
  claim mesh.is_scenery(result)

  spot = route.spot(turnoff.at)
  side = turnoff.side.sign
  edges = List.filled_by(16, meters => {
    middle = spot.beside(side * (route.width / 2 + F64(meters)))
    half = Point.of(spot.ahead, 0) * (side * (3 + 5 / F64(meters + 1)))
    above = vec3(0.0, 0.0, 0.08)
    (land.under(middle - half) + above, land.under(middle + half) + above)
  })

  var triangles = List<Triangle>()
  for index in 1..edges.size {
    (inner, outer) = (edges[index - 1], edges[index])
    triangles += mesh.quad(inner.0, outer.0, outer.1, inner.1, Surface { color: gravel })
  }

  triangles
}
