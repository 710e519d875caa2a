// Sunlit triangles in the world, which is measured in meters, with z pointing up.
import math { pi }
import shading { Rgb, rgb }
import vectors { vec3 }
import ./canvas { Surface }

pub type Point = vectors.Vec3<F64>
pub type MapPoint = vectors.Vec2<F64>

pub data Triangle { a: Point, b: Point, c: Point, surface: Surface }

// Whether none of the triangles could be counted as the landmark.
pub spec fn is_scenery(triangles: [Triangle]) -> Bool {
  every piece in triangles { not piece.surface.is_landmark }
}

const toward_sun: Point = vec3(-0.45, -0.48, 0.75)
const sunlight = rgb(0.85, 0.78, 0.62)
const skylight = rgb(0.42, 0.46, 0.54)

// The corners go counterclockwise, as seen from the side that's lit.
pub fn triangle(a: Point, b: Point, c: Point, surface: Surface) -> Triangle {
  claim result.surface.is_landmark == surface.is_landmark

  facing = (b - a).cross(c - a).normalize_or_zero()
  light = skylight + sunlight * F32(max(facing.dot(toward_sun), 0))
  Triangle { a, b, c, surface: Surface { ..surface, color: surface.color * light } }
}

pub fn quad(a: Point, b: Point, c: Point, d: Point, surface: Surface) -> List<Triangle> {
  [triangle(a, b, c, surface), triangle(a, c, d, surface)]
}

// A flat, convex shape.
pub data Face { corners: List<Point> }

// The parts of the faces that are to the left of a line, as seen from above.
pub fn left_of(faces: [Face], from: Point, to: Point) -> List<Face> {
  line = (to - from).xy()
  faces.filter_map(face => {
    var corners = List<Point>()
    for index, corner in face.corners {
      next = face.corners[(index + 1) % face.corners.size]
      (here, there) = (line.cross((corner - from).xy()), line.cross((next - from).xy()))
      if here >= 0 { corners.push(corner) }
      if here * there < 0 { corners.push(corner.mix(next, here / (here - there))) }
    }

    if corners.is_empty() { none } else { Face { corners } }
  })
}

fn distance_to_edge(point: Point, from: Point, to: Point) -> F64 {
  share = (point - from).dot(to - from) / (to - from).length_squared()
  (point - from.mix(to, share.clamp(0, 1))).length()
}

fn Triangle.distance_to(self, point: Point) -> F64 {
  normal = (@b - @a).cross(@c - @a)
  edges = [(@a, @b), (@b, @c), (@c, @a)]
  if edges.all(((from, to)) => (to - from).cross(point - from).dot(normal) > 0) {
    return (point - @a).dot(normal).abs() / normal.length()
  }

  var nearest = F64.infinity()
  for (from, to) in edges { nearest = min(nearest, distance_to_edge(point, from, to)) }
  nearest
}

// How much of the view from the point it fills, in steradians. That's negative from its lit side.
// The formula is Van Oosterom and Strackee's.
fn Triangle.solid_angle_from(self, point: Point) -> F64 {
  a = (@a - point).normalize_or_zero()
  b = (@b - point).normalize_or_zero()
  c = (@c - point).normalize_or_zero()
  2 * a.dot(b.cross(c)).atan2(1 + a.dot(b) + b.dot(c) + c.dot(a))
}

// The distance to the nearest of the triangles, which have to make closed solids that may overlap.
// It's negative inside any of them.
pub fn signed_distance(solids: [Triangle], point: Point) -> F64 {
  var nearest = F64.infinity(), angle = 0.0
  for piece in solids {
    nearest = min(nearest, piece.distance_to(point))
    angle += piece.solid_angle_from(point)
  }

  // Each solid adds 4 pi if it surrounds the point, and otherwise nothing.
  if angle > 2 * pi { -nearest } else { nearest }
}

// Triangles inside one sphere, so that a camera can pass over all of them at once.
pub data Cluster { center: Point, radius: F64, triangles: List<Triangle> }

const cluster_size = 64

pub fn cluster(triangles: [Triangle]) -> Cluster {
  require not triangles.is_empty()
  claim identical(result.triangles, triangles)

  var low = triangles[0].a, high = triangles[0].a
  for each_one in triangles {
    low = low.min(each_one.a).min(each_one.b).min(each_one.c)
    high = high.max(each_one.a).max(each_one.b).max(each_one.c)
  }

  Cluster { center: low.mix(high, 0.5), radius: (high - low).length() / 2, triangles }
}

// Drawing is fastest if triangles that are close in the list are close in the world.
pub fn clusters(triangles: [Triangle]) -> List<Cluster> {
  // No triangle is lost or added.
  claim identical(result.flat_map(group => group.triangles), triangles)
  claim if is_scenery(triangles) {
    every group in result { is_scenery(group.triangles) }
  }

  var groups = List<Cluster>(), start = 0
  while start < triangles.size {
    end = min(start + cluster_size, triangles.size)
    groups.push(cluster(triangles[start..end]))
    start = end
  }

  groups
}
