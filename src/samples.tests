// Roads and scenes that several modules' tests share.
import random
import shading
import ./canvas { Ramp, Shape, Surface, Window }
import ./mesh { Point, Triangle }
import ./scene { Landmark, RoadPlan, Scene, Site, Stretch, Turnoff }

pub fn stretch(length: F64, turn: F64 = 0, rise: F64 = 0) -> Stretch {
  Stretch { length, turn, rise, speed: none, inbound_speed: none }
}

// At 72 km/h, a car covers 20 m a second.
pub fn plan_of(stretches: [Stretch]) -> RoadPlan { RoadPlan { speed: 72, stretches } }

// Bare land, with one site to the right of the turnoff.
pub fn scene_of(road: RoadPlan, turnoff: F64) -> Scene {
  Scene {
    road,
    turnoff: Turnoff { at: turnoff },
    landmark: Landmark { height: 8, required_pixels: 20 },
    sites: [Site { name: "Lawn", at: turnoff, offset: 12 }],
  }
}

pub fn between(edit rng: random.Rng, low: F64, high: F64) -> F64 {
  low + (high - low) * rng.float()
}

// A few stretches, which may be as short, steep and tight as a scene allows.
pub fn wild_plan(edit rng: random.Rng) -> RoadPlan {
  var stretches = List<Stretch>()
  for _ in 0..rng.between(1, 4) {
    length = between(edit rng, 10, 90)
    turn = (length / 15).to_degrees() * between(edit rng, -1, 1)
    stretches.push(stretch(length, turn, length * between(edit rng, -0.3, 0.3)))
  }

  plan_of(stretches)
}

// Where a ray meets the triangle's plane, if that's ahead and inside it.
pub fn depth_along(ray: Point, eye: Point, triangle: Triangle) -> F64? {
  normal = (triangle.b - triangle.a).cross(triangle.c - triangle.a)
  depth = normal.dot(triangle.a - eye) / normal.dot(ray)
  met = eye + ray * depth
  sides = [(triangle.a, triangle.b), (triangle.b, triangle.c), (triangle.c, triangle.a)]
  is_inside = sides.all(((from, to)) => (to - from).cross(met - from).dot(normal) >= 0)
  if depth > 0 and is_inside { depth } else { none }
}

pub const strip = Window { left: 0, top: 0, right: 10, bottom: 2 }

// A wall that faces the driver, and fills these columns.
pub fn wall(left: Size, right: Size, depth: F64, is_landmark: Bool = false) -> Shape {
  inside = Ramp { per_column: 0, per_row: 0, at_origin: 1 }
  Shape {
    bounds: Window { ..strip, left, right },
    edges: [inside; 3],
    volume: 3 * depth,
    surface: Surface { color: shading.white, is_landmark },
  }
}
