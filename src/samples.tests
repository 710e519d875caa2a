// Roads, scenes and trips that several modules' tests share.
import random
import shading
import ./canvas { Ramp, Shape, Surface, Window }
import ./drive { Direction, Drive }
import ./mesh { Point, Triangle }
import ./scene { Barn, Hill, Landmark, RoadPlan, Scene, Site, Stretch, Trees, Turnoff, View }
import ./survey { Finding, Trip }
import ./world { World }

pub fn stretch(length: F64, turn: F64 = 0, rise: F64 = 0) -> Stretch {
  Stretch { length, turn, rise, speed: none, inbound_speed: none }
}

// At 72 km/h, a car covers 20 m a second.
pub fn plan_of(stretches: [Stretch], speed: F64 = 72) -> RoadPlan { RoadPlan { speed, stretches } }

pub fn straight(length: F64, speed: F64 = 72) -> RoadPlan { plan_of([stretch(length)], speed) }

// Bare land, with one site to the right of the turnoff.
pub fn scene_of(road: RoadPlan, turnoff: F64) -> Scene {
  Scene {
    road,
    turnoff: Turnoff { at: turnoff },
    landmark: Landmark { height: 8, required_pixels: 20 },
    sites: [Site { name: "Lawn", at: turnoff, offset: 12 }],
  }
}

// A scene for a case whose answer is written out. Few frames keep it quick, and a high count of
// pixels keeps its sightings from flickering.
pub fn scene_with(
  road: RoadPlan,
  turnoff: F64,
  sites: [Site],
  hills: [Hill] = [],
  trees: [Trees] = [],
  barns: [Barn] = [],
  height: F64 = 10,
  required_pixels: Int = 100,
  frames_per_second: Int = 2,
) -> Scene {
  Scene {
    road,
    turnoff: Turnoff { at: turnoff },
    landmark: Landmark { height, required_pixels },
    sites,
    hills,
    trees,
    barns,
    view: View { frames_per_second },
  }
}

pub fn site(name: Str, at: F64, offset: F64, lift: F64 = 0) -> Site {
  Site { name, at, offset, lift }
}

pub fn maple(at: F64, offset: F64, height: F64 = 12) -> Trees {
  Trees { at, offset, height, kind: :maple }
}

// The road comes back 40 m to the right of where it went out.
pub fn hairpin(way_back: F64 = 200) -> RoadPlan {
  plan_of([stretch(200), stretch(63, turn: 180), stretch(way_back)], speed: 70)
}

// The road turns left through a quarter circle.
pub fn left_bend(speed: F64 = 72) -> RoadPlan {
  plan_of([stretch(200), stretch(80, turn: -90), stretch(200)], speed)
}

// It runs around the outside of that bend.
pub const outer_row = Trees { at: 200, until: 280.0, offset: 45, spacing: 4 }

// The road climbs 53 m, and comes back 40 m to the right of where it went out.
pub fn switchback_road(speed: F64) -> RoadPlan {
  plan_of([stretch(300, rise: 24), stretch(63, turn: 180, rise: 5), stretch(300, rise: 24)], speed)
}

// The first maple hides the stand, which would otherwise beat the field. The second hides nothing.
pub fn stand_and_field() -> Scene {
  scene_with(
    straight(400),
    turnoff: 300,
    sites: [site("Field", 300, -34), site("Stand", 300, 20)],
    trees: [maple(220, 12), maple(40, -15)],
  )
}

pub fn between(edit rng: random.Rng, low: F64, high: F64) -> F64 {
  low + (high - low) * rng.float()
}

// A few stretches, which may be as short, steep and tight as a scene allows.
pub fn wild_plan(edit rng: random.Rng) -> RoadPlan {
  var stretches = List<Stretch>()
  for _ in 0..rng.between(1, 4) {
    length = between(edit rng, 10, 90)
    turn = (length / 15).to_degrees() * between(edit rng, -1, 1)
    stretches.push(stretch(length, turn, length * between(edit rng, -0.3, 0.3)))
  }

  plan_of(stretches)
}

// A gentle bend with a site on each side of the turnoff. Four entries of trees, a barn and a hill
// stand near the lines of sight, and some of the entries are kept or are rows.
pub fn wooded_scene(edit rng: random.Rng) -> Scene {
  plan = plan_of([stretch(200, between(edit rng, -15, 15), between(edit rng, -6, 6))])
  var described = Scene {
    ..scene_of(plan, 110),
    landmark: Landmark { height: 10, required_pixels: rng.between(12, 30) },
    sites: [
      Site { name: "Right", at: 110, offset: 20, lift: between(edit rng, 0, 3) },
      Site { name: "Left", at: 110, offset: -20 },
    ],
    hills: [Hill { at: between(edit rng, 130, 180), offset: -14, height: 5, radius: 10 }],
    barns: [Barn { at: between(edit rng, 40, 90), offset: -14, length: 6, width: 5, height: 6 }],
    view: View { width: 128, height: 72, frames_per_second: 3 },
  }

  for _ in 0..4 {
    at = 110 + between(edit rng, 12, 45) * if rng.chance(0.6) { -1.0 } else { 1.0 }
    described.trees.push(Trees {
      at,
      offset: between(edit rng, 8, 14) * if rng.chance(0.8) { 1.0 } else { -1.0 },
      height: between(edit rng, 5, 10),
      kind: if rng.chance(0.3) { :pine } else { :maple },
      until: if rng.chance(0.3) { at + between(edit rng, 8, 20) } else { none },
      keep: rng.chance(0.15),
    })
  }

  described
}

// The scene as the owner would write it once these entries of `trees` are gone.
fn deleting(entries: [Size], described: Scene) -> Scene {
  var trees = List<Trees>()
  for entry, row in described.trees {
    if not entries.has(entry) { trees.push(row) }
  }

  Scene { ..described, trees }
}

// What a run with no options finds for the site alone, once the owner has deleted these entries.
pub fn found_by_hand(alone: Site, entries: [Size], described: Scene) -> Finding {
  edited = Scene { ..deleting(entries, described), sites: [alone] }
  survey.run(edited, World(edited))[0]
}

// A made-up trip with these counts, which goes nowhere. `turnoff` is the turnoff's frame.
pub fn trip_of(
  pixels: [Size],
  required: Int,
  turnoff: Size,
  direction: Direction = :outbound,
) -> Trip {
  Trip(Drive { direction, places: List.filled(pixels.size, 0.0), turnoff }, pixels, required)
}

// Where a ray meets the triangle's plane, if that's ahead and inside it.
pub fn depth_along(ray: Point, eye: Point, triangle: Triangle) -> F64? {
  normal = (triangle.b - triangle.a).cross(triangle.c - triangle.a)
  depth = normal.dot(triangle.a - eye) / normal.dot(ray)
  met = eye + ray * depth
  sides = [(triangle.a, triangle.b), (triangle.b, triangle.c), (triangle.c, triangle.a)]
  is_inside = sides.all(((from, to)) => (to - from).cross(met - from).dot(normal) >= 0)
  if depth > 0 and is_inside { depth } else { none }
}

pub const strip = Window { left: 0, top: 0, right: 10, bottom: 2 }

// A wall that faces the driver, and fills these columns.
pub fn wall(left: Size, right: Size, depth: F64, is_landmark: Bool = false) -> Shape {
  inside = Ramp { per_column: 0, per_row: 0, at_origin: 1 }
  Shape {
    bounds: Window { ..strip, left, right },
    edges: [inside; 3],
    volume: 3 * depth,
    surface: Surface { color: shading.white, is_landmark },
  }
}
