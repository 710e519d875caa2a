// Scenes with something that's nearly in the way, and slow models of whether it is. The models try
// the road every 4 cm.
import random
import ./road { Road }
import ./samples { between, scene_of, stretch }
import ./scene { Barn, Scene, Site, Trees, View }

// What a model says of one entry in a scene. `near` has the places where it's 10 cm away or less.
pub data Verdict { entry: Text, is_in_the_way: Bool, near: List<F64> }

pub type Kind = sites | trees | barns

fn places_along(route: Road) -> List<F64> {
  gaps = (route.length / 0.04).ceil().to_int() else panic("a road's length is finite")
  List.filled_by(gaps + 1, index => route.length * F64(index) / F64(gaps))
}

// The place of each tree in a row.
pub fn trunks_of(row: Trees) -> List<F64> {
  var places: List<F64> = [row.at]
  while places[places.size - 1] + row.spacing <= (row.until else row.at) {
    places.push(places[places.size - 1] + row.spacing)
  }

  places
}

// A road of any width that comes back on itself, above or below, with a view that's quick to draw.
fn winding_scene(edit rng: random.Rng) -> Scene {
  var plan = samples.wild_plan(edit rng)
  plan.width = between(edit rng, 3, 20)
  plan.drive_on = if rng.chance(0.5) { :left } else { :right }
  turn = between(edit rng, 120, 270) * if rng.chance(0.5) { -1.0 } else { 1.0 }
  plan.stretches.push(stretch(75, turn, between(edit rng, -15, 15)))
  plan.stretches.push(stretch(between(edit rng, 10, 60)))
  var described = scene_of(plan, plan.length() * rng.float())
  described.sites[0].offset = 1000
  described.view = View {
    width: 16,
    height: 16,
    frames_per_second: 1,
    eye_height: between(edit rng, 0.5, 5),
  }

  described
}

// `floor` is the length and width of what stands at each of the places.
fn on_the_map(route: Road, entry: Str, places: [F64], offset: F64, floor: (F64, F64)) -> Verdict {
  var verdict = Verdict { entry, is_in_the_way: false, near: [] }
  middles = places.map(at => (route.spot(at).beside(offset).xy(), route.spot(at).ahead))
  for at in places_along(route) {
    center = route.spot(at).position.xy()
    for (middle, ahead) in middles {
      along = (center - middle).dot(ahead).clamp(-floor.0 / 2, floor.0 / 2)
      across = (center - middle).dot(ahead.perpendicular()).clamp(-floor.1 / 2, floor.1 / 2)
      closest = middle + ahead * along + ahead.perpendicular() * across
      distance = (closest - center).length()
      if distance <= route.width / 2 { verdict.is_in_the_way = true }
      if distance <= route.width / 2 + 0.1 { verdict.near.push(at) }
    }
  }

  verdict
}

// Returns a scene, and the model's verdict on it, for each side of the road's edge. The thing
// that's tried is well clear of the road at its own `at`, and is too small to reach a driver.
pub fn either_side_of_the_edge(edit rng: random.Rng, kind: Kind) -> List<(Scene, Verdict)> {
  loop {
    var bare = winding_scene(edit rng)
    bare.landmark.height = 1
    route = Road(bare.road)
    at = route.length * rng.float()
    row = Trees { at, offset: 0, height: 1, until: min(at + 40, route.length), spacing: 13 }
    (length, width) = (between(edit rng, 1, 60), between(edit rng, 1, 30))
    places: List<F64> = if kind is :trees { trunks_of(row) } else { [at] }
    floor = if kind is :barns { (length, width) } else { (0.0, 0.0) }
    entry = "{kind.name}[1]"

    side = if rng.chance(0.5) { -1.0 } else { 1.0 }
    start = route.width / 2 + floor.1 / 2 + 0.5
    var one = side * start, other = side * (start + between(edit rng, 0, 40))
    is_one_on = on_the_map(route, entry, places, one, floor).is_in_the_way
    if on_the_map(route, entry, places, other, floor).is_in_the_way == is_one_on { continue }
    while (one - other).abs() > 0.01 {
      middle = (one + other) / 2
      is_on = on_the_map(route, entry, places, middle, floor).is_in_the_way
      if is_on == is_one_on { one = middle } else { other = middle }
    }

    (on, off) = if is_one_on { (one, other) } else { (other, one) }
    return [on, off + (off - on).sign() * 0.2].map(offset => {
      var described = bare
      match kind {
        :sites => described.sites.push(Site { name: "Tried", at, offset })
        :trees => described.trees = [Trees { at, offset: 1000 }, Trees { ..row, offset }]
        :barns => described.barns = [Barn { at, offset: 1000 }, Barn { at, offset, length, width }]
      }

      (described, on_the_map(route, entry, places, offset, floor))
    })
  }
}
