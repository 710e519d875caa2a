import random
import vectors { vec2, vec3 }
import ./samples { between, plan_of, stretch }
import ./scene { RoadPlan, Stretch }
import ./switchback
import ./terrain { roadbed_depth }

fn Ground.height_at(self, x: F64, y: F64) -> F64 { @under(vec3(x, y, 0)).z + roadbed_depth }

test "a hill is as tall as described, and the road is cut through it" {
  land =
    Ground(Road(plan_of([stretch(400)])), [Hill { at: 200, offset: 60, height: 20, radius: 100 }])
  expect land.height_at(200, -60).is_near(20, 0.2)
  expect land.height_at(200, -3).is_near(0, 1e-9)
  expect land.height_at(200, 60).is_near(0, 1e-9)
}

test "a crest in the road runs out to both sides as a ridge" {
  land = Ground(Road(plan_of([stretch(200, rise: 10), stretch(200, rise: -10)])), [])
  expect land.height_at(200, 40) > 9 and land.height_at(200, -40) > 9
  expect land.height_at(390, 40) < 2
}

test "the ground has no cracks to see through" {
  route = Road(plan_of([stretch(90, turn: 70, rise: 9), stretch(60, turn: -120, rise: -12)]))
  land = Ground(route, [Hill { at: 40, offset: -300, height: 9, radius: 20 }])
  var edges = Set<List<Text>>()
  for piece in land.triangles() {
    for (from, to) in [(piece.a, piece.b), (piece.b, piece.c), (piece.c, piece.a)] {
      edges.add(["{from}", "{to}"])
    }
  }

  // Each edge is also a neighbor's, the other way around, unless it's on the rim.
  for piece in land.triangles() {
    for (from, to) in [(piece.a, piece.b), (piece.b, piece.c), (piece.c, piece.a)] {
      is_on_rim = from.mix(to, 0.5).xy().max_abs_component() > 4000
      expect is_on_rim or edges.has(["{to}", "{from}"])
    }
  }
}

test "things stand on the ground that's drawn" {
  land = Ground(Road(plan_of([stretch(80, turn: 40, rise: 9)])), [
    Hill { at: 40, offset: 50, height: 9, radius: 40 },
  ])
  for piece in land.triangles() {
    inside = piece.a * 0.5 + piece.b * 0.3 + piece.c * 0.2
    expect land.under(inside).z.is_near(inside.z, 1e-6)
  }
}

test "where two hills overlap, the taller wins" {
  (tall, low) = (
    Hill { at: 200, offset: 150, height: 20, radius: 100 },
    Hill { at: 200, offset: 150, height: 8, radius: 60 },
  )
  land = Ground(Road(plan_of([stretch(400)])), each([tall, low], [low, tall]))
  expect land.height_at(200, -150).is_near(20, 0.2)
}

fn Ground.corners(self) -> List<Point> {
  @triangles().flat_map(piece => [piece.a, piece.b, piece.c])
}

type FewRoads = Int where 0 <= it < 30

test "the land beside a steady slope is that slope, and is level beyond its ends" (seed: FewRoads) {
  var rng = random.new(u64(seed))
  (length, grade) = (between(edit rng, 10, 600), between(edit rng, -0.3, 0.3))
  land = Ground(Road(plan_of([stretch(length, rise: grade * length)])), [])
  for corner in land.corners() {
    dent = land.dents.depth_at(corner.xy())
    expect (corner.z + roadbed_depth + dent).is_near(grade * corner.x.clamp(0, length), 1e-6)

    // Only the foot of a steep slope is dented, and by no more than the crease there needs.
    from_foot = (corner.xy() - vec2(if grade > 0 { 0.0 } else { length }, 0)).abs()
    is_at_foot = from_foot.x < 4 and from_foot.y <= land.terrain.verge
    expect dent <= if is_at_foot { max(grade.abs() - 0.14, 0) + 1e-6 } else { 0 }
  }
}

test "with no hills, the land is never above or below all of the road" (seed: FewRoads) {
  var rng = random.new(u64(seed))
  land = Ground(Road(samples.wild_plan(edit rng)), [])
  heights = land.terrain.spots.map(spot => spot.position.z).sorted_by(height => height)
  for corner in land.corners() {
    dent = land.dents.depth_at(corner.xy())
    expect heights[0] - 1e-6 <= corner.z + roadbed_depth + dent <= heights[heights.size - 1] + 1e-6
    expect 0 <= dent < 0.3
  }
}

// Straight legs of 160 m on one grade, with hairpins between them that turn right and left in turn.
// The hairpins' own verges leave at least 10 m between them.
fn zigzag(edit rng: random.Rng, legs: Int, turn: F64) -> RoadPlan {
  (width, grade) = (between(edit rng, 3, 20), between(edit rng, -0.3, 0.3))
  var stretches: List<Stretch> = [stretch(160, rise: 160 * grade)]
  for leg in 1..legs {
    length = (max(width / 2 + 9, 15) + between(edit rng, 0.1, 15)) * turn.to_radians()
    stretches.push(stretch(length, if leg % 2 == 1 { turn } else { -turn }, length * grade))
    stretches.push(stretches[0])
  }

  RoadPlan { ..plan_of(stretches), width }
}

// How far the spot's verges are from those of the nearest part of the road that's lower. Going to
// another part by road takes at least half as long again as going straight there.
fn room_above(route: Road, at: F64) -> F64 {
  here = route.spot(at).position
  var room = F64.infinity(), other_at = 0.0
  while other_at < route.length + 0.5 {
    there = route.spot(min(other_at, route.length)).position
    across = (there - here).xy().length()
    if there.z < here.z and (other_at - at).abs() > 1.5 * across {
      room = min(room, across - route.width - 8)
    }

    other_at += 0.5
  }

  room
}

test "except at a bridge, the land meets every part of the road, out to its verges" (
  seed: FewRoads,
) {
  var rng = random.new(u64(seed))
  turn = if rng.chance(0.3) { 180.0 } else { between(edit rng, 130, 270) }
  route = Road(zigzag(edit rng, rng.between(2, 4), turn))
  at = route.length * rng.float()
  land = Ground(route, [Hill { at, offset: between(edit rng, -40, 40), height: 20, radius: 80 }])
  for step in 0..=150 {
    spot = route.spot(route.length * F64(step) / 150)
    room = room_above(route, route.length * F64(step) / 150)
    if room < 5 { continue }

    // The triangles round off the last 4 m before a bank, by up to 70 cm.
    (edge, verge) = (route.width / 2, route.width / 2 + 4)
    for offset in [-verge, -edge, 0, edge, verge] {
      point = spot.beside(offset)
      off_by = (land.height_at(point.x, point.y) - point.z).abs()
      if offset.abs() <= edge { expect off_by < 0.3 } else if room >= 9 { expect off_by < 1 }
    }
  }
}

test "on the side that's away from another part, the land follows the nearer one" (seed: FewRoads) {
  var rng = random.new(u64(seed))
  legs = rng.between(2, 4)
  route = Road(zigzag(edit rng, legs, 180))
  land = Ground(route, [])
  last_side = if legs % 2 == 0 { -1.0 } else { 1.0 }
  for (at, side) in [(40.0, -1.0), (70.0, -1.0), (route.length - 40, last_side)] {
    for meters in 0..=80 by 4 {
      point = route.spot(at).beside(side * F64(meters))
      expect land.height_at(point.x, point.y).is_near(point.z, 0.5)
    }
  }
}

test "between two parts, the land only goes from one's height to the other's" (seed: FewRoads) {
  var rng = random.new(u64(seed))
  route = Road(zigzag(edit rng, rng.between(2, 4), 180))
  land = Ground(route, [])
  from = route.spot(between(edit rng, 10, 150)).position
  to = switchback.passes_of(from.xy(), land.terrain.spots)[1]
  var highest = 0.0
  for step in 0..=40 {
    point = from.mix(to, F64(step) / 40)
    climbed = (land.height_at(point.x, point.y) - from.z) * (to.z - from.z).sign()
    expect highest - 0.1 <= climbed <= (to.z - from.z).abs() + 0.1
    highest = max(highest, climbed)
  }
}

// Points all over the asphalt as it's drawn. The gravel shoulders run into the land on purpose.
fn on_the_asphalt(route: Road) -> List<Point> {
  pavement.paved_part(route).flat_map(piece => [
    piece.a,
    piece.b,
    piece.c,
    piece.a.mix(piece.c, 0.5),
    piece.b.mix(piece.c, 0.3),
  ])
}

test "the foot of the steepest climb isn't under the land" {
  route = Road(plan_of([stretch(100, rise: 30)]))
  land = Ground(route, [])
  for point in on_the_asphalt(route) { expect land.under(point).z < point.z }
}

test "no part of any road is under the land" (seed: FewRoads) {
  var rng = random.new(u64(seed))
  plan = if rng.chance(0.8) { samples.wild_plan(edit rng) } else { zigzag(edit rng, 2, 200) }
  route = Road(RoadPlan { ..plan, width: between(edit rng, 3, 20) })
  at = route.length * rng.float()
  (offset, radius) = (between(edit rng, -30, 30), between(edit rng, 5, 60))
  land = Ground(route, [Hill { at, offset, height: 50, radius }])
  for point in on_the_asphalt(route) { expect land.under(point).z < point.z }
}

// The last test tries all of the asphalt on a few roads, and this tries a little of it on many.
test "no road is under the land where it crosses itself, or meets the steepest hill" (seed: u16) {
  var rng = random.new(u64(seed))
  route = Road(samples.wild_plan(edit rng))
  broad = Hill { at: route.length / 2, offset: 0, height: 50, radius: 60 }
  (offset, radius) = (between(edit rng, -30, 30), between(edit rng, 5, 30))
  steep = Hill { at: route.length * rng.float(), offset, height: 500, radius }
  (hill, reach) = each((broad, route.length), (steep, steep.radius))

  land = Ground(route, [hill])
  middle = route.spot(hill.at).position
  near = on_the_asphalt(route).filter(point => (point - middle).xy().length() <= reach)
  for _ in 0..10 {
    point = near[rng.below(near.size)]
    expect land.under(point).z < point.z
  }
}
