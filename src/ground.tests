import random
import vectors { vec3 }
import ./samples { plan_of, stretch }

fn Ground.height_at(self, x: F64, y: F64) -> F64 { @under(vec3(x, y, 0)).z + roadbed_depth }

test "a hill is as tall as described, and the road is cut through it" {
  land =
    Ground(Road(plan_of([stretch(400)])), [Hill { at: 200, offset: 60, height: 20, radius: 100 }])
  expect land.height_at(200, -60).is_near(20, 0.2)
  expect land.height_at(200, -3).is_near(0, 1e-9)
  expect land.height_at(200, 60).is_near(0, 1e-9)
}

test "a crest in the road runs out to both sides as a ridge" {
  land = Ground(Road(plan_of([stretch(200, rise: 10), stretch(200, rise: -10)])), [])
  expect land.height_at(200, 40) > 9 and land.height_at(200, -40) > 9
  expect land.height_at(390, 40) < 2
}

test "the ground never buries the driver, even where the road crosses itself" (seed: u16) {
  var rng = random.new(u64(seed))
  route = Road(samples.wild_plan(edit rng))
  land = Ground(route, [Hill { at: route.length / 2, offset: 0, height: 50, radius: 60 }])
  for _ in 0..10 {
    lane = route.spot(route.length * rng.float()).beside(samples.between(edit rng, -1.75, 1.75))
    expect land.under(lane).z < lane.z + 0.5  // This is the lowest eye that a scene allows.
  }
}

test "the ground has no cracks to see through" {
  route = Road(plan_of([stretch(90, turn: 70, rise: 9), stretch(60, turn: -120, rise: -12)]))
  land = Ground(route, [Hill { at: 40, offset: -300, height: 9, radius: 20 }])
  var edges = Set<List<Text>>()
  for piece in land.triangles() {
    for (from, to) in [(piece.a, piece.b), (piece.b, piece.c), (piece.c, piece.a)] {
      edges.add(["{from}", "{to}"])
    }
  }

  // Each edge is also a neighbor's, the other way around, unless it's on the rim.
  for piece in land.triangles() {
    for (from, to) in [(piece.a, piece.b), (piece.b, piece.c), (piece.c, piece.a)] {
      is_on_rim = from.mix(to, 0.5).xy().max_abs_component() > 4000
      expect is_on_rim or edges.has(["{to}", "{from}"])
    }
  }
}

test "things stand on the ground that's drawn" {
  land = Ground(Road(plan_of([stretch(80, turn: 40, rise: 9)])), [
    Hill { at: 40, offset: 50, height: 9, radius: 40 },
  ])
  for piece in land.triangles() {
    inside = piece.a * 0.5 + piece.b * 0.3 + piece.c * 0.2
    expect land.under(inside).z.is_near(inside.z, 1e-6)
  }
}

test "where two hills overlap, the taller wins" {
  (tall, low) = (
    Hill { at: 200, offset: 150, height: 20, radius: 100 },
    Hill { at: 200, offset: 150, height: 8, radius: 60 },
  )
  land = Ground(Road(plan_of([stretch(400)])), each([tall, low], [low, tall]))
  expect land.height_at(200, -150).is_near(20, 0.2)
}

fn Ground.corners(self) -> List<Point> {
  @triangles().flat_map(piece => [piece.a, piece.b, piece.c])
}

type FewRoads = Int where 0 <= it < 30

test "the land beside a steady slope is that slope, and is level beyond its ends" (seed: FewRoads) {
  var rng = random.new(u64(seed))
  (length, grade) = (samples.between(edit rng, 10, 600), samples.between(edit rng, -0.3, 0.3))
  land = Ground(Road(plan_of([stretch(length, rise: grade * length)])), [])
  for corner in land.corners() {
    expect (corner.z + roadbed_depth).is_near(grade * corner.x.clamp(0, length), 1e-6)
  }
}

test "with no hills, the land is never above or below all of the road" (seed: FewRoads) {
  var rng = random.new(u64(seed))
  land = Ground(Road(samples.wild_plan(edit rng)), [])
  heights = land.spots.map(spot => spot.position.z).sorted_by(height => height)
  for corner in land.corners() {
    expect heights[0] - 1e-6 <= corner.z + roadbed_depth <= heights[heights.size - 1] + 1e-6
  }
}

test "a hill loses no more height than the road goes through" (seed: u16) {
  var rng = random.new(u64(seed))
  route = Road(samples.wild_plan(edit rng))
  hills = List.filled_by(2, _ => Hill {
    at: route.length * rng.float(),
    offset: samples.between(edit rng, -100, 100),
    height: samples.between(edit rng, 1, 100),
    radius: samples.between(edit rng, 5, 60),
  })

  (bare, land) = (Ground(route, []), Ground(route, hills))
  for mound in land.mounds {
    // The hill's greatest height on the road or its verges, which is 0 if it's clear of them.
    var in_the_way = 0.0
    for spot in route.spots(0.5) {
      out = max((spot.position.xy() - mound.center).length() - land.verge - 0.5, 0)
      in_the_way = max(in_the_way, mound.height_at(mound.center + vec2(out, 0)))
    }

    for _ in 0..20 {
      place = mound.center + vec2(rng.float() - 0.5, rng.float() - 0.5) * mound.radius
      added = land.corner_at(place).z - bare.corner_at(place).z
      expect added >= mound.height_at(place) - in_the_way - 1e-6
      expect -1e-6 <= added <= land.mounds.sum(any_hill => any_hill.height_at(place)) + 1e-6
    }
  }
}

test "even the steepest hill beside the road never buries the driver" (seed: u16) {
  var rng = random.new(u64(seed))
  route = Road(samples.wild_plan(edit rng))
  at = route.length * rng.float()
  (offset, radius) = (samples.between(edit rng, -30, 30), samples.between(edit rng, 5, 30))
  land = Ground(route, [Hill { at, offset, height: 500, radius }])
  for _ in 0..10 {
    near = (at + samples.between(edit rng, -radius, radius)).clamp(0, route.length)
    lane = route.spot(near).beside(samples.between(edit rng, -1.75, 1.75))
    expect land.under(lane).z < lane.z + 0.5
  }
}
