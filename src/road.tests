import math { pi }
import random
import ./samples { plan_of, stretch }

fn is_at(point: Point, x: F64, y: F64, z: F64) -> Bool { (point - vec3(x, y, z)).length() < 1e-9 }

test "a quarter turn to the right follows its circle" {
  road = Road(plan_of([stretch(100), stretch(50 * pi, turn: 90), stretch(30)]))
  expect is_at(road.spot(40).beside(5), 40, -5, 0)
  expect is_at(road.spot(100 + 50 * pi).position, 200, -100, 0)
  expect is_at(road.spot(road.length).beside(5), 195, -130, 0)
}

test "a crest is level, and as high as described" {
  road = Road(plan_of([stretch(100, rise: 8), stretch(50, rise: -3)]))
  expect is_at(road.spot(100).position, 100, 0, 8) and road.spot(100).grade.is_near(0, 1e-12)
  expect is_at(road.spot(150).position, 150, 0, 5)
}

test "a steady climb is the same when it's described in two parts" {
  road = Road(plan_of([stretch(100, rise: 5), stretch(60, rise: 3)]))
  for at in [30.0, 100.0, 140.0] { expect is_at(road.spot(at).position, at, 0, at / 20) }
}

test "a road has no jump, kink or hump of its own making" (seed: u32) {
  var rng = random.new(u64(seed))
  road = Road(samples.wild_plan(edit rng))
  for piece in road.pieces {
    for tenth in 0..=10 {
      at = piece.at + piece.stretch.length * F64(tenth) / 10
      spot = road.spot(at)
      climbed = spot.position.z - piece.start.position.z
      expect min(piece.stretch.rise, 0) - 1e-9 <= climbed <= max(piece.stretch.rise, 0) + 1e-9

      travel = (road.spot(at + 0.001).position - road.spot(at - 0.001).position) * 500
      expect (travel - Point.of(spot.ahead, spot.grade)).length() < 0.001
    }
  }
}
