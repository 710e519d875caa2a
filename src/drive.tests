import random
import ./samples { plan_of, scene_of, stretch }

test "each direction reaches the turnoff in its own time" {
  described = scene_of(plan_of([stretch(300)]), 200)
  (outbound, inbound) = (Drive(described, :outbound), Drive(described, :inbound))
  expect (outbound.turnoff, outbound.places.size) == (100, 150)
  expect (inbound.turnoff, inbound.places.size) == (50, 150)
  expect outbound.places[1].is_near(2, 1e-9) and inbound.places[1].is_near(298, 1e-9)
}

test "a stretch can have its own speed, and another for inbound drivers" {
  slow = Stretch { ..stretch(100), speed: 36.0 }
  uneven = Stretch { ..stretch(100), inbound_speed: 18.0 }
  described = scene_of(plan_of([slow, uneven]), 150)
  (outbound, inbound) = (Drive(described, :outbound), Drive(described, :inbound))
  expect (outbound.turnoff, outbound.places.size) == (125, 150)
  expect (inbound.turnoff, inbound.places.size) == (100, 300)
  expect inbound.places[250].is_near(50, 1e-9)
}

test "a turnoff at the road's end leaves one direction no frames before it" {
  described = scene_of(plan_of([stretch(100)]), 100)
  expect (Drive(described, :outbound).turnoff, Drive(described, :inbound).turnoff) == (50, 0)
}

test "the frames that count are just those before the turnoff" (seed: u32, direction: Direction) {
  var rng = random.new(u64(seed)), plan = samples.wild_plan(edit rng)
  plan.stretches = plan.stretches.map(part => Stretch { ..part, speed: F64(rng.between(5, 300)) })
  described = scene_of(plan, plan.length() * rng.float())
  trip = Drive(described, direction)
  for frame, place in trip.places {
    expect -1e-4 < place < plan.length() + 1e-4
    expect ((described.turnoff.at - place) * direction.sign > 1e-6) == (frame < trip.turnoff)
  }
}

test "each driver keeps to their own lane, and faces their own way" {
  var described = scene_of(plan_of([stretch(100)]), 50)
  route = Road(described.road)
  outbound = Drive(described, :outbound).camera_at(0, described, route)
  inbound = Drive(described, :inbound).camera_at(0, described, route)
  expect (outbound.eye.y, outbound.eye.z, inbound.eye.y) == (-1.75, 1.2, 1.75)
  expect (outbound.ray(0, 0).x, inbound.ray(0, 0).x) == (1.0, -1.0)

  described.road.drive_on = :left
  expect Drive(described, :outbound).camera_at(0, described, route).eye.y == 1.75
}
