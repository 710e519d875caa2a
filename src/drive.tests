import random
import ./samples { plan_of, scene_of, stretch }
import ./scene { FrameRate }

test "each direction reaches the turnoff in its own time" {
  described = scene_of(plan_of([stretch(300)]), 200)
  (outbound, inbound) = (Drive(described, :outbound), Drive(described, :inbound))
  expect (outbound.turnoff, outbound.places.size) == (100, 150)
  expect (inbound.turnoff, inbound.places.size) == (50, 150)
  expect outbound.places[1].is_near(2, 1e-9) and inbound.places[1].is_near(298, 1e-9)
}

test "a stretch can have its own speed, and another for inbound drivers" {
  slow = Stretch { ..stretch(100), speed: 36.0 }
  uneven = Stretch { ..stretch(100), inbound_speed: 18.0 }
  described = scene_of(plan_of([slow, uneven]), 150)
  (outbound, inbound) = (Drive(described, :outbound), Drive(described, :inbound))
  expect (outbound.turnoff, outbound.places.size) == (125, 150)
  expect (inbound.turnoff, inbound.places.size) == (100, 300)
  expect inbound.places[250].is_near(50, 1e-9)
}

test "a turnoff at the road's end leaves one direction no frames before it" {
  described = scene_of(plan_of([stretch(100)]), 100)
  expect (Drive(described, :outbound).turnoff, Drive(described, :inbound).turnoff) == (50, 0)
}

test "the frames that count are just those before the turnoff" (seed: u32, direction: Direction) {
  var rng = random.new(u64(seed)), plan = samples.wild_plan(edit rng)
  plan.stretches = plan.stretches.map(part => Stretch { ..part, speed: F64(rng.between(5, 300)) })
  described = scene_of(plan, plan.length() * rng.float())
  trip = Drive(described, direction)
  for frame, place in trip.places {
    expect -1e-4 < place < plan.length() + 1e-4
    expect ((described.turnoff.at - place) * direction.sign > 1e-6) == (frame < trip.turnoff)
  }
}

test "each driver keeps to their own lane, and faces their own way" {
  var described = scene_of(plan_of([stretch(100)]), 50)
  route = Road(described.road)
  outbound = Drive(described, :outbound).camera_at(0, described, route)
  inbound = Drive(described, :inbound).camera_at(0, described, route)
  expect (outbound.eye.y, outbound.eye.z, inbound.eye.y) == (-1.75, 1.2, 1.75)
  expect (outbound.ray(0, 0).x, inbound.ray(0, 0).x) == (1.0, -1.0)

  described.road.drive_on = :left
  expect Drive(described, :outbound).camera_at(0, described, route).eye.y == 1.75
}

test "a frame that spans a change of speed is driven partly at each" {
  // The first 25 m take 1.25 s at 20 m/s, and the other 30 m take 3 s at 10 m/s.
  var described = scene_of(plan_of([stretch(25), Stretch { ..stretch(30), speed: 36.0 }]), 40)
  described.view.frames_per_second = 1
  (outbound, inbound) = (Drive(described, :outbound), Drive(described, :inbound))
  expect outbound.places.map(place => place.round_to(6)) == [15.0, 30.0, 40.0]
    and outbound.turnoff == 2
  expect inbound.places.map(place => place.round_to(6)) == [50.0, 40.0, 30.0]
    and inbound.turnoff == 1
}

test "a drive that's a frame out, too fast or cut short fails its check" {
  described = scene_of(plan_of([stretch(300)]), 200)
  right = Drive(described, each(Direction.all))
  late = Drive { ..right, turnoff: right.turnoff + 1 }
  expect not late.keeps_time(described) and not late.counts_only_the_approach(200)
  expect not Drive { ..right, turnoff: right.turnoff - 1 }.keeps_time(described)
  expect not Drive {
    ..right,
    places: right.places.map(place => 200 + (place - 200) * 1.001),
  }.keeps_time(described)

  expect not Drive { ..right, places: right.places[..148] }.keeps_time(described)
  expect not Drive { ..right, places: right.places[2..], turnoff: right.turnoff - 2 }.keeps_time(
    described
  )
}

type Speed = Int where 1 <= it <= 300
type Meters = Int where 10 <= it <= 40
data Part { meters: Meters, speed: Speed?, inbound_speed: Speed? }
type Parts = List<Part> where 1 <= it.size <= 4

// The seconds that each meter of the road takes, in the order that a driver meets them.
fn meter_times(parts: [Part], road_speed: Speed, direction: Direction) -> List<F64> {
  times = parts.flat_map(part => {
    own = if direction is :inbound { part.inbound_speed else part.speed } else { part.speed }
    List.filled(part.meters, 3.6 / F64(own else road_speed))
  })

  if direction is :inbound { times.reversed() } else { times }
}

// With whole meters and round speeds, the turnoff and the frames often fall just on a joint.
test "each frame is where a driver who's timed meter by meter would be" (
  parts: Parts,
  road_speed: Speed,
  rate: FrameRate,
  place: u8,
  direction: Direction,
) {
  stretches = parts.map(part => Stretch {
    length: F64(part.meters),
    speed: part.speed.map(speed => F64(speed)),
    inbound_speed: part.inbound_speed.map(speed => F64(speed)),
  })

  times = meter_times(parts, road_speed, direction)
  at = Int(place) % (times.size + 1)
  var described = scene_of(scene.RoadPlan { speed: F64(road_speed), stretches }, F64(at))
  described.view.frames_per_second = rate
  trip = Drive(described, direction)

  approach = if direction is :inbound { times.size - at } else { at }
  arrival = times[..approach].sum()
  expect F64(trip.turnoff) == (arrival * F64(rate) + 1e-6).floor()
  expect F64(trip.places.size - trip.turnoff)
    == (times[approach..].sum() * F64(rate) + 1e-6).floor()

  var meters = 0, clock = 0.0
  for frame, found in trip.places {
    now = arrival + F64(frame - trip.turnoff) / F64(rate)
    while clock + times[meters] <= now {
      clock += times[meters]
      meters += 1
    }

    driven = F64(meters) + (now - clock) / times[meters]
    expect found.is_near(
      if direction is :inbound { F64(times.size) - driven } else { driven },
      1e-6,
    )
  }
}

test "the check allows for rounding on a long road, and at its very ends" {
  crawl = Stretch { ..stretch(10.1), speed: 1.0 }
  plan = scene.RoadPlan { speed: 300, stretches: [crawl, stretch(49_999.9), crawl] }
  var described = scene_of(plan, each(0.0, 1e-9, 10.1, 50_010.0, plan.length() + 1e-6))
  described.view.frames_per_second = each(1, 100)
  trip = Drive(described, each(Direction.all))
  expect (F64(trip.places.size) / F64(described.view.frames_per_second)).is_near(672.72, 2)
}

test "the driver's eye, lane and view are the scene's, and tilt with the road" {
  var described = scene_of(plan_of([stretch(100, rise: 20)]), 50)
  described.road.width = 12
  described.view = scene.View { width: 101, height: 41, field_of_view: 90, eye_height: 2.5 }
  direction = each(Direction.all)
  trip = Drive(described, direction)
  driver = trip.camera_at(trip.turnoff, described, Road(described.road))
  expect (driver.eye - Point { x: 50, y: -3 * direction.sign, z: 12.5 }).length() < 1e-9
  expect (driver.view.width(), driver.view.height()) == (101, 41)

  // The outermost pixels' centers are half a pixel inside the 90 degrees.
  ahead = driver.ray(50, 20)
  expect (ahead.z / ahead.x).is_near(0.2, 1e-9) and ahead.x * direction.sign > 0
  expect (driver.ray(100, 20) - ahead).length().is_near(50 / 50.5, 1e-9)
}

test "no eye moves faster than the fastest pace" (seed: u32, direction: Direction) {
  var rng = random.new(u64(seed)), plan = samples.wild_plan(edit rng)
  plan.width = samples.between(edit rng, 3, 20)
  (described, route) = (scene_of(plan, 0), Road(plan))
  for step in 0..100 {
    at = (route.length - 0.01) * F64(step) / 99
    (here, next) = (route.spot(at), route.spot(at + 0.01))
    moved = eye_at(next, direction, described) - eye_at(here, direction, described)
    expect moved.length() <= 0.01 * fastest_pace(route)
  }
}
