// Where the driver is in each frame of a trip from one end of the road to the other.
import ./camera { Camera }
import ./mesh { Point }
import ./road { Road, Spot }
import ./scene { Scene, Stretch }

pub table Direction | sign: F64 {
  outbound          | 1
  inbound           | -1
}

// `places` has each frame's distance along the road. A frame stands for the time until the next
// one, and the frame `turnoff` falls exactly at the turnoff. So the frames before it cover only
// time that's really spent before the turnoff.
pub data Drive { direction: Direction, places: List<F64>, turnoff: Size }
  where turnoff <= places.size

// One stretch of a trip. It's entered at the place `from`, after `start` seconds.
data Leg { start: F64, seconds: F64, from: F64, velocity: F64 }

fn meters_per_second(described: Scene, stretch: Stretch, direction: Direction) -> F64 {
  usual = stretch.speed else described.road.speed
  per_hour = match direction {
    :outbound => usual
    :inbound => stretch.inbound_speed else usual
  }

  per_hour / 3.6
}

fn legs_of(described: Scene, direction: Direction) -> List<Leg> {
  var stretches: List<Stretch> = copy described.road.stretches, start = 0.0, from = 0.0
  if direction is :inbound {
    stretches.reverse()
    from = described.road.length()
  }

  var legs = List<Leg>()
  for stretch in stretches {
    speed = meters_per_second(described, stretch, direction)
    legs.push(Leg {
      start,
      seconds: stretch.length / speed,
      from,
      velocity: speed * direction.sign,
    })

    start += stretch.length / speed
    from += stretch.length * direction.sign
  }

  legs
}

// How much of the leg is driven before reaching `place`.
fn Leg.seconds_before(self, place: F64) -> F64 { ((place - @from) / @velocity).clamp(0, @seconds) }

fn place_after(legs: [Leg], seconds: F64) -> F64 {
  leg = legs[legs[1..].partition_point(later => later.start <= seconds)]
  leg.from + (seconds - leg.start) * leg.velocity
}

// The small allowance keeps rounding from costing a whole frame.
fn whole_frames(seconds: F64, rate: F64) -> Int {
  (seconds * rate + 1e-6).floor().to_int() else panic("a trip's time is finite")
}

// The time that a driver spends between `place` and the end where the road's description starts.
// It's worked out from the stretches, and not from the legs, so that each checks the other.
fn seconds_along(described: Scene, direction: Direction, place: F64) -> F64 {
  var seconds = 0.0, from = 0.0
  for stretch in described.road.stretches {
    meters = (place - from).clamp(0, stretch.length)
    seconds += meters / meters_per_second(described, stretch, direction)
    from += stretch.length
  }

  seconds
}

// This is a hundredth of the shortest frame, and far more than rounding adds.
const clock_tolerance = 1e-4

// Whether the driver reaches each frame's place at that frame's time, counting from the turnoff,
// and the frames cover the trip, but for less than one at each end.
fn Drive.keeps_time(self, described: Scene) -> Bool {
  tick = 1 / F64(described.view.frames_per_second)
  at_turnoff = seconds_along(described, @direction, described.turnoff.at)
  for frame, place in @places {
    since_turnoff = (seconds_along(described, @direction, place) - at_turnoff) * @direction.sign
    if not since_turnoff.is_near(F64(frame - @turnoff) * tick, clock_tolerance) { return false }
  }

  beyond = seconds_along(described, @direction, described.road.length()) - at_turnoff
  (before, after) = if @direction is :outbound {
    (at_turnoff, beyond)
  } else {
    (beyond, at_turnoff)
  }

  [before - F64(@turnoff) * tick, after - F64(@places.size - @turnoff) * tick].all(
    left_out => -clock_tolerance < left_out < tick + clock_tolerance
  )
}

// Whether the driver is still short of the turnoff in every frame that can earn a warning.
fn Drive.counts_only_the_approach(self, turnoff_at: F64) -> Bool {
  @places[..@turnoff].all(place => if @direction is :outbound {
    place < turnoff_at
  } else {
    place > turnoff_at
  })
}

pub fn Drive.new(described: Scene, direction: Direction) -> Drive {
  claim result.direction == direction

  // These two hold because they're checked below, on every call.
  claim result.keeps_time(described)
  claim every place in result.places[..result.turnoff] {
    if direction is :outbound { place < described.turnoff.at } else { place > described.turnoff.at }
  }

  legs = legs_of(described, direction)
  rate = F64(described.view.frames_per_second)
  arrival = legs.sum(leg => leg.seconds_before(described.turnoff.at))
  turnoff = whole_frames(arrival, rate)
  frames = turnoff + whole_frames(legs.sum(leg => leg.seconds) - arrival, rate)
  places = List.filled_by(frames, frame => place_after(legs, arrival + F64(frame - turnoff) / rate))
  course = Drive { direction, places, turnoff }
  if not course.keeps_time(described) or not course.counts_only_the_approach(described.turnoff.at) {
    panic("a drive's frames have to keep to the road's speeds and its turnoff")
  }

  course
}

// The driver sits in the middle of the lane.
pub fn eye_at(spot: Spot, direction: Direction, described: Scene) -> Point {
  lane = described.road.width / 4 * described.road.drive_on.sign * direction.sign
  spot.beside(lane) + Point { x: 0, y: 0, z: described.view.eye_height }
}

// The farthest that an eye can move for each meter of road. A lane is longer on the outside of a
// bend, and a stretch's middle can be half as steep again as its mean.
pub fn fastest_pace(route: Road) -> F64 {
  1 + route.width / 4 / scene.min_bend_radius + 1.5 * scene.max_grade
}

// The driver looks the way that the car points.
pub fn Drive.camera_at(self, frame: Size, described: Scene, route: Road) -> Camera {
  spot = route.spot(@places[frame])
  view = described.view
  toward = Point.of(spot.ahead, spot.grade) * @direction.sign
  Camera(eye_at(spot, @direction, described), toward, view.width, view.height, view.field_of_view)
}
