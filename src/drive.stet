// Where the driver is in each frame of a trip from one end of the road to the other.
import ./camera { Camera }
import ./mesh { Point }
import ./road { Road }
import ./scene { Scene, Stretch }

pub table Direction | sign: F64 {
  outbound          | 1
  inbound           | -1
}

// `places` has each frame's distance along the road. A frame stands for the time until the next
// one, and the frame `turnoff` falls exactly at the turnoff. So the frames before it cover only
// time that's really spent before the turnoff.
pub data Drive { direction: Direction, places: List<F64>, turnoff: Size }
  where turnoff <= places.size

// One stretch of a trip. It's entered at the place `from`, after `start` seconds.
data Leg { start: F64, seconds: F64, from: F64, velocity: F64 }

fn meters_per_second(described: Scene, stretch: Stretch, direction: Direction) -> F64 {
  usual = stretch.speed else described.road.speed
  per_hour = match direction {
    :outbound => usual
    :inbound => stretch.inbound_speed else usual
  }

  per_hour / 3.6
}

fn legs_of(described: Scene, direction: Direction) -> List<Leg> {
  var stretches: List<Stretch> = copy described.road.stretches, start = 0.0, from = 0.0
  if direction is :inbound {
    stretches.reverse()
    from = described.road.length()
  }

  var legs = List<Leg>()
  for stretch in stretches {
    speed = meters_per_second(described, stretch, direction)
    legs.push(Leg {
      start,
      seconds: stretch.length / speed,
      from,
      velocity: speed * direction.sign,
    })

    start += stretch.length / speed
    from += stretch.length * direction.sign
  }

  legs
}

// How much of the leg is driven before reaching `place`.
fn Leg.seconds_before(self, place: F64) -> F64 { ((place - @from) / @velocity).clamp(0, @seconds) }

fn place_after(legs: [Leg], seconds: F64) -> F64 {
  leg = legs[legs[1..].partition_point(later => later.start <= seconds)]
  leg.from + (seconds - leg.start) * leg.velocity
}

// The small allowance keeps rounding from costing a whole frame.
fn whole_frames(seconds: F64, rate: F64) -> Int {
  (seconds * rate + 1e-6).floor().to_int() else panic("a trip's time is finite")
}

pub fn Drive.new(described: Scene, direction: Direction) -> Drive {
  claim result.direction == direction

  legs = legs_of(described, direction)
  rate = F64(described.view.frames_per_second)
  arrival = legs.sum(leg => leg.seconds_before(described.turnoff.at))
  turnoff = whole_frames(arrival, rate)
  frames = turnoff + whole_frames(legs.sum(leg => leg.seconds) - arrival, rate)
  places = List.filled_by(frames, frame => place_after(legs, arrival + F64(frame - turnoff) / rate))
  Drive { direction, places, turnoff }
}

// The driver sits in the middle of the lane, and looks the way that the car points.
pub fn Drive.camera_at(self, frame: Size, described: Scene, route: Road) -> Camera {
  spot = route.spot(@places[frame])
  lane = route.width / 4 * described.road.drive_on.sign * @direction.sign
  view = described.view
  eye = spot.beside(lane) + Point { x: 0, y: 0, z: view.eye_height }
  toward = Point.of(spot.ahead, spot.grade) * @direction.sign
  Camera(eye, toward, view.width, view.height, view.field_of_view)
}
