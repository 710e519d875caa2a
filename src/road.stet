// The road's center line. It starts at the origin, heading along the x axis.
import vectors { vec2, vec3 }
import ./mesh { Point }
import ./scene { RoadPlan, Stretch }

// A point on the center line. `ahead` is the outbound direction on the map, as a unit vector.
pub data Spot { position: Point, ahead: vectors.Vec2<F64>, grade: F64 }

// The point that's `offset` to the right, at the road's own height.
pub fn Spot.beside(self, offset: F64) -> Point { @position + vec3(@ahead.y, -@ahead.x, 0) * offset }

// A stretch in its place. It's an arc on the map, and a cubic in height.
data Piece { stretch: Stretch, at: F64, start: Spot, end_grade: F64 }

fn unit(angle: F64) -> vectors.Vec2<F64> { vec2(angle.cos(), angle.sin()) }

fn Piece.spot(self, along: F64) -> Spot {
  length = @stretch.length
  t = along / length
  half_turn = -@stretch.turn.to_radians() * t / 2
  chord = if half_turn == 0 { along } else { along * (half_turn.sin() / half_turn) }
  moved = @start.ahead.rotate(unit(half_turn)) * chord

  mean_grade = @stretch.rise / length
  squared = 3 * mean_grade - 2 * @start.grade - @end_grade
  cubed = @start.grade + @end_grade - 2 * mean_grade
  climbed = along * (@start.grade + t * (squared + t * cubed))
  Spot {
    position: @start.position + vec3(moved.x, moved.y, climbed),
    ahead: @start.ahead.rotate(unit(2 * half_turn)),
    grade: @start.grade + t * (2 * squared + 3 * t * cubed),
  }
}

// The grade where two stretches meet. It's level at a crest or a dip, and otherwise their harmonic
// mean, so that rounding off a joint never makes a hump that the owner didn't describe.
fn grade_between(before: Stretch, after: Stretch) -> F64 {
  (a, b) = (before.rise / before.length, after.rise / after.length)
  if a * b <= 0 { 0 } else { 2 * a * b / (a + b) }
}

pub type Road { pub readonly width: F64, pub readonly length: F64, pieces: List<Piece> }

pub fn Road.new(plan: RoadPlan) -> Road {
  first = plan.stretches[0]
  var start = Spot { position: Point.zero(), ahead: unit(0), grade: grade_between(first, first) }
  var pieces = List<Piece>(), at = 0.0
  for index, stretch in plan.stretches {
    next = plan.stretches.get(index + 1) else stretch
    piece = Piece { stretch, at, start, end_grade: grade_between(stretch, next) }
    pieces.push(piece)
    start = piece.spot(stretch.length)
    at += stretch.length
  }

  Road { width: plan.width, length: at, pieces }
}

// Beyond either end, the nearest stretch carries on.
pub fn Road.spot(self, at: F64) -> Spot {
  piece = @pieces[@pieces[1..].partition_point(later => later.at <= at)]
  piece.spot(at - piece.at)
}

// Evenly spaced spots from one end to the other, no more than `step` apart.
pub fn Road.spots(self, step: F64) -> List<Spot> {
  gaps = (@length / step).ceil().to_int() else panic("a road's length is finite")
  List.filled_by(gaps + 1, index => @spot(@length * F64(index) / F64(gaps)))
}

// How far the line that's `offset` to the right runs for each meter of road. It shrinks to nothing
// at a bend's center, and beyond that it runs backward.
fn Piece.pace(self, offset: F64) -> F64 {
  (1 - offset * @stretch.turn.to_radians() / @stretch.length).abs()
}

// The places from `first` up to `limit` that are `spacing` apart on the map, as measured along the
// line that's `offset` to the right.
pub fn Road.places_beside(self, offset: F64, first: F64, limit: F64, spacing: F64) -> List<F64> {
  var places: List<F64> = [first], passed = 0.0
  for piece in @pieces {
    (start, end) = (max(piece.at, first), min(piece.at + piece.stretch.length, limit))
    if start >= end { continue }
    pace = piece.pace(offset)
    reached = passed + (end - start) * pace

    // The small allowance keeps rounding from costing the last place.
    while F64(places.size) <= reached / spacing + 1e-6 {
      places.push(min(start + (spacing * F64(places.size) - passed) / pace, end))
    }

    passed = reached
  }

  places
}
