// How the land meets every part of a road that doubles back, as on a switchback.
//
// The land starts as a mean of the road's heights, and is then kept within a bank's slope of the
// road's verges. Beside one part of the road, that's all. Two parts at different heights would each
// spoil the other's land, so both steps allow for them:
//
// 1. In the mean, a spot has no say behind another part (`gaps_of` and `say_of`). So on the side
//    that's away from one part, the land follows the other.
// 2. Each part's bank holds at its own verge, but gives way on the way to another part, if the two
//    are too far apart in height for one bank to join (`limits`). So the land between them is as
//    steep as it must be. If there's no room for that, the lower part keeps the land, and the upper
//    is a bridge.
//
// The steps find "another part" in different ways, since they ask different questions. The mean
// weighs every spot, and has to change smoothly from place to place. So it goes by a spot's gap,
// which depends only on the road, and which a mere bend doesn't have. A bank needs the very point
// and height at which each part is closest to one place, which is a pass. The inside of a bend can
// have several of those, and they come and go abruptly as the place moves.
//
// A road that never doubles back is just the simplest case, with infinite gaps and mostly one pass.
// Throughout, `verge` is the distance from the center line to the verge's outer edge.
import ./mesh { MapPoint, Point }
import ./road { Spot }

const bank_slope = 0.7

// Two spots are on different parts of the road if the drive between them is over this many times as
// long as the way across. That takes a turn of over 120 degrees.
const detour = 2.0

// No gap is less than this, even at a crossing.
pub const least_gap = 4.0

// The land stays level for this far beyond a verge, before it climbs or drops to another part.
pub const shelf_width = 4.0

// The upper of two parts has the land only where it's nearer by this much. If one ran right above
// the other, rounding would otherwise choose between them.
const head_start = 0.5

// How far each spot is from another part of the road. That's infinite if the road never doubles
// back on it. The spots have to be evenly spaced along the road's `length`.
pub fn gaps_of(spots: [Spot], length: F64) -> List<F64> {
  step = length / F64(spots.size - 1)
  List.filled_by(spots.size, index => {
    var nearest = F64.infinity()
    for other_index, other in spots {
      squared = (other.position - spots[index].position).xy().length_squared()
      drive = step * F64(other_index - index)
      if squared < nearest and detour * detour * squared < drive * drive { nearest = squared }
    }

    max(nearest.sqrt(), least_gap)
  })
}

// The share of its weight that a spot keeps in the mean for a place that's `away` from it, and
// `to_road` from the nearest part of the road. A spot that's behind another part is farther than
// that part by at least its gap. It fades out over the second half of that.
pub fn say_of(away: MapPoint, gap: F64, to_road: F64) -> F64 {
  fades_from = to_road + gap / 2
  if away.length_squared() > fades_from * fades_from {
    max(1 - (away.length() - fades_from) / (gap / 2), 0)
  } else {
    1
  }
}

// The road's closest point each time that it comes toward `place` and leaves again, nearest first.
pub fn passes_of(place: MapPoint, spots: [Spot]) -> List<Point> {
  var found = List<Point>(), previous = spots[0].position, was_ahead = 0.0
  for index, spot in spots {
    ahead = (place - spot.position.xy()).dot(spot.ahead)
    if ahead < 0 and was_ahead >= 0 {
      found.push(previous.mix(spot.position, was_ahead / (was_ahead - ahead)))
    }

    if ahead >= 0 and index == spots.size - 1 { found.push(spot.position) }
    previous = spot.position
    was_ahead = ahead
  }

  found.sorted_by(closest => (place - closest.xy()).length_squared())
}

// How far `place` is on the way from the lower pass to the upper, from 0 to 1. The way runs from
// one's shelf to the other's. If that leaves no room, the lower pass has its width, and the upper
// may be a bridge.
fn share_of_climb(lower: Point, upper: Point, place: MapPoint, verge: F64) -> F64 {
  shelf = verge + shelf_width
  run = max((upper - lower).xy().length() - 2 * shelf, 0)
  from_lower = (place - lower.xy()).length() - shelf
  from_upper = max((place - upper.xy()).length() - shelf, 0)
  climbed = (run + from_lower - from_upper - head_start) / 2
  if climbed <= 0 { 0 } else if climbed >= run { 1 } else { climbed / run }
}

// How far two passes' banks give way to each other, which is not at all if one bank can join their
// verges. Otherwise it's twice what that bank would fall short by. Once would do, but then the land
// would drop away at the very edge of a verge, and hide the foot of what stands beside it.
fn give_between(lower: Point, upper: Point, verge: F64) -> F64 {
  run = max((upper - lower).xy().length() - 2 * verge, 0)
  2 * max(upper.z - lower.z - run * bank_slope, 0)
}

// The lowest and the highest that the land may be, if a bank is to join it to every pass. A bank
// holds at its own pass's verge, and gives way on the way to another's.
pub fn limits(passes: [Point], place: MapPoint, verge: F64) -> (F64, F64) {
  var floor = -F64.infinity(), ceiling = F64.infinity()
  for closest in passes {
    slack = max((place - closest.xy()).length() - verge, 0) * bank_slope
    if closest.z - slack <= floor and closest.z + slack >= ceiling { continue }  // This saves time.

    var down = 0.0, up = 0.0
    for other in passes {
      if other.z < closest.z {
        descended = 1 - share_of_climb(other, closest, place, verge)
        down = max(down, descended * give_between(other, closest, verge))
      } else {
        up = max(
          up,
          share_of_climb(closest, other, place, verge) * give_between(closest, other, verge),
        )
      }
    }

    floor = max(floor, closest.z - slack - down)
    ceiling = min(ceiling, closest.z + slack + up)
  }

  (floor, ceiling)
}
