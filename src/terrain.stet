// The land's height at any place. It follows the road's own ups and downs, with the scene's hills
// on top, and is cut away or banked up to meet the road.
import math { pi }
import ./mesh { MapPoint, Point }
import ./road { Road, Spot }
import ./scene { Hill }
import ./switchback

// The road is sampled at spots that are no further apart than this.
const spot_step = 4.0

// The spot that's nearest to a place has to have a say in its height.
claim spot_step <= switchback.least_gap

// The level land beside each edge of the road.
pub const verge_width = 4.0

// How far the land lies below the road.
pub const roadbed_depth = 0.15

pub data Mound { center: MapPoint, height: F64, radius: F64 }

pub fn Mound.height_at(self, place: MapPoint) -> F64 {
  out = (place - @center).length() / @radius
  if out < 1 { @height * (1 + (pi * out).cos()) / 2 } else { 0 }
}

// The spots are evenly spaced along the road's `length`, and each has its gap to another part of
// the road. `verge` is the distance from the center line to the verge's outer edge.
pub type Terrain {
  pub readonly spots: List<Spot>,
  gaps: List<F64>,
  length: F64,
  pub readonly verge: F64,
  pub readonly mounds: List<Mound>,
}

pub fn Terrain.new(route: Road, hills: [Hill]) -> Terrain {
  mounds = hills.map(hill => Mound {
    center: route.spot(hill.at).beside(hill.offset).xy(),
    height: hill.height,
    radius: hill.radius,
  })

  spots = route.spots(spot_step)
  Terrain {
    gaps: switchback.gaps_of(spots, route.length),
    spots,
    length: route.length,
    verge: route.width / 2 + verge_width,
    mounds,
  }
}

// The land's height with no hills, cuttings or banks. It's a mean of the road's heights, in which
// the nearest count for far more. `to_road` is the distance to the nearest of all.
fn Terrain.base_height(self, place: MapPoint, to_road: F64) -> F64 {
  var heights = 0.0, indexes = 0.0, aheads = 0.0, weights = 0.0
  for index, spot in @spots {
    away = place - spot.position.xy()
    squared = 1 + away.length_squared()
    weight = 1 / (squared * squared * squared) * switchback.say_of(away, @gaps[index], to_road)
    heights += weight * spot.position.z
    indexes += weight * F64(index)
    aheads += weight * away.dot(spot.ahead)
    weights += weight
  }

  // Near an end, more of the road lies to one side, so the mean belongs to the point `at`, and
  // `place` is `ahead` of that. Going as far toward the end's height keeps a slope from sagging.
  last = @spots.size - 1
  (height, ahead) = (heights / weights, aheads / weights)
  at = indexes / weights / F64(last) * @length
  (end, to_end) = if ahead > 0 { (@spots[last], @length - at) } else { (@spots[0], at) }
  share = if ahead.abs() < to_end { ahead.abs() / to_end } else { 1.0 }
  height + share * (end.position.z - height)
}

// How far the road cuts into the mound, on the way from each of its passes to `place`.
fn Terrain.depth_of_cut(self, mound: Mound, passes: [Point], place: MapPoint) -> F64 {
  var deepest = 0.0
  for closest in passes {
    distance = (place - closest.xy()).length()
    edge = if distance <= @verge { place } else { closest.xy().mix(place, @verge / distance) }
    deepest = max(deepest, mound.height_at(edge))
  }

  deepest
}

// Under a bridge, the lower part's ceiling wins, so that neither part is buried.
pub fn Terrain.point_at(self, place: MapPoint) -> Point {
  passes = switchback.passes_of(place, @spots)
  (floor, ceiling) = switchback.limits(passes, place, @verge)
  bare = min(max(@base_height(place, (place - passes[0].xy()).length()), floor), ceiling)
  var height = bare
  for mound in @mounds {
    // A hill is cut back to the bank, but loses no more height than it has at the road. So one
    // that's steeper than the bank, and clear of the road, stands whole.
    top = bare + mound.height_at(place)
    lowest = top - @depth_of_cut(mound, passes, place)
    height = max(height, max(min(top, ceiling), lowest))
  }

  Point.of(place, height - roadbed_depth)
}

// Whether any spot is nearer than `reach`. From one that's farther, it skips as many as it would
// take to get there.
pub fn Terrain.has_spot_within(self, reach: F64, place: MapPoint) -> Bool {
  var index = 0
  while index < @spots.size {
    to_go = (place - @spots[index].position.xy()).length() - reach
    if to_go < 0 { return true }
    index += 1 + ((to_go / spot_step).floor().to_int() else panic("the land is finite"))
  }

  false
}
