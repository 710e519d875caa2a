// The land around the road. It follows the road's own ups and downs, with the scene's hills on top,
// and is cut away or banked up to meet the road.
import math { pi }
import shading { srgb }
import vectors { vec2 }
import ./canvas { Surface }
import ./mesh { Face, MapPoint, Point, Triangle }
import ./pavement
import ./road { Road, Spot }
import ./scene { Hill }
import ./switchback

// The road is sampled at spots that are no further apart than this.
const spot_step = 4.0

// The spot that's nearest to a place has to have a say in its height.
claim spot_step <= switchback.least_gap

// The level land beside each edge of the road.
const verge_width = 4.0

// The longest side of a triangle beside the road.
const finest_side = 4.0

// No triangle that lies under the road may have a corner up on a bank, and no steep one between two
// parts of the road may be drawn across a verge.
claim finest_side <= verge_width and finest_side <= switchback.shelf_width

// How fast triangles grow with distance. Above 0.8, neighbors could split unevenly and leave
// cracks.
const coarsening = 0.2

const roadbed_depth = 0.15
const least_roadbed_depth = 0.01
data Mound { center: MapPoint, height: F64, radius: F64 }

fn Mound.height_at(self, place: MapPoint) -> F64 {
  out = (place - @center).length() / @radius
  if out < 1 { @height * (1 + (pi * out).cos()) / 2 } else { 0 }
}

// The spots are evenly spaced along the road's `length`. Each has a gap, which is how far it is
// from another part of the road. `dents` says how far to lower the few corners whose triangles
// would otherwise come up through the road, which takes a sharp dip or a steep, tight bend.
pub type Ground {
  spots: List<Spot>,
  gaps: List<F64>,
  length: F64,
  verge: F64,
  mounds: List<Mound>,
  dents: Map<CornerKey, F64> = Map(),
}

type CornerKey = (u64, u64)

fn key_of(place: MapPoint) -> CornerKey { (place.x.bits(), place.y.bits()) }

fn Ground.dent_at(self, place: MapPoint) -> F64 { @dents.get(key_of(place)) else 0 }

pub fn Ground.new(route: Road, hills: [Hill]) -> Ground {
  mounds = hills.map(hill => Mound {
    center: route.spot(hill.at).beside(hill.offset).xy(),
    height: hill.height,
    radius: hill.radius,
  })

  spots = route.spots(spot_step)
  undented = Ground {
    gaps: switchback.gaps_of(spots, route.length),
    spots,
    length: route.length,
    verge: route.width / 2 + verge_width,
    mounds,
  }

  var dents = Map<CornerKey, F64>()
  paving = pavement.paved_part(route).map(piece => Face { corners: [piece.a, piece.b, piece.c] })
  (one, other) = undented.whole()
  undented.add_dents(one, mesh.left_of(paving, one.first, one.second), edit dents)
  undented.add_dents(other, mesh.left_of(paving, other.first, other.second), edit dents)
  Ground { ..undented, dents }
}

// The land's height with no hills, cuttings or banks. It's a mean of the road's heights, in which
// the nearest count for far more. `to_road` is the distance to the nearest of all.
fn Ground.base_height(self, place: MapPoint, to_road: F64) -> F64 {
  var heights = 0.0, indexes = 0.0, aheads = 0.0, weights = 0.0
  for index, spot in @spots {
    away = place - spot.position.xy()
    squared = 1 + away.length_squared()
    weight = 1 / (squared * squared * squared) * switchback.say_of(away, @gaps[index], to_road)
    heights += weight * spot.position.z
    indexes += weight * F64(index)
    aheads += weight * away.dot(spot.ahead)
    weights += weight
  }

  // Near an end, more of the road lies to one side, so the mean belongs to the point `at`, and
  // `place` is `ahead` of that. Going as far toward the end's height keeps a slope from sagging.
  last = @spots.size - 1
  (height, ahead) = (heights / weights, aheads / weights)
  at = indexes / weights / F64(last) * @length
  (end, to_end) = if ahead > 0 { (@spots[last], @length - at) } else { (@spots[0], at) }
  share = if ahead.abs() < to_end { ahead.abs() / to_end } else { 1.0 }
  height + share * (end.position.z - height)
}

// How far the road cuts into the mound, on the way from each of its passes to `place`.
fn Ground.depth_of_cut(self, mound: Mound, passes: [Point], place: MapPoint) -> F64 {
  var deepest = 0.0
  for closest in passes {
    distance = (place - closest.xy()).length()
    edge = if distance <= @verge { place } else { closest.xy().mix(place, @verge / distance) }
    deepest = max(deepest, mound.height_at(edge))
  }

  deepest
}

// Under a bridge, the lower part's ceiling wins, so that neither part is buried.
fn Ground.corner_at(self, place: MapPoint) -> Point {
  passes = switchback.passes_of(place, @spots)
  (floor, ceiling) = switchback.limits(passes, place, @verge)
  bare = min(max(@base_height(place, (place - passes[0].xy()).length()), floor), ceiling)
  var height = bare
  for mound in @mounds {
    // A hill is cut back to the bank, but loses no more height than it has at the road. So one
    // that's steeper than the bank, and clear of the road, stands whole.
    top = bare + mound.height_at(place)
    lowest = top - @depth_of_cut(mound, passes, place)
    height = max(height, max(min(top, ceiling), lowest))
  }

  Point.of(place, height - roadbed_depth - @dent_at(place))
}

// Whether any spot is nearer than `reach`. From one that's farther, it skips as many as it would
// take to get there.
fn Ground.has_spot_within(self, reach: F64, place: MapPoint) -> Bool {
  var index = 0
  while index < @spots.size {
    to_go = (place - @spots[index].position.xy()).length() - reach
    if to_go < 0 { return true }
    index += 1 + ((to_go / spot_step).floor().to_int() else panic("the land is finite"))
  }

  false
}

// Whether a triangle's side is longer than it may be here.
fn Ground.is_too_long(self, side: F64, place: MapPoint) -> Bool {
  (side > finest_side and @has_spot_within(@verge + (side - finest_side) / coarsening, place))
    or @mounds.any(mound => {
      outside = max((place - mound.center).length() - mound.radius, 0)
      side > mound.radius / 8 + coarsening * outside
    })
}

// On the map, it's half of a square, with its right angle at `apex`. The corners go
// counterclockwise.
data Patch { apex: Point, first: Point, second: Point }

// Two patches, which reach a kilometer past anything that a scene can hold. They don't depend on
// the sites, so that adding one can't change another's result.
fn Ground.whole(self) -> (Patch, Patch) {
  var low = @spots[0].position.xy(), high = @spots[0].position.xy()
  for spot in @spots {
    low = low.min(spot.position.xy())
    high = high.max(spot.position.xy())
  }

  // With whole numbers and a power of two, every halving is exact.
  needed = (high - low).max_abs_component() / 2 + scene.max_offset + scene.max_hill_radius + 1000
  reach = needed.log2().ceil().exp2()
  middle = low.mix(high, 0.5).map(F64.round)
  south_west = @corner_at(middle + vec2(-reach, -reach))
  north_east = @corner_at(middle + vec2(reach, reach))
  (
    Patch { apex: @corner_at(middle + vec2(reach, -reach)), first: north_east, second: south_west },
    Patch { apex: @corner_at(middle + vec2(-reach, reach)), first: south_west, second: north_east },
  )
}

// Returns none if the patch is small enough already.
fn Ground.halves(self, patch: Patch) -> (Patch, Patch)? {
  middle = (patch.first.xy() + patch.second.xy()) * 0.5
  if not @is_too_long((patch.first - patch.second).xy().length(), middle) { return none }
  apex = @corner_at(middle)
  (
    Patch { apex, first: patch.apex, second: patch.first },
    Patch { apex, first: patch.second, second: patch.apex },
  )
}

// The share that each corner has in `place`. One is negative if that's outside the patch.
fn Patch.weights(self, place: MapPoint) -> Point {
  (a, b, c) = (@apex.xy() - place, @first.xy() - place, @second.xy() - place)
  vectors.vec3(b.cross(c), c.cross(a), a.cross(b)) * (1 / (b - a).cross(c - a))
}

fn Patch.height_at(self, place: MapPoint) -> F64 {
  @weights(place).dot(vectors.vec3(@apex.z, @first.z, @second.z))
}

// Lowers each triangle in the patch until it's below the paving, which has to be just what's over
// the patch. Both are flat, so it's enough to try the paving's corners.
fn Ground.add_dents(self, patch: Patch, paving: [Face], edit dents: Map<CornerKey, F64>) {
  if paving.is_empty() { return }
  if @halves(patch) is some((one, other)) {
    @add_dents(one, mesh.left_of(paving, one.apex, patch.apex), edit dents)
    @add_dents(other, mesh.left_of(paving, patch.apex, one.apex), edit dents)
    return
  }

  for point in paving.flat_map(piece => piece.corners) {
    too_high = patch.height_at(point.xy()) + least_roadbed_depth - point.z
    if too_high <= 0 { continue }
    for corner in [patch.apex, patch.first, patch.second] {
      edit dent = dents.get_or_insert(key_of(corner.xy()), 0)
      dent = max(dent, too_high)
    }
  }
}

fn holder_of(place: MapPoint, pair: (Patch, Patch)) -> Patch {
  weights = pair.0.weights(place)
  if weights.x >= -1e-9 and weights.y >= -1e-9 and weights.z >= -1e-9 { pair.0 } else { pair.1 }
}

// The point on the ground, as it's drawn, that's directly below or above `point`.
pub fn Ground.under(self, point: Point) -> Point {
  place = point.xy()
  var patch = holder_of(place, @whole())
  while @halves(patch) is some(pair) { patch = holder_of(place, pair) }
  Point.of(place, patch.height_at(place))
}

fn grass_at(point: Point) -> Surface {
  place = point.xy().to_f32()
  dryness = 0.7 * shading.noise(place * 0.012) + 0.3 * shading.noise(place * 0.11)
  Surface { color: srgb(0x4f8a3a).mix(srgb(0xa3b354), shading.smoothstep(0.25, 0.8, dryness)) }
}

fn Ground.add_triangles(self, patch: Patch, edit triangles: List<Triangle>) {
  claim if mesh.is_scenery(old triangles) { mesh.is_scenery(triangles) }

  if @halves(patch) is some((one, other)) {
    @add_triangles(one, edit triangles)
    @add_triangles(other, edit triangles)
  } else {
    grass = grass_at((patch.apex + patch.first + patch.second) * (1.0 / 3))
    triangles.push(mesh.triangle(patch.apex, patch.first, patch.second, grass))
  }
}

pub fn Ground.triangles(self) -> List<Triangle> {
  claim mesh.is_scenery(result)

  var triangles = List<Triangle>()
  (one, other) = @whole()
  @add_triangles(one, edit triangles)
  @add_triangles(other, edit triangles)
  triangles
}
