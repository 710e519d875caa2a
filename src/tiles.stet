// Splits the terrain into flat triangles, which are smallest beside the road and on hills. It
// starts from two, and halves each until it's small enough.
import vectors { vec2 }
import ./mesh { MapPoint, Point }
import ./scene
import ./switchback
import ./terrain { Terrain }

// The longest side of a triangle beside the road.
const finest_side = 4.0

// No triangle that lies under the road may have a corner up on a bank, and no steep one between two
// parts of the road may be drawn across a verge.
claim finest_side <= terrain.verge_width and finest_side <= switchback.shelf_width

// How fast triangles grow with distance. Above 0.8, neighbors could split unevenly and leave
// cracks.
const coarsening = 0.2

// On the map, it's half of a square, with its right angle at `apex`. The corners go
// counterclockwise.
pub data Tile { apex: Point, first: Point, second: Point }

// The share that each corner has in `place`. One is negative if that's outside the tile.
fn Tile.weights(self, place: MapPoint) -> Point {
  (a, b, c) = (@apex.xy() - place, @first.xy() - place, @second.xy() - place)
  vectors.vec3(b.cross(c), c.cross(a), a.cross(b)) * (1 / (b - a).cross(c - a))
}

pub fn Tile.height_at(self, place: MapPoint) -> F64 {
  @weights(place).dot(vectors.vec3(@apex.z, @first.z, @second.z))
}

// Two tiles, which reach a kilometer past anything that a scene can hold. They don't depend on
// the sites, so that adding one can't change another's result.
pub fn whole(land: Terrain) -> (Tile, Tile) {
  var low = land.spots[0].position.xy(), high = land.spots[0].position.xy()
  for spot in land.spots {
    low = low.min(spot.position.xy())
    high = high.max(spot.position.xy())
  }

  // With whole numbers and a power of two, every halving is exact.
  needed = (high - low).max_abs_component() / 2 + scene.max_offset + scene.max_hill_radius + 1000
  reach = needed.log2().ceil().exp2()
  middle = low.mix(high, 0.5).map(F64.round)
  south_west = land.point_at(middle + vec2(-reach, -reach))
  north_east = land.point_at(middle + vec2(reach, reach))
  (
    Tile {
      apex: land.point_at(middle + vec2(reach, -reach)),
      first: north_east,
      second: south_west,
    },
    Tile {
      apex: land.point_at(middle + vec2(-reach, reach)),
      first: south_west,
      second: north_east,
    },
  )
}

// Whether a triangle's side is longer than it may be here.
fn is_too_long(side: F64, place: MapPoint, land: Terrain) -> Bool {
  (side > finest_side
      and land.has_spot_within(land.verge + (side - finest_side) / coarsening, place))
    or land.mounds.any(mound => {
      outside = max((place - mound.center).length() - mound.radius, 0)
      side > mound.radius / 8 + coarsening * outside
    })
}

// Returns none if the tile is small enough already.
pub fn Tile.halves(self, land: Terrain) -> (Tile, Tile)? {
  middle = (@first.xy() + @second.xy()) * 0.5
  if not is_too_long((@first - @second).xy().length(), middle, land) { return none }
  apex = land.point_at(middle)
  (Tile { apex, first: @apex, second: @first }, Tile { apex, first: @second, second: @apex })
}

fn add_finest(tile: Tile, land: Terrain, edit found: List<Tile>) {
  if tile.halves(land) is some((one, other)) {
    add_finest(one, land, edit found)
    add_finest(other, land, edit found)
  } else {
    found.push(tile)
  }
}

// Every tile that's small enough. Those that are close in the list are close on the map.
pub fn all(land: Terrain) -> List<Tile> {
  var found = List<Tile>()
  (one, other) = whole(land)
  add_finest(one, land, edit found)
  add_finest(other, land, edit found)
  found
}

fn holder_of(place: MapPoint, pair: (Tile, Tile)) -> Tile {
  weights = pair.0.weights(place)
  if weights.x >= -1e-9 and weights.y >= -1e-9 and weights.z >= -1e-9 { pair.0 } else { pair.1 }
}

// The one of those that has the place.
pub fn tile_at(place: MapPoint, land: Terrain) -> Tile {
  var tile = holder_of(place, whole(land))
  while tile.halves(land) is some(pair) { tile = holder_of(place, pair) }
  tile
}
