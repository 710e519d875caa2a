// Lowers the few tiles that would otherwise come up through the road, which takes a sharp dip or a
// steep, tight bend. It's their corners that are lowered, so no cracks open between neighbors.
import ./mesh { Face, MapPoint, Point, Triangle }
import ./terrain { Terrain }
import ./tiles { Tile }

const least_roadbed_depth = 0.01

type CornerKey = (u64, u64)

fn key_of(place: MapPoint) -> CornerKey { (place.x.bits(), place.y.bits()) }

// How far to lower each corner that needs it.
pub type Dents { depths: Map<CornerKey, F64> }

pub fn Dents.new(land: Terrain, paved: [Triangle]) -> Dents {
  var found = Dents { depths: Map() }
  paving = paved.map(piece => Face { corners: [piece.a, piece.b, piece.c] })
  (one, other) = tiles.whole(land)
  found.add(one, mesh.left_of(paving, one.first, one.second), land)
  found.add(other, mesh.left_of(paving, other.first, other.second), land)
  found
}

// Dents each part of the tile until it's below the paving, which has to be just what's over the
// tile. Both are flat, so it's enough to try the paving's corners.
fn Dents.add(edit self, tile: Tile, paving: [Face], land: Terrain) {
  if paving.is_empty() { return }
  if tile.halves(land) is some((one, other)) {
    @add(one, mesh.left_of(paving, one.apex, tile.apex), land)
    @add(other, mesh.left_of(paving, tile.apex, one.apex), land)
    return
  }

  for point in paving.flat_map(piece => piece.corners) {
    too_high = tile.height_at(point.xy()) + least_roadbed_depth - point.z
    if too_high <= 0 { continue }
    for corner in [tile.apex, tile.first, tile.second] {
      edit depth = @depths.get_or_insert(key_of(corner.xy()), 0)
      depth = max(depth, too_high)
    }
  }
}

pub fn Dents.depth_at(self, place: MapPoint) -> F64 { @depths.get(key_of(place)) else 0 }

fn Dents.lowered(self, corner: Point) -> Point {
  Point { ..corner, z: corner.z - @depth_at(corner.xy()) }
}

pub fn Dents.apply(self, tile: Tile) -> Tile {
  Tile { apex: @lowered(tile.apex), first: @lowered(tile.first), second: @lowered(tile.second) }
}
