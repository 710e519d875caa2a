// The land as it's drawn, and as things stand on it. terrain.stet gives its height, tiles.stet
// splits it into triangles, and dents.stet keeps those below the road.
import shading { srgb }
import ./canvas { Surface }
import ./dents { Dents }
import ./mesh { Point, Triangle }
import ./pavement
import ./road { Road }
import ./scene { Hill }
import ./terrain { Terrain }
import ./tiles

pub type Ground { terrain: Terrain, dents: Dents }

pub fn Ground.new(route: Road, hills: [Hill]) -> Ground {
  land = Terrain(route, hills)
  Ground { dents: Dents(land, pavement.paved_part(route)), terrain: land }
}

// The point on the ground, as it's drawn, that's directly below or above `point`.
pub fn Ground.under(self, point: Point) -> Point {
  place = point.xy()
  Point.of(place, @dents.apply(tiles.tile_at(place, @terrain)).height_at(place))
}

fn grass_at(point: Point) -> Surface {
  place = point.xy().to_f32()
  dryness = 0.7 * shading.noise(place * 0.012) + 0.3 * shading.noise(place * 0.11)
  Surface { color: srgb(0x4f8a3a).mix(srgb(0xa3b354), shading.smoothstep(0.25, 0.8, dryness)) }
}

pub fn Ground.triangles(self) -> List<Triangle> {
  claim mesh.is_scenery(result)

  tiles.all(@terrain).map(undented => {
    tile = @dents.apply(undented)
    grass = grass_at((tile.apex + tile.first + tile.second) * (1.0 / 3))
    mesh.triangle(tile.apex, tile.first, tile.second, grass)
  })
}
