import random
import vectors { vec2 }
import ./samples { between }

test "a hill loses no more height than the road goes through" (seed: u16) {
  var rng = random.new(u64(seed))
  route = Road(samples.wild_plan(edit rng))
  hills = List.filled_by(2, _ => Hill {
    at: route.length * rng.float(),
    offset: between(edit rng, -100, 100),
    height: between(edit rng, 1, 100),
    radius: between(edit rng, 5, 60),
  })

  (bare, land) = (Terrain(route, []), Terrain(route, hills))
  for mound in land.mounds {
    // The hill's greatest height on the road or its verges, which is 0 if it's clear of them.
    var in_the_way = 0.0
    for spot in route.spots(0.5) {
      out = max((spot.position.xy() - mound.center).length() - land.verge - 0.5, 0)
      in_the_way = max(in_the_way, mound.height_at(mound.center + vec2(out, 0)))
    }

    for _ in 0..20 {
      place = mound.center + vec2(rng.float() - 0.5, rng.float() - 0.5) * mound.radius
      added = land.point_at(place).z - bare.point_at(place).z
      expect added >= mound.height_at(place) - in_the_way - 1e-6
      expect -1e-6 <= added <= land.mounds.sum(any_hill => any_hill.height_at(place)) + 1e-6
    }
  }
}
