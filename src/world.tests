import math
import random
import vectors { vec2, vec3 }
import ./drive { Direction, Drive }
import ./obstacles
import ./samples { between, depth_along, plan_of, scene_of, stretch }
import ./scene { Barn, Hill, View }

// The lobster stands 200 m along, and 12 m to the right.
fn open_road() -> Scene { scene_of(plan_of([stretch(300)]), 200) }

// What an outbound driver sees of the first site in this frame.
fn pixels_at(described: Scene, frame: Size) -> Size {
  built = World(described)
  statue = built.statue_at(described.sites[0], described.landmark.height)
  built.count_pixels(statue, Drive(described, :outbound).camera_at(frame, described, built.route))
}

test "the lobster grows as the driver nears it, and is gone once it's passed" {
  (far, near) = (pixels_at(open_road(), 50), pixels_at(open_road(), 75))
  expect far > 0 and F64(near).is_near(4 * F64(far), 0.4 * F64(far))
  expect pixels_at(open_road(), 110) == 0
}

test "a barn, a tree or a hill hides the lobster from in front, and not from behind" {
  var clear = open_road()
  clear.sites[0].offset = 40
  unhidden = pixels_at(clear, 0)
  expect unhidden > 0

  // Both places are on the line from the driver through the lobster.
  for (at, offset, expected) in [(150.0, 30.4, 0), (250.0, 49.6, unhidden)] {
    expect pixels_at(Scene { ..clear, barns: [Barn { at, offset }] }, 0) == expected
    hill = Hill { at, offset, height: 20, radius: 25 }
    expect pixels_at(Scene { ..clear, hills: [hill] }, 0) == expected
    pines = [3.0, 8.0, 20.0].flat_map(height => [-1.5, -0.75, 0.0, 0.75, 1.5].map(aside => Trees {
      at,
      offset: offset + aside,
      height,
    }))

    expect pixels_at(Scene { ..clear, trees: pines }, 0) == expected
  }
}

test "a crest hides the lobster until the driver comes over it, unless it's on a tall post" {
  var described = scene_of(plan_of([stretch(150, rise: 12), stretch(150, rise: -12)]), 280)
  expect pixels_at(described, 30) == 0 and pixels_at(described, 75) > 100
  described.sites[0].lift = 30
  expect pixels_at(described, 30) > 50
}

test "a row has a tree at each end" {
  route = Road(open_road().road)
  expect places_of(Trees { at: 10, offset: 9, until: 30.0, spacing: 10 }, route)
    == [10.0, 20.0, 30.0]
  expect places_of(Trees { at: 10, offset: 9 }, route) == [10.0]
  expect places_of(Trees { at: 0, offset: 9, until: 0.3, spacing: 0.1 }, route)
    == [0.0, 0.1, 0.2, 0.3]
}

test "a row through the very center of a bend turns the corner there" {
  route = Road(plan_of([stretch(20), stretch(20 * math.pi, turn: 90), stretch(20)]))
  row = Trees { at: 0, offset: 40, until: route.length, spacing: each(8, 10) }
  trunks = places_of(row, route).map(at => route.spot(at).beside(row.offset))
  expect F64(trunks.size - 1) * row.spacing == 40
  for index, trunk in trunks {
    along = F64(index) * row.spacing
    expect (trunk - vec3(min(along, 20), -20 - max(along, 20), 0)).length() < 1e-6
  }
}

fn wild_scene(edit rng: random.Rng) -> Scene {
  plan = samples.wild_plan(edit rng)
  length = plan.length()
  Scene {
    ..scene_of(plan, length * rng.float()),
    trees: [Trees { at: 0, until: length, offset: between(edit rng, 5, 9), spacing: 25 }],
    barns: [Barn { at: length * rng.float(), offset: -14 }],
    view: View { width: 64, height: 36, field_of_view: between(edit rng, 40, 140) },
  }
}

type FewScenes = Int where 0 <= it < 30

test "the count is that of the whole view, and more scenery never raises it" (
  seed: FewScenes,
  direction: Direction,
) {
  var rng = random.new(u64(seed))
  described = wild_scene(edit rng)
  (built, bare) = (World(described), World(Scene { ..described, trees: [], barns: [] }))
  statue = built.statue_at(described.sites[0], 8)
  trip = Drive(described, direction)
  for frame in 0..trip.places.size by 5 {
    driver = trip.camera_at(frame, described, built.route)
    pixels = built.count_pixels(statue, driver)
    expect pixels == built.render(statue, driver).landmark_pixels()
    expect pixels <= bare.count_pixels(statue, driver)
  }
}

fn nearest_along(ray: Point, eye: Point, triangles: [Triangle]) -> F64? {
  triangles.filter_map(met => depth_along(ray, eye, met)).min_by(depth => depth)
}

// A slow count, which tries every triangle against a ray through each pixel.
fn count_by_rays(driver: Camera, lobster: [Triangle], blockers: [Triangle]) -> Int {
  var count = 0
  for y in 0..driver.view.bottom {
    for x in 0..driver.view.right {
      ray = driver.ray(x, y)
      near = nearest_along(ray, driver.eye, lobster) else continue
      if near < (nearest_along(ray, driver.eye, blockers) else F64.infinity()) { count += 1 }
    }
  }

  count
}

test "the count is a ray caster's, with hills, trees, barns and a post in the way" {
  set_time_limit(120s)
  var rng = random.new(1), partly_hidden = 0
  for _ in 0..20 {
    var described = wild_scene(edit rng)
    described.view = View { ..described.view, width: 24, height: 16 }
    at = described.turnoff.at
    described.hills = [Hill { at, offset: 25, height: 14, radius: 25 }]
    built = World(described)
    statue = built.statue_at(Site { name: "Far", at, offset: 30, lift: 2 }, 40)
    triangles = (built.scenery + statue.clusters).flat_map(cluster => cluster.triangles)
    lobster = triangles.filter(piece => piece.surface.is_landmark)
    blockers = triangles.filter(piece => not piece.surface.is_landmark)
    for direction in Direction.all {
      trip = Drive(described, direction)
      for frame in 0..trip.places.size by 8 {
        driver = trip.camera_at(frame, described, built.route)
        pixels = built.count_pixels(statue, driver)
        expect pixels == count_by_rays(driver, lobster, blockers)
        if 0 < pixels < count_by_rays(driver, lobster, []) { partly_hidden += 1 }
      }
    }
  }

  expect partly_hidden >= 20
}

fn corners_of(clusters: [Cluster], is_landmark: Bool) -> List<Point> {
  clusters
    .flat_map(cluster => cluster.triangles)
    .filter(piece => piece.surface.is_landmark == is_landmark)
    .flat_map(piece => [piece.a, piece.b, piece.c])
}

fn highest(corners: [Point]) -> Point {
  corners.max_by(corner => corner.z) else panic("no corners")
}

fn lowest(corners: [Point]) -> Point { corners.min_by(corner => corner.z) else panic("no corners") }

test "the lobster stands on the land at its site, on a post as tall as its lift" {
  built =
    World(Scene { ..open_road(), hills: [Hill { at: 200, offset: 60, height: 20, radius: 50 }] })
  lift = each(0.0, 6.0)
  statue = built.statue_at(Site { name: "Hilltop", at: 200, offset: 60, lift }, 9)
  (lobster, post) = (corners_of(statue.clusters, true), corners_of(statue.clusters, false))
  foot = lowest(lobster)
  expect (foot - Point { x: 200, y: -60, z: 20 + lift }).length() < 0.5
  expect highest(lobster).z.is_near(foot.z + 9, 1e-9)
  expect post.is_empty() == (lift == 0)
  if lift > 0 {
    expect highest(post).z.is_near(foot.z, 1e-9) and lowest(post).z < foot.z - lift
  }
}

test "a tree has its own place, height and kind" {
  (kind, crown) = each((scene.TreeKind.pine, 0.25), (scene.TreeKind.maple, 0.35))
  built = World(Scene { ..open_road(), trees: [Trees { at: 80, offset: -30, height: 20, kind }] })
  tree = corners_of(built.scenery, false).filter(corner => corner.z > 1)
  expect (highest(tree) - Point { x: 80, y: 30, z: 20 }).length() < 0.2
  expect tree.max_by(corner => corner.x) is some(edge) and edge.x.is_near(80 + 20 * crown, 1e-6)
}

test "a steep hill beside the road hides all that's behind it" {
  // The hill's foot is 10 m from the center line. It stands half way to the lobster, so its 40 m
  // hide about 79 m there.
  var described = scene_of(plan_of([stretch(400)]), 300)
  described.sites = [Site { name: "Tower", at: 340, offset: 78, lift: 62 }]
  expect pixels_at(described, 0) > 0
  described.hills = [Hill { at: 170, offset: 40, height: 40, radius: 30 }]
  expect pixels_at(described, 0) == 0
}

// Hills, with barns, rows and a site among them, on both sides of a winding road.
fn crowded_scene(edit rng: random.Rng) -> Scene {
  var described = scene_of(samples.wild_plan(edit rng), 0)
  length = described.road.length()
  for _ in 0..rng.between(2, 12) {
    (at, offset) = (length * rng.float(), between(edit rng, -150, 150))
    described.hills.push(Hill { at, offset, height: between(edit rng, 1, 30), radius: 90 })
    described.barns.push(Barn {
      at: length * rng.float(),
      offset: between(edit rng, -150, 150),
      length: between(edit rng, 1, 60),
      width: between(edit rng, 1, 30),
      height: between(edit rng, 1, 20),
    })

    described.trees.push(Trees {
      at,
      offset: between(edit rng, -150, 150),
      height: between(edit rng, 1, 30),
      kind: if rng.chance(0.5) { :pine } else { :maple },
      until: if rng.chance(0.7) { between(edit rng, at, length) } else { none },
      spacing: between(edit rng, 5, 30),
    })
  }

  described.sites[0].at = length * rng.float()
  described.sites[0].offset = between(edit rng, -150, 150)
  described.sites[0].lift = between(edit rng, 0, 5)
  described
}

// Where something should stand. The road's direction is added up from its turns, and the land's
// height is found by dropping a ray onto its triangles.
fn expected_stance(described: Scene, land: [Triangle], at: F64, offset: F64) -> Stance {
  var heading = 0.0, from = 0.0
  for part in described.road.stretches {
    heading -= part.turn.to_radians() * ((at - from) / part.length).clamp(0, 1)
    from += part.length
  }

  center = Road(described.road).spot(at).position
  above = vec3(center.x + offset * heading.sin(), center.y - offset * heading.cos(), 1000)
  drop = nearest_along(vec3(0.0, 0.0, -1.0), above, land) else panic("the land has no holes")
  Stance { foot: Point { ..above, z: 1000 - drop }, ahead: vec2(heading.cos(), heading.sin()) }
}

// The corners, measured along the road, to its left and up from the foot.
fn seen_from(stance: Stance, corners: [Point]) -> List<Point> {
  corners.map(corner => {
    away = corner - stance.foot
    vec3(stance.ahead.dot(away.xy()), stance.ahead.cross(away.xy()), away.z)
  })
}

fn has_corner(corners: [Point], x: F64, y: F64, z: F64) -> Bool {
  corners.any(corner => (corner - vec3(x, y, z)).length() < 1e-5)
}

// The corners that the scene's trees and barns add to the scenery, and the land's triangles.
fn added_and_land(described: Scene) -> (List<Point>, List<Triangle>) {
  (built, bare) = (World(described), World(Scene { ..described, trees: [], barns: [] }))
  expect built.scenery[..bare.scenery.size] == bare.scenery
  (corners_of(built.scenery[bare.scenery.size..], false), bare.land.triangles())
}

test "every barn is drawn on the land, at its own size and in line with the road" (
  seed: FewScenes,
) {
  var rng = random.new(u64(seed))
  described = crowded_scene(edit rng)
  (added, land) = added_and_land(described)
  for barn in described.barns {
    corners = seen_from(expected_stance(described, land, barn.at, barn.offset), added)
    for end in [barn.length / 2, -barn.length / 2] {
      expect has_corner(corners, end, 0, barn.height)
      expect has_corner(corners, end, barn.width / 2, 0.52 * barn.height)
      expect has_corner(corners, end, -barn.width / 2, 0.52 * barn.height)
    }
  }
}

test "every tree of every row is drawn on the land, at its own height and of its own kind" (
  seed: FewScenes,
) {
  var rng = random.new(u64(seed))
  described = crowded_scene(edit rng)
  (added, land) = added_and_land(described)
  for row in described.trees {
    // This is a crown's radius where it's widest, and how high up that is.
    (radius, level) = if row.kind is :pine { (0.25, 0.1) } else { (0.35, 0.24 + 0.76 * 0.38) }
    for at in obstacles.trunks_of(row, described.road) {
      corners = seen_from(expected_stance(described, land, at, row.offset), added)
      expect has_corner(corners, 0, 0, row.height)
      expect has_corner(corners, radius * row.height, 0, level * row.height)
    }
  }

  expect World(described).trees.size
    == described.trees.sum(row => obstacles.trunks_of(row, described.road).size)
}

// Walks the row's own line in steps of 5 mm of road, and adds up how far that is on the map.
fn walked(route: Road, row: Trees, from: F64, to: F64) -> F64 {
  var meters = 0.0, at = from
  while at < to {
    next = min(at + 0.005, to)
    meters += (route.spot(next).beside(row.offset) - route.spot(at).beside(row.offset)).xy()
      .length()
    at = next
  }

  meters
}

test "a row's trees are as far apart as described, however the road bends" (seed: FewScenes) {
  var rng = random.new(u64(seed))
  plan = samples.wild_plan(edit rng)
  rows = List.filled_by(4, _ => {
    at = plan.length() * rng.float()
    Trees {
      at,
      offset: between(edit rng, -60, 60),
      until: if rng.chance(0.3) { plan.length() } else { between(edit rng, at, plan.length()) },
      spacing: between(edit rng, 1, 20),
    }
  })

  built = World(Scene { ..scene_of(plan, 0), trees: rows })
  for entry, row in rows {
    places = built.trees.filter(tree => tree.entry == entry).map(tree => tree.at)
    expect places[0] == row.at
    for index in 1..places.size {
      expect walked(built.route, row, places[index - 1], places[index]).is_near(row.spacing, 0.05)
    }

    // None is beyond the row's end, and there's no room for another.
    (last, end) = (places[places.size - 1], row.until else row.at)
    expect last <= end and walked(built.route, row, last, end) < row.spacing
  }
}

test "the lobster stands over the land at its site, with its claws across the road there" (
  seed: FewScenes,
) {
  var rng = random.new(u64(seed))
  described = crowded_scene(edit rng)
  (built, site) = (World(described), described.sites[0])
  stance = expected_stance(described, built.land.triangles(), site.at, site.offset)
  corners = seen_from(stance, corners_of(built.statue_at(site, 10).clusters, true))
  expect has_corner(corners, 0, 0, site.lift)
  expect has_corner(corners, 0, 2.7, site.lift + 10)
    and has_corner(corners, 0, -2.7, site.lift + 10)
}

fn triangles_in(built: World) -> List<Triangle> {
  built.scenery.flat_map(cluster => cluster.triangles)
}

test "cutting entries leaves the shapes of a scene without them, in the colors that they had" (
  seed: FewScenes,
) {
  var rng = random.new(u64(seed)), cut = List<Size>(), left = List<Trees>()
  described = crowded_scene(edit rng)
  for entry, row in described.trees {
    if rng.chance(0.5) { cut.push(entry) } else { left.push(row) }
  }

  built = World(described)
  cleared = built.without(cut)
  expect corners_of(cleared.scenery, false)
    == corners_of(World(Scene { ..described, trees: left }).scenery, false)

  standing = built.trees.filter(tree => not cut.has(tree.entry))
  expect cleared.trees == standing
  expect triangles_in(cleared)
    == triangles_in(World(Scene { ..described, trees: [] }))
      + standing.flat_map(tree => built.triangles_of(tree))
}
