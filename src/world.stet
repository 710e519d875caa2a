// Builds a scene in three dimensions, and renders it with the lobster at one site.
import shading
import ./camera { Camera }
import ./canvas { Canvas, Shape, Window }
import ./driveway
import ./ground { Ground }
import ./mesh { Cluster, Point, Triangle }
import ./models { Stance }
import ./pavement
import ./road { Road }
import ./scene { Scene, Site, Trees }

// The tree that the scene's `trees[entry]` has at `at`. It's the scenery from `start` up to `end`.
pub data Tree { entry: Size, at: F64, start: Size, end: Size }

// Everything but the lobster. The scenery has the land and the road up to `barns_start`, then the
// barns, and the trees from `trees_start` on.
pub type World {
  pub readonly route: Road,
  pub readonly trees: List<Tree>,
  land: Ground,
  pub readonly scenery: List<Cluster>,
  barns_start: Size,
  trees_start: Size,
}
  claim every cluster in @scenery { mesh.is_scenery(cluster.triangles) }
  claim are_apart(@trees, @scenery.size)

// Whether each tree is within the scenery, and shares none of it with another entry's.
spec fn are_apart(trees: [Tree], clusters: Int) -> Bool {
  every tree in trees {
    tree.start <= tree.end <= clusters and every other in trees {
      tree.entry == other.entry or tree.end <= other.start or other.end <= tree.start
    }
  }
}

fn stance_at(route: Road, land: Ground, at: F64, offset: F64) -> Stance {
  // It's at its place on the map, on the land, and lined up with the road at that place.
  claim identical(result.foot.xy(), route.spot(at).beside(offset).xy())
  claim identical(result.foot, land.under(result.foot))
  claim identical(result.ahead, route.spot(at).ahead)

  spot = route.spot(at)
  Stance { foot: land.under(spot.beside(offset)), ahead: spot.ahead }
}

pub fn places_of(trees: Trees, route: Road) -> List<F64> {
  route.places_beside(trees.offset, trees.at, trees.until else trees.at, trees.spacing)
}

// Whether all of the clusters are in the scenery.
spec fn has_all(scenery: [Cluster], clusters: [Cluster]) -> Bool {
  every cluster in clusters {
    any drawn in scenery { identical(drawn, cluster) }
  }
}

// Whether the entry has a tree at each of the places.
spec fn lists(trees: [Tree], entry: Int, places: [F64]) -> Bool {
  every at in places {
    any tree in trees { tree.entry == entry and identical(tree.at, at) }
  }
}

// Whether the tree's part of the scenery is a tree of its row's kind and height, at its place.
spec fn is_drawn(tree: Tree, rows: [Trees], route: Road, land: Ground, scenery: [Cluster]) -> Bool {
  row = rows.get(tree.entry) else return false
  stance = stance_at(route, land, tree.at, row.offset)
  triangles = models.tree(stance, row.kind, row.height, shading.random(tree.start))
  tree.start <= tree.end <= scenery.size
    and identical(scenery[tree.start..tree.end], mesh.clusters(triangles))
}

pub fn World.new(described: Scene) -> World {
  claim identical(result.route, Road(described.road))
  claim identical(result.land, Ground(result.route, described.hills))
  claim has_all(result.scenery, mesh.clusters(result.land.triangles()))

  // Every barn is there, at its own place.
  claim every barn in described.barns {
    stance = stance_at(result.route, result.land, barn.at, barn.offset)
    has_all(result.scenery, mesh.clusters(models.barn(stance, barn)))
  }

  // So is every tree of every row, and each is listed.
  claim every entry, row in described.trees {
    lists(result.trees, entry, places_of(row, result.route))
  }

  claim every tree in result.trees {
    is_drawn(tree, described.trees, result.route, result.land, result.scenery)
  }

  route = Road(described.road)
  land = Ground(route, described.hills)
  var scenery = mesh.clusters(land.triangles())
  scenery += mesh.clusters(pavement.surface(route))
  scenery += mesh.clusters(driveway.surface(route, land, described.turnoff))
  barns_start = scenery.size
  for barn in described.barns {
    scenery += mesh.clusters(models.barn(stance_at(route, land, barn.at, barn.offset), barn))
  }

  trees_start = scenery.size
  var trees = List<Tree>()
  for entry, row in described.trees {
    places = places_of(row, route)
    for index, at in places {
      invariant every done in 0..entry {
        lists(trees, done, places_of(described.trees[done], route))
      }

      invariant lists(trees, entry, places[..index])
      invariant every tree in trees { is_drawn(tree, described.trees, route, land, scenery) }

      stance = stance_at(route, land, at, row.offset)
      start = scenery.size
      scenery += mesh.clusters(models.tree(stance, row.kind, row.height, shading.random(start)))
      trees.push(Tree { entry, at, start, end: scenery.size })
    }
  }

  World { route, trees, land, scenery, barns_start, trees_start }
}

pub fn World.triangles_of(self, tree: Tree) -> List<Triangle> {
  @scenery[tree.start..tree.end].flat_map(cluster => cluster.triangles)
}

// Whether these are just the clusters of the entry's trees.
pub spec fn World.has_as_entry(self, clusters: [Cluster], entry: Size) -> Bool {
  (every cluster in clusters {
    any index, drawn in @scenery {
      belongs_to(index, @trees, [entry]) and identical(cluster, drawn)
    }
  })
    and every index, drawn in @scenery {
      if belongs_to(index, @trees, [entry]) {
        any cluster in clusters { identical(cluster, drawn) }
      }
    }
}

// The scenery that one entry of the scene's `trees` adds.
pub fn World.clusters_of(self, entry: Size) -> List<Cluster> {
  claim @has_as_entry(result, entry)

  @trees.filter(tree => tree.entry == entry).flat_map(tree => copy @scenery[tree.start..tree.end])
}

// Whether the scenery's cluster at `index` is part of a tree of one of the entries.
spec fn belongs_to(index: Int, trees: [Tree], entries: [Size]) -> Bool {
  any tree in trees { entries.has(tree.entry) and tree.start <= index < tree.end }
}

// Whether all of the entries' trees are gone from what's `left`, and all else is as it was.
spec fn is_cut_from(left: [Cluster], whole: [Cluster], trees: [Tree], entries: [Size]) -> Bool {
  left.size == whole.size and every index, cluster in left {
    if belongs_to(index, trees, entries) {
      cluster.triangles.size == 0
    } else {
      identical(cluster, whole[index])
    }
  }
}

pub spec fn World.is_without(self, whole: World, entries: [Size]) -> Bool {
  identical(@route, whole.route)
    and identical(@land, whole.land)
    and is_cut_from(@scenery, whole.scenery, whole.trees, entries)
}

// The world once these entries of the scene's `trees` are cut. Their clusters are left empty, so
// that every other tree keeps its place in the scenery. A world that's built from fewer entries
// would give those trees other colors.
pub fn World.without(self, entries: [Size]) -> World {
  claim never panics
  claim result.is_without(self, entries)

  var scenery = copy @scenery
  for tree in @trees {
    if not entries.has(tree.entry) { continue }
    for index in tree.start..tree.end { scenery[index].triangles = [] }
  }

  World { ..self, trees: @trees.filter(tree => not entries.has(tree.entry)), scenery }
}

pub fn World.without_trees(self) -> World {
  World { ..self, trees: [], scenery: copy @scenery[..@trees_start] }
}

pub fn World.without_trees_or_barns(self) -> World {
  World { ..self, trees: [], scenery: copy @scenery[..@barns_start], trees_start: @barns_start }
}

// The lobster at one site, and its post if it has one. `middle` is half way up the lobster.
pub type Statue { pub readonly clusters: List<Cluster>, pub readonly middle: Point }

pub fn World.statue_at(self, site: Site, height: F64) -> Statue {
  // The lobster is `lift` above its site's own stance.
  spec standing = stance_at(@route, @land, site.at, site.offset)
  spec lifted = Stance {
    ..standing,
    foot: Point { ..standing.foot, z: standing.foot.z + site.lift },
  }

  claim identical(
    result.triangles().filter(piece => piece.surface.is_landmark),
    models.lobster(lifted, height),
  )

  var stance = stance_at(@route, @land, site.at, site.offset), triangles = List<Triangle>()
  if site.lift > 0 { triangles += models.post(stance, site.lift, height) }
  stance.foot.z += site.lift
  Statue {
    clusters: mesh.clusters(triangles + models.lobster(stance, height)),
    middle: Point { ..stance.foot, z: stance.foot.z + height / 2 },
  }
}

pub fn Statue.triangles(self) -> List<Triangle> { @clusters.flat_map(cluster => cluster.triangles) }

// Everything that's in the driver's whole view.
pub spec fn World.all_shapes(self, statue: Statue, driver: Camera) -> [Shape] {
  driver.all_shapes(@scenery) + driver.all_shapes(statue.clusters)
}

// The number of pixels in the whole view where the lobster is nearer than everything else.
pub spec fn World.unhidden_pixels(self, statue: Statue, driver: Camera) -> Int {
  canvas.unhidden_pixels(@all_shapes(statue, driver), driver.view)
}

pub fn World.render(self, statue: Statue, driver: Camera) -> Canvas {
  claim identical(result.shapes, @all_shapes(statue, driver)) and result.window == driver.view

  view = driver.view
  canvas.paint(driver.project(@scenery, view) + driver.project(statue.clusters, view), view)
}

// The smallest window around the shapes, or none if there are none.
fn window_around(shapes: [Shape]) -> Window? {
  claim (result is none) == shapes.is_empty()
  claim if result is some(window) {
    every shape in shapes { shape.bounds.is_within(window) }
  }

  claim every view: Window {
    if result is some(window) and every shape in shapes { shape.bounds.is_within(view) } {
      window.is_within(view)
    }
  }

  var around = (try shapes.first()).bounds
  for shape in shapes {
    around = Window {
      left: min(around.left, shape.bounds.left),
      top: min(around.top, shape.bounds.top),
      right: max(around.right, shape.bounds.right),
      bottom: max(around.bottom, shape.bounds.bottom),
    }
  }

  around
}

// For speed, this renders only the part of the view around the lobster. It's none if no part of the
// statue is in view.
pub fn World.render_around(self, statue: Statue, driver: Camera) -> Canvas? {
  spec lobster = driver.all_shapes(statue.clusters)
  claim (result is none) == lobster.is_empty()
  claim if result is some(view) {
    view.window.is_within(driver.view)
      and (every piece in lobster { piece.bounds.is_within(view.window) })
      and identical(view.shapes, driver.project(@scenery, view.window) + lobster)
      and canvas.unhidden_pixels(view.shapes, view.window) == @unhidden_pixels(statue, driver)
  }

  pieces = driver.project(statue.clusters, driver.view)
  window = try window_around(pieces)
  shapes = driver.project(@scenery, window) + pieces
  proof canvas.other_shapes_change_nothing(window, shapes, @all_shapes(statue, driver))
  proof canvas.other_pixels_add_nothing(window, driver.view, @all_shapes(statue, driver))
  canvas.paint(shapes, window)
}

// The lobster's unhidden pixels in the driver's view.
pub fn World.count_pixels(self, statue: Statue, driver: Camera) -> Size {
  claim result == @unhidden_pixels(statue, driver)

  view = @render_around(statue, driver) else return 0
  view.landmark_pixels()
}

// The lobster's pixels in the driver's view with nothing to hide it, not even its post.
pub fn Statue.pixels_alone(self, driver: Camera) -> Size {
  pieces = driver.project(@clusters, driver.view).filter(piece => piece.surface.is_landmark)
  window = window_around(pieces) else return 0
  canvas.paint(pieces, window).landmark_pixels()
}
