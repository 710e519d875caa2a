// Builds a scene in three dimensions, and renders it with the lobster at one site.
import shading
import ./camera { Camera }
import ./canvas { Canvas, Shape, Window }
import ./ground { Ground }
import ./mesh { Cluster, Triangle }
import ./models { Stance }
import ./pavement
import ./road { Road }
import ./scene { Scene, Site, Trees }

// One tree of the scene's `trees[entry]`. It's the world's scenery from `start` up to `end`.
pub data Tree { entry: Size, start: Size, end: Size }

// Everything but the lobster.
pub type World {
  pub readonly route: Road,
  pub readonly trees: List<Tree>,
  land: Ground,
  scenery: List<Cluster>,
}
  claim every cluster in @scenery { mesh.is_scenery(cluster.triangles) }

fn stance_at(route: Road, land: Ground, at: F64, offset: F64) -> Stance {
  spot = route.spot(at)
  Stance { foot: land.under(spot.beside(offset)), ahead: spot.ahead }
}

pub fn places_of(trees: Trees) -> List<F64> {
  length = (trees.until else trees.at) - trees.at
  gaps = (length / trees.spacing + 1e-6).floor().to_int() else panic("a row is along the road")
  List.filled_by(gaps + 1, index => trees.at + trees.spacing * F64(index))
}

pub fn World.new(described: Scene) -> World {
  route = Road(described.road)
  land = Ground(route, described.hills)
  var scenery = mesh.clusters(land.triangles())
  scenery += mesh.clusters(pavement.surface(route))
  scenery += mesh.clusters(pavement.driveway(route, land, described.turnoff))
  for barn in described.barns {
    scenery += mesh.clusters(models.barn(stance_at(route, land, barn.at, barn.offset), barn))
  }

  var trees = List<Tree>()
  for entry, row in described.trees {
    for at in places_of(row) {
      stance = stance_at(route, land, at, row.offset)
      start = scenery.size
      scenery += mesh.clusters(models.tree(stance, row.kind, row.height, shading.random(start)))
      trees.push(Tree { entry, start, end: scenery.size })
    }
  }

  World { route, trees, land, scenery }
}

pub fn World.triangles_of(self, tree: Tree) -> List<Triangle> {
  @scenery[tree.start..tree.end].flat_map(cluster => cluster.triangles)
}

// The lobster at one site, and its post if it has one.
pub type Statue { clusters: List<Cluster> }

pub fn World.statue_at(self, site: Site, height: F64) -> Statue {
  var stance = stance_at(@route, @land, site.at, site.offset), triangles = List<Triangle>()
  if site.lift > 0 { triangles += models.post(stance, site.lift, height) }
  stance.foot.z += site.lift
  Statue { clusters: mesh.clusters(triangles + models.lobster(stance, height)) }
}

pub fn Statue.triangles(self) -> List<Triangle> { @clusters.flat_map(cluster => cluster.triangles) }

// Everything that's in the driver's whole view.
pub spec fn World.all_shapes(self, statue: Statue, driver: Camera) -> [Shape] {
  driver.all_shapes(@scenery) + driver.all_shapes(statue.clusters)
}

// The number of pixels in the whole view where the lobster is nearer than everything else.
pub spec fn World.unhidden_pixels(self, statue: Statue, driver: Camera) -> Int {
  canvas.unhidden_pixels(@all_shapes(statue, driver), driver.view)
}

pub fn World.render(self, statue: Statue, driver: Camera) -> Canvas {
  claim identical(result.shapes, @all_shapes(statue, driver)) and result.window == driver.view

  view = driver.view
  canvas.paint(driver.project(@scenery, view) + driver.project(statue.clusters, view), view)
}

// The smallest window around the shapes, or none if there are none.
fn window_around(shapes: [Shape]) -> Window? {
  claim (result is none) == shapes.is_empty()
  claim if result is some(window) {
    every shape in shapes { shape.bounds.is_within(window) }
  }

  claim every view: Window {
    if result is some(window) and every shape in shapes { shape.bounds.is_within(view) } {
      window.is_within(view)
    }
  }

  var around = (try shapes.first()).bounds
  for shape in shapes {
    around = Window {
      left: min(around.left, shape.bounds.left),
      top: min(around.top, shape.bounds.top),
      right: max(around.right, shape.bounds.right),
      bottom: max(around.bottom, shape.bounds.bottom),
    }
  }

  around
}

// The lobster's unhidden pixels in the driver's view. For speed, only the part of the view around
// the lobster is rendered.
pub fn World.count_pixels(self, statue: Statue, driver: Camera) -> Size {
  claim result == @unhidden_pixels(statue, driver)

  pieces = driver.project(statue.clusters, driver.view)
  prove identical(pieces, driver.all_shapes(statue.clusters))
  window = window_around(pieces) else return 0
  shapes = driver.project(@scenery, window) + pieces
  proof canvas.other_shapes_change_nothing(window, shapes, @all_shapes(statue, driver))
  proof canvas.other_pixels_add_nothing(window, driver.view, @all_shapes(statue, driver))
  canvas.paint(shapes, window).landmark_pixels()
}
