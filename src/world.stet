// Builds a scene in three dimensions, and renders it with the lobster at one site.
import shading
import ./camera { Camera }
import ./canvas { Canvas, Shape, Window }
import ./ground { Ground }
import ./mesh { Cluster, Triangle }
import ./models { Stance }
import ./pavement
import ./road { Road }
import ./scene { Scene, Site, Trees }

// Everything but the lobster.
pub type World { pub readonly route: Road, land: Ground, scenery: List<Cluster> }
  claim every cluster in @scenery { mesh.is_scenery(cluster.triangles) }

fn stance_at(route: Road, land: Ground, at: F64, offset: F64) -> Stance {
  spot = route.spot(at)
  Stance { foot: land.under(spot.beside(offset)), ahead: spot.ahead }
}

fn places_of(trees: Trees) -> List<F64> {
  length = (trees.until else trees.at) - trees.at
  gaps = (length / trees.spacing + 1e-6).floor().to_int() else panic("a row is along the road")
  List.filled_by(gaps + 1, index => trees.at + trees.spacing * F64(index))
}

pub fn World.new(described: Scene) -> World {
  route = Road(described.road)
  land = Ground(route, described.hills)
  var scenery = mesh.clusters(land.triangles())
  scenery += mesh.clusters(pavement.surface(route))
  scenery += mesh.clusters(pavement.driveway(route, land, described.turnoff))
  for barn in described.barns {
    scenery += mesh.clusters(models.barn(stance_at(route, land, barn.at, barn.offset), barn))
  }

  for trees in described.trees {
    for at in places_of(trees) {
      stance = stance_at(route, land, at, trees.offset)
      tint = shading.random(scenery.size)
      scenery += mesh.clusters(models.tree(stance, trees.kind, trees.height, tint))
    }
  }

  World { route, land, scenery }
}

// The lobster at one site, and its post if it has one.
pub type Statue { clusters: List<Cluster> }

pub fn World.statue_at(self, site: Site, height: F64) -> Statue {
  var stance = stance_at(@route, @land, site.at, site.offset), triangles = List<Triangle>()
  if site.lift > 0 { triangles += models.post(stance, site.lift, height) }
  stance.foot.z += site.lift
  Statue { clusters: mesh.clusters(triangles + models.lobster(stance, height)) }
}

pub fn World.render(self, statue: Statue, driver: Camera, window: Window) -> Canvas {
  canvas.paint(driver.project(@scenery, window) + driver.project(statue.clusters, window), window)
}

// The smallest window around the shapes, or none if there are none.
fn window_around(shapes: [Shape]) -> Window? {
  var around = (try shapes.first()).bounds
  for shape in shapes {
    around = Window {
      left: min(around.left, shape.bounds.left),
      top: min(around.top, shape.bounds.top),
      right: max(around.right, shape.bounds.right),
      bottom: max(around.bottom, shape.bounds.bottom),
    }
  }

  around
}

// The lobster's unhidden pixels in the driver's view. For speed, only the part of the view around
// the lobster is rendered.
pub fn World.count_pixels(self, statue: Statue, driver: Camera) -> Size {
  pieces = driver.project(statue.clusters, driver.view)
  window = window_around(pieces) else return 0
  canvas.paint(driver.project(@scenery, window) + pieces, window).landmark_pixels()
}
