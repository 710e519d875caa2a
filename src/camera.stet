// Projects the world onto the driver's view, in perspective.
import vectors { vec3 }
import ./canvas { Ramp, Shape, Window }
import ./mesh { Cluster, Point, Triangle }

pub type Camera {
  pub readonly eye: Point,
  pub readonly view: Window,
  forward: Point,
  right: Point,
  down: Point,
  focal_length: F64,  // in pixels
}

// The camera stays level from side to side. `field_of_view` is in degrees, across the width.
pub fn Camera.new(
  eye: Point,
  toward: Point,
  width: Size,
  height: Size,
  field_of_view: F64,
) -> Camera {
  forward = toward.normalize_or_zero()
  right = forward.cross(vec3(0.0, 0.0, 1.0)).normalize() else panic("a road is never vertical")
  Camera {
    eye,
    view: Window { left: 0, top: 0, right: width, bottom: height },
    forward,
    right,
    down: forward.cross(right),
    focal_length: F64(width) / 2 / (field_of_view / 2).to_radians().tan(),
  }
}

fn Camera.middle_column(self) -> F64 { F64(@view.width() - 1) / 2 }
fn Camera.middle_row(self) -> F64 { F64(@view.height() - 1) / 2 }

// The way from the eye through a pixel's center, scaled to go one meter ahead.
pub fn Camera.ray(self, x: Int, y: Int) -> Point {
  across = @right * (F64(x) - @middle_column()) + @down * (F64(y) - @middle_row())
  @forward + across * (1 / @focal_length)
}

// Returns (column * depth, row * depth, depth). Leaving the division undone means that a triangle
// that reaches behind the driver needs no clipping.
fn Camera.place(self, point: Point) -> Point {
  away = point - @eye
  depth = away.dot(@forward)
  vec3(
    away.dot(@right) * @focal_length + @middle_column() * depth,
    away.dot(@down) * @focal_length + @middle_row() * depth,
    depth,
  )
}

// The view reaches half a pixel beyond the centers of its outer pixels.
pub fn Camera.has_in_view(self, point: Point) -> Bool {
  placed = @place(point)
  placed.z > 0
    and (placed.x / placed.z - @middle_column()).abs() <= F64(@view.width()) / 2
    and (placed.y / placed.z - @middle_row()).abs() <= F64(@view.height()) / 2
}

// Keeps rounding from cutting a pixel off a triangle's or a cluster's bounds.
const margin = 0.001

// Of the pixels from `first` up to `end`, those whose centers lie from `low` to `high`.
fn centers_between(low: F64, high: F64, first: Size, end: Size) -> (Size, Size)? {
  lowest = (low - margin).ceil()
  if lowest > high + margin { return none }
  from = lowest.to_int_clamped(first, end)
  to = ((high + margin).floor() + 1).to_int_clamped(from, end)
  if from < to { (from, to) } else { none }
}

// Of the pixels from `first` up to `end`, those whose centers lie among the three positions.
fn covered(positions: Point, first: Size, end: Size) -> (Size, Size)? {
  var low = positions.x, high = positions.x
  for position in [positions.y, positions.z] {
    if position < low { low = position }
    if position > high { high = position }
  }

  centers_between(low, high, first, end)
}

// Whether the placed corners are all beyond the same side of the window, with a pixel to spare.
fn is_off_to_one_side(window: Window, corners: [Point; 3]) -> Bool {
  corners.all(corner => corner.x < F64(window.left - 1) * corner.z)
    or corners.all(corner => corner.x > F64(window.right) * corner.z)
    or corners.all(corner => corner.y < F64(window.top - 1) * corner.z)
    or corners.all(corner => corner.y > F64(window.bottom) * corner.z)
}

// A part of `window` that holds every pixel that the placed corners could cover.
fn bounds_in(window: Window, a: Point, b: Point, c: Point) -> Window? {
  if a.z <= 0 and b.z <= 0 and c.z <= 0 { return none }
  if a.z <= 0 or b.z <= 0 or c.z <= 0 {
    return if is_off_to_one_side(window, [a, b, c]) { none } else { window }
  }

  // Rows go first, since most distant ground lies between two of them.
  (top, bottom) = try covered(vec3(a.y / a.z, b.y / b.z, c.y / c.z), window.top, window.bottom)
  (left, right) = try covered(vec3(a.x / a.z, b.x / b.z, c.x / c.z), window.left, window.right)
  Window { left, top, right, bottom }
}

// Two triangles that share an edge get exactly opposite ramps, so no pixel slips between them.
fn edge(from: Point, to: Point, sign: F64) -> Ramp {
  normal = from.cross(to) * sign
  Ramp { per_column: normal.x, per_row: normal.y, at_origin: normal.z }
}

fn Camera.shape_of(self, triangle: Triangle, window: Window) -> Shape? {
  claim never panics
  claim if result is some(shape) {
    shape.bounds.is_within(window)
      and (window.is_empty() or not shape.bounds.is_empty())
      and shape.surface.is_landmark == triangle.surface.is_landmark
  }

  (a, b, c) = (@place(triangle.a), @place(triangle.b), @place(triangle.c))
  bounds = try bounds_in(window, a, b, c)
  volume = a.dot(b.cross(c))
  sign = volume.sign()
  Shape {
    bounds,
    edges: [edge(b, c, sign), edge(c, a, sign), edge(a, b, sign)],
    volume: volume.abs(),
    surface: triangle.surface,
  }
}

// The slope of the line from the eye that touches a circle on its lower side. It's unbounded if
// that line doesn't point ahead, or if the eye is inside the circle.
fn least_slope(aside: F64, depth: F64, radius: F64) -> F64 {
  squared = aside * aside + depth * depth - radius * radius
  if squared <= 0 { return -F64.infinity() }
  tangent = squared.sqrt()
  ahead = depth * tangent + aside * radius
  if ahead > 0 { (aside * tangent - depth * radius) / ahead } else { -F64.infinity() }
}

// Of the columns or rows from `first` up to `end`, those that a sphere could cover.
fn Camera.reach(
  self,
  aside: F64,
  depth: F64,
  radius: F64,
  first: Size,
  end: Size,
) -> (Size, Size)? {
  middle = F64(end - first - 1) / 2
  low = middle + @focal_length * least_slope(aside, depth, radius)
  high = middle - @focal_length * least_slope(-aside, depth, radius)
  centers_between(low, high, first, end)
}

// A part of the view that holds every pixel that the cluster could cover.
fn Camera.bounds_of(self, cluster: Cluster) -> Window? {
  claim never panics
  claim if result is some(bounds) { bounds.is_within(@view) and not bounds.is_empty() }

  away = cluster.center - @eye
  depth = away.dot(@forward)
  if depth <= -cluster.radius { return none }
  (left, right) = try @reach(away.dot(@right), depth, cluster.radius, @view.left, @view.right)
  (top, bottom) = try @reach(away.dot(@down), depth, cluster.radius, @view.top, @view.bottom)
  Window { left, top, right, bottom }
}

pub spec fn Camera.shapes_in(self, cluster: Cluster) -> [Shape] {
  bounds = @bounds_of(cluster) else return []
  cluster.triangles.filter_map(triangle => @shape_of(triangle, bounds))
}

// The clusters as they're projected onto the whole view.
pub spec fn Camera.all_shapes(self, clusters: [Cluster]) -> [Shape] {
  claim every shape in result {
    shape.bounds.is_within(@view) and not shape.bounds.is_empty()
  }

  claim if every cluster in clusters { mesh.is_scenery(cluster.triangles) } {
    every shape in result { not shape.surface.is_landmark }
  }

  clusters.flat_map(cluster => @shapes_in(cluster))
}

// The shapes that may show in `window`, in their order. The window only decides which are left out,
// so a shape is the same in every window that has it.
pub fn Camera.project(self, clusters: [Cluster], window: Window) -> List<Shape> {
  claim identical(result, @all_shapes(clusters).filter(shape => shape.bounds.overlaps(window)))

  var shapes = List<Shape>()
  for index, cluster in clusters {
    invariant identical(
      shapes,
      @all_shapes(clusters[..index]).filter(shape => shape.bounds.overlaps(window)),
    )

    bounds = @bounds_of(cluster) else continue
    if not bounds.overlaps(window) {
      prove every shape in @shapes_in(cluster) { not shape.bounds.overlaps(window) }
      prove @shapes_in(cluster).filter(shape => shape.bounds.overlaps(window)).size == 0
      continue
    }

    spec earlier = shapes
    for done, triangle in cluster.triangles {
      invariant identical(
        shapes,
        earlier + cluster.triangles[..done]
          .filter_map(piece => @shape_of(piece, bounds))
          .filter(shape => shape.bounds.overlaps(window)),
      )

      if @shape_of(triangle, bounds) is some(shape) and shape.bounds.overlaps(window) {
        shapes.push(shape)
      }
    }
  }

  shapes
}
