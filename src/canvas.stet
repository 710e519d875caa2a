// Decides what each pixel shows: the nearest of the shapes that cover it.
import shading { Rgb }

// A rectangle of the view's pixels. `right` and `bottom` aren't included.
pub data Window { left: Size, top: Size, right: Size, bottom: Size }
  where left <= right and top <= bottom

pub fn Window.width(self) -> Size { @right - @left }
pub fn Window.height(self) -> Size { @bottom - @top }
pub fn Window.is_empty(self) -> Bool { @left == @right or @top == @bottom }
pub fn Window.has(self, x: Int, y: Int) -> Bool { @left <= x < @right and @top <= y < @bottom }

pub spec fn Window.is_within(self, outer: Window) -> Bool {
  outer.left <= @left and @right <= outer.right and outer.top <= @top and @bottom <= outer.bottom
}

// Whether the two have a pixel in common.
pub fn Window.overlaps(self, other: Window) -> Bool {
  max(@left, other.left) < min(@right, other.right)
    and max(@top, other.top) < min(@bottom, other.bottom)
}

// A quantity that changes evenly across the view.
pub data Ramp { per_column: F64, per_row: F64, at_origin: F64 }

// It's worked out afresh for each pixel, and not by adding up steps, so that a pixel comes out the
// same in every window that has it.
fn Ramp.at(self, x: Int, y: Int) -> F64 { @per_column * F64(x) + @per_row * F64(y) + @at_origin }

pub data Surface { color: Rgb, is_landmark: Bool = false }

// A triangle as the driver sees it. It covers the pixels in `bounds` where no edge is negative.
// There, its depth is `volume` over the sum of the edges.
pub data Shape { bounds: Window, edges: [Ramp; 3], volume: F64, surface: Surface }

// How far ahead the shape is at this pixel, in meters, or none if it doesn't cover the pixel.
pub fn Shape.depth_at(self, x: Int, y: Int) -> F64? {
  claim if result is some(depth) { depth > 0 and @bounds.has(x, y) }

  if not @bounds.has(x, y) { return none }
  a = @edges[0].at(x, y)
  b = @edges[1].at(x, y)
  c = @edges[2].at(x, y)
  if a < 0 or b < 0 or c < 0 { return none }
  depth = @volume / (a + b + c)
  if depth > 0 { depth } else { none }
}

// `shape` is a position in the canvas's shapes.
pub data Hit { shape: Size, depth: F64 }

// A hit is at its shape's own depth.
spec fn is_real(hit: Hit?, shapes: [Shape], x: Int, y: Int) -> Bool {
  some(shown) = hit else return true
  shown.shape < shapes.size
    and shapes[shown.shape].depth_at(x, y) is some(depth)
    and depth == shown.depth
}

// If `shape` covers the pixel, what's shown there is at least as near. To show in front of scenery,
// the landmark has to be nearer.
spec fn is_not_behind(hit: Hit?, shapes: [Shape], shape: Shape, x: Int, y: Int) -> Bool {
  some(depth) = shape.depth_at(x, y) else return true
  hit is some(shown)
    and shown.shape < shapes.size
    and shown.depth <= depth
    and if shapes[shown.shape].surface.is_landmark and not shape.surface.is_landmark {
      shown.depth < depth
    }
}

pub spec fn is_nearest(hit: Hit?, shapes: [Shape], x: Int, y: Int) -> Bool {
  is_real(hit, shapes, x, y) and every shape in shapes { is_not_behind(hit, shapes, shape, x, y) }
}

// Whether some part of the landmark covers the pixel, and is nearer than all the scenery there.
pub spec fn is_landmark_unhidden(shapes: [Shape], x: Int, y: Int) -> Bool {
  any piece in shapes {
    piece.surface.is_landmark
      and piece.bounds.left <= x < piece.bounds.right
      and piece.bounds.top <= y < piece.bounds.bottom
      and piece.depth_at(x, y) is some(near)
      and every other in shapes {
        if not other.surface.is_landmark and other.depth_at(x, y) is some(far) { near < far }
      }
  }
}

pub spec fn unhidden_in_row(shapes: [Shape], window: Window, y: Int) -> Int {
  range_list(window.left, window.right).count(x => is_landmark_unhidden(shapes, x, y))
}

// The number of such pixels in a window.
pub spec fn unhidden_pixels(shapes: [Shape], window: Window) -> Int {
  range_list(window.top, window.bottom).sum(y => unhidden_in_row(shapes, window, y))
}

pub fn paint_row(shapes: [Shape], window: Window, y: Int) -> List<Hit?> {
  claim result.size == window.width()
  claim every column, hit in result { is_nearest(hit, shapes, window.left + column, y) }

  var row: List<Hit?> = List.filled(window.width(), none)
  for index, shape in shapes {
    invariant every column, hit in row { is_real(hit, shapes, window.left + column, y) }

    // No shape that's been drawn so far is in front of what a pixel shows.
    invariant every column, hit in row, done in 0..index {
      is_not_behind(hit, shapes, shapes[done], window.left + column, y)
    }

    if not (shape.bounds.top <= y < shape.bounds.bottom) { continue }
    for x in max(shape.bounds.left, window.left)..min(shape.bounds.right, window.right) {
      depth = shape.depth_at(x, y) else continue
      if row[x - window.left] is some(shown) and shown.depth <= depth {
        wins_tie = shown.depth == depth
          and shapes[shown.shape].surface.is_landmark
          and not shape.surface.is_landmark
        if not wins_tie { continue }
      }

      row[x - window.left] = Hit { shape: index, depth }
    }
  }

  row
}

// A pixel with no hit shows the sky.
pub type Canvas {
  pub readonly window: Window,
  pub readonly shapes: List<Shape>,
  pub readonly rows: List<List<Hit?>>,
}
  claim @rows.size == @window.height() and every row in @rows { row.size == @window.width() }
  // Nearer things always hide farther ones.
  claim every line, row in @rows, column, hit in row {
    is_nearest(hit, @shapes, @window.left + column, @window.top + line)
  }

// Where two shapes are exactly as near, scenery hides the landmark. Otherwise the earlier shows.
pub fn paint(take shapes: List<Shape>, window: Window) -> Canvas {
  claim identical(result.shapes, old shapes) and result.window == window

  var rows = List<List<Hit?>>()
  for y in window.top..window.bottom { rows.push(paint_row(shapes, window, y)) }

  Canvas { window, shapes, rows }
}

pub fn Canvas.shows_landmark(self, hit: Hit?) -> Bool {
  hit is some(shown) and @shapes[shown.shape].surface.is_landmark
}

pub fn Canvas.landmark_pixels(self) -> Size {
  claim result == unhidden_pixels(@shapes, @window)

  @rows.sum(row => row.count(hit => @shows_landmark(hit)))
}

// The landmark shows at every pixel where it's unhidden, and at no other. So a pixel never counts
// if some scenery there is in front of every part of the landmark.
pub proof fn shows_just_unhidden_pixels(canvas: Canvas, line: Size, column: Size) {
  require line < canvas.rows.size and column < canvas.rows[line].size
  claim canvas.shows_landmark(canvas.rows[line][column])
    == is_landmark_unhidden(canvas.shapes, canvas.window.left + column, canvas.window.top + line)
}

// Whether `kept` is some of the shapes, including all of those that overlap the window.
pub spec fn keeps_all_in(window: Window, kept: [Shape], shapes: [Shape]) -> Bool {
  (every shape in kept {
    any original in shapes { identical(shape, original) }
  })
    and every original in shapes {
      if original.bounds.overlaps(window) {
        any shape in kept { identical(shape, original) }
      }
    }
}

// A shape that doesn't overlap a window plays no part in it.
pub proof fn other_shapes_change_nothing(window: Window, kept: [Shape], shapes: [Shape]) {
  require keeps_all_in(window, kept, shapes)
  claim unhidden_pixels(kept, window) == unhidden_pixels(shapes, window)

  prove every y in window.top..window.bottom, x in window.left..window.right {
    is_landmark_unhidden(kept, x, y) == is_landmark_unhidden(shapes, x, y)
  }
}

// A window around all of the landmark has all of the view's unhidden pixels.
pub proof fn other_pixels_add_nothing(window: Window, view: Window, shapes: [Shape]) {
  require window.is_within(view)
  require every shape in shapes {
    if shape.surface.is_landmark { shape.bounds.is_within(window) }
  }

  claim unhidden_pixels(shapes, window) == unhidden_pixels(shapes, view)

  prove every y in view.top..view.bottom, x in view.left..view.right {
    if is_landmark_unhidden(shapes, x, y) { window.has(x, y) }
  }

  prove every y in view.top..view.bottom {
    unhidden_in_row(shapes, view, y) == unhidden_in_row(shapes, window, y)
  } by {
    range_list_join(view.left, window.left, view.right)
    range_list_join(window.left, window.right, view.right)
  }

  prove range_list(view.top, window.top).sum(y => unhidden_in_row(shapes, view, y)) == 0
  prove range_list(window.bottom, view.bottom).sum(y => unhidden_in_row(shapes, view, y)) == 0

  sum_same(
    range_list(window.top, window.bottom),
    y => unhidden_in_row(shapes, view, y),
    y => unhidden_in_row(shapes, window, y),
  )
}
