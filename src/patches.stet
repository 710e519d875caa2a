// Sorts the lobster's pixels in one frame by the groves that hide them. That gives the frame's
// count for every choice of groves to cut, with no need to render it again.
import ./canvas { Canvas, Hit, Shape }
import ./choices { Choice, max_groves }

// Some of the lobster's pixels, which show only if all of the `blockers` are cut.
pub data Patch { blockers: Choice, pixels: Size }

pub spec fn total_left(patches: [Patch], cut: Choice) -> Int {
  patches.sum(patch => if cut.includes(patch.blockers) { patch.pixels } else { 0 })
}

pub fn pixels_left(patches: [Patch], cut: Choice) -> Size {
  claim result == total_left(patches, cut)

  patches.sum(patch => if cut.includes(patch.blockers) { patch.pixels } else { 0 })
}

// Whether one of the shapes covers the pixel, and is at least as near as `depth`.
spec fn hides(shapes: [Shape], x: Int, y: Int, depth: F64) -> Bool {
  any shape in shapes { shape.depth_at(x, y) is some(near) and near <= depth }
}

// Whether the canvas shows the lobster here, and no grove that's left would hide it.
spec fn shows_after(
  cut: Choice,
  cleared: Canvas,
  groves: [List<Shape>],
  line: Int,
  column: Int,
) -> Bool {
  row = cleared.rows.get(line) else return false
  some(some(shown)) = row.get(column) else return false
  shown.shape < cleared.shapes.size
    and cleared.shapes[shown.shape].surface.is_landmark
    and every grove, shapes in groves {
      if grove < max_groves
          and hides(shapes, cleared.window.left + column, cleared.window.top + line, shown.depth) {
        cut.has(grove)
      }
    }
}

spec fn shown_in_row(
  cut: Choice,
  cleared: Canvas,
  groves: [List<Shape>],
  line: Int,
  columns: Int,
) -> Int {
  range_list(0, columns).count(column => shows_after(cut, cleared, groves, line, column))
}

pub spec fn shown_in_rows(cut: Choice, cleared: Canvas, groves: [List<Shape>], lines: Int) -> Int {
  range_list(0, lines).sum(line => shown_in_row(cut, cleared, groves, line, cleared.window.width()))
}

// `rows` has one row of the view for each grove. A grove that's exactly as near hides the lobster.
fn blockers_at(rows: [List<Hit?>], column: Size, depth: F64) -> Choice {
  require rows.size <= max_groves
  claim result.is_among(rows.size)
  claim every grove, row in rows {
    column < row.size and result.has(grove) == (row[column] is some(tree) and tree.depth <= depth)
  }

  var blockers = Choice {}
  for grove, row in rows {
    invariant blockers.is_among(grove)

    if row[column] is some(tree) and tree.depth <= depth { blockers = blockers.plus(grove) }
  }

  blockers
}

fn add_pixel(edit patches: List<Patch>, blockers: Choice) {
  claim every cut: Choice {
    total_left(patches, cut) == total_left(old patches, cut) + Int(cut.includes(blockers))
  }

  match patches.find_where(patch => patch.blockers == blockers) {
    some(index) => patches[index].pixels += 1
    none => patches.push(Patch { blockers, pixels: 1 })
  }
}

fn add_row(edit patches: List<Patch>, cleared: Canvas, groves: [List<Shape>], line: Size) {
  require groves.size <= max_groves and line < cleared.rows.size
  claim every cut: Choice {
    total_left(patches, cut)
      == total_left(old patches, cut)
        + shown_in_row(cut, cleared, groves, line, cleared.window.width())
  }

  y = cleared.window.top + line
  rows = groves.map(shapes => canvas.paint_row(shapes, cleared.window, y))
  for column, hit in cleared.rows[line] {
    invariant every cut: Choice {
      total_left(patches, cut)
        == total_left(old patches, cut) + shown_in_row(cut, cleared, groves, line, column)
    }

    if hit is some(shown) and cleared.shows_landmark(hit) {
      blockers = blockers_at(rows, column, shown.depth)
      prove every grove, shapes in groves {
        blockers.has(grove) == hides(shapes, cleared.window.left + column, y, shown.depth)
      }

      prove every cut: Choice {
        cut.includes(blockers) == shows_after(cut, cleared, groves, line, column)
      }

      add_pixel(edit patches, blockers)
    }
  }
}

// `cleared` shows the lobster with every grove cut, and `groves` has the shapes of each.
pub fn find(cleared: Canvas, groves: [List<Shape>]) -> List<Patch> {
  require groves.size <= max_groves
  claim every cut: Choice {
    total_left(result, cut) == shown_in_rows(cut, cleared, groves, cleared.rows.size)
  }

  var patches = List<Patch>()
  for line in 0..cleared.rows.size { add_row(edit patches, cleared, groves, line) }

  patches
}

// Whether, within the canvas's window, `standing` has just its shapes and those of the groves that
// aren't cut.
pub spec fn is_left(
  standing: [Shape],
  cut: Choice,
  cleared: Canvas,
  groves: [List<Shape>],
) -> Bool {
  groves.size <= max_groves
    and (every shape in cleared.shapes {
      any left in standing { identical(left, shape) }
    })
    and (every grove, shapes in groves, shape in shapes {
      not shape.surface.is_landmark
        and if not cut.has(grove) {
          any left in standing { identical(left, shape) }
        }
    })
    and every left in standing {
      if left.bounds.overlaps(cleared.window) {
        (any shape in cleared.shapes { identical(left, shape) }) or any grove, shapes in groves {
          not cut.has(grove) and any shape in shapes { identical(left, shape) }
        }
      }
    }
}

// The patches that are left add up to the count that a new rendering would give.
pub proof fn count_is_as_rendered(
  standing: [Shape],
  cut: Choice,
  cleared: Canvas,
  groves: [List<Shape>],
) {
  require is_left(standing, cut, cleared, groves)
  claim shown_in_rows(cut, cleared, groves, cleared.rows.size)
    == canvas.unhidden_pixels(standing, cleared.window)

  spec window = cleared.window
  prove every line in 0..window.height(), column in 0..window.width() {
    shows_after(cut, cleared, groves, line, column)
      == canvas.is_landmark_unhidden(standing, window.left + column, window.top + line)
  }

  prove every line in 0..window.height() {
    shown_in_row(cut, cleared, groves, line, window.width())
      == canvas.unhidden_in_row(standing, window, window.top + line)
  }
}
