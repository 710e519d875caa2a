// Sorts the lobster's pixels in one frame by the groves that hide them. That gives the frame's
// count for every choice of groves to cut, with no need to render it again.
import ./canvas { Canvas, Hit, Shape }
import ./choices { Choice, max_groves }

// Some of the lobster's pixels, which show only if all of the `blockers` are cut.
pub data Patch { blockers: Choice, pixels: Size }

pub fn pixels_left(patches: [Patch], cut: Choice) -> Size {
  patches.sum(patch => if cut.includes(patch.blockers) { patch.pixels } else { 0 })
}

// `rows` has one row of the view for each grove. A grove that's exactly as near hides the lobster.
fn blockers_at(rows: [List<Hit?>], column: Size, depth: F64) -> Choice {
  var blockers = Choice {}
  for grove, row in rows {
    if row[column] is some(tree) and tree.depth <= depth { blockers = blockers.plus(grove) }
  }

  blockers
}

fn add_pixel(edit patches: List<Patch>, blockers: Choice) {
  match patches.find_where(patch => patch.blockers == blockers) {
    some(index) => patches[index].pixels += 1
    none => patches.push(Patch { blockers, pixels: 1 })
  }
}

// `cleared` shows the lobster with every grove cut, and `groves` has the shapes of each.
pub fn find(cleared: Canvas, groves: [List<Shape>]) -> List<Patch> {
  require groves.size <= max_groves

  var patches = List<Patch>()
  for line, row in cleared.rows {
    rows = groves.map(shapes => canvas.paint_row(shapes, cleared.window, cleared.window.top + line))
    for column, hit in row {
      if hit is some(shown) and cleared.shows_landmark(hit) {
        add_pixel(edit patches, blockers_at(rows, column, shown.depth))
      }
    }
  }

  patches
}
