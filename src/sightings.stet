// Turns the landmark's pixel count in each frame of a drive into sightings.

// The frames from `start` up to `end`, which isn't included.
pub data Span { start: Size, end: Size } where start <= end

pub fn Span.frames(self) -> Size { @end - @start }

pub fn Span.has(self, frame: Int) -> Bool { @start <= frame < @end }

pub fn is_sighting(pixels: Int, required: Int) -> Bool { pixels >= required }

// Whether the landmark reaches the required size in every one of these frames.
pub spec fn is_unbroken(pixels: [Size], required: Int, start: Int, end: Int) -> Bool {
  0 <= start <= end <= pixels.size and every frame in start..end { pixels[frame] >= required }
}

// Returns each unbroken sighting among the frames `within`, in order.
pub fn find_all(pixels: [Size], required: Int, within: Span) -> List<Span> {
  require within.end <= pixels.size

  var found = List<Span>(), start = within.start
  for frame in within.start..within.end {
    if is_sighting(pixels[frame], required) { continue }
    if start < frame { found.push(Span { start, end: frame }) }
    start = frame + 1
  }

  if start < within.end { found.push(Span { start, end: within.end }) }
  found
}

// Returns the longest unbroken sighting before the frame `turnoff`, which is empty if there's none.
// Of two that are as long, it's the earlier, which leaves more time to brake.
pub fn longest_before(pixels: [Size], required: Int, turnoff: Size) -> Span {
  require turnoff <= pixels.size
  claim is_unbroken(pixels, required, result.start, result.end) and result.end <= turnoff
  claim every start: Size, end: Size {
    if end <= turnoff and is_unbroken(pixels, required, start, end) {
      end - start <= result.frames()
    }
  }

  // Nobody is promised more frames of warning than showed the landmark in time.
  claim result.frames() <= pixels[..turnoff].count(shown => shown >= required)

  var longest = Span { start: 0, end: 0 }, run_start = 0
  for frame in 0..turnoff {
    // The current sighting reaches from `run_start` to here, and no further back.
    invariant is_unbroken(pixels, required, run_start, frame)
    invariant run_start == 0 or pixels[run_start - 1] < required

    if not is_sighting(pixels[frame], required) {
      run_start = frame + 1
    } else if frame + 1 - run_start > longest.frames() {
      longest = Span { start: run_start, end: frame + 1 }
    }
  }

  longest
}

// Two drives that look the same up to the turnoff give the same warning, whatever comes after.
pub proof fn later_sightings_earn_nothing(a: [Size], b: [Size], required: Int, turnoff: Size) {
  require turnoff <= a.size and turnoff <= b.size
  require every frame in 0..turnoff { a[frame] == b[frame] }
  claim longest_before(a, required, turnoff).frames()
    == longest_before(b, required, turnoff).frames()
}
