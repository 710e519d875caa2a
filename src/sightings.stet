// Turns the landmark's pixel count in each frame of a drive into sightings.

// The frames from `start` up to `end`, which isn't included.
pub data Span { start: Size, end: Size } where start <= end

pub fn Span.frames(self) -> Size { @end - @start }

pub fn Span.has(self, frame: Int) -> Bool { @start <= frame < @end }

pub fn is_sighting(pixels: Int, required: Int) -> Bool { pixels >= required }

// Whether the landmark reaches the required size in every one of these frames.
pub spec fn is_unbroken(pixels: [Size], required: Int, start: Int, end: Int) -> Bool {
  0 <= start <= end <= pixels.size and every frame in start..end { pixels[frame] >= required }
}

// Whether these are all the sightings among the frames from `start` up to `end`, in order.
pub spec fn is_full_list(
  spans: [Span],
  pixels: [Size],
  required: Int,
  start: Int,
  end: Int,
) -> Bool {
  // Each one was really seen.
  (every span in spans {
    start <= span.start < span.end <= end and is_unbroken(pixels, required, span.start, span.end)
  })
    // A missed frame lies between any two, so none is listed twice or in pieces.
    and (every later in 0..spans.size, earlier in 0..later {
      spans[earlier].end < spans[later].start
    })
    // No frame that reaches the count is left out.
    and every frame in start..end {
      if 0 <= frame < pixels.size and pixels[frame] >= required {
        any span in spans { span.start <= frame < span.end }
      }
    }
}

// Returns each unbroken sighting among the frames `within`, in order.
pub fn find_all(pixels: [Size], required: Int, within: Span) -> List<Span> {
  require within.end <= pixels.size
  claim is_full_list(result, pixels, required, within.start, within.end)

  var found = List<Span>(), start = within.start
  for frame in within.start..within.end {
    // The current sighting reaches from `start` to here, and all before it have been found.
    invariant within.start <= start and is_unbroken(pixels, required, start, frame)
    invariant is_full_list(found, pixels, required, within.start, start)

    if is_sighting(pixels[frame], required) { continue }
    if start < frame { found.push(Span { start, end: frame }) }
    start = frame + 1
  }

  if start < within.end { found.push(Span { start, end: within.end }) }
  found
}

// Returns the longest unbroken sighting before the frame `turnoff`, which is empty if there's none.
// Of two that are as long, it's the earlier, which leaves more time to brake.
pub fn longest_before(pixels: [Size], required: Int, turnoff: Size) -> Span {
  require turnoff <= pixels.size
  claim is_unbroken(pixels, required, result.start, result.end) and result.end <= turnoff
  claim every start: Size, end: Size {
    if end <= turnoff and is_unbroken(pixels, required, start, end) {
      end - start <= result.frames() and if end - start == result.frames() { result.start <= start }
    }
  }

  // Nobody is promised more frames of warning than showed the landmark in time.
  claim result.frames() <= pixels[..turnoff].count(shown => shown >= required)

  var longest = Span { start: 0, end: 0 }, run_start = 0
  for frame in 0..turnoff {
    // The current sighting reaches from `run_start` to here, and no further back.
    invariant is_unbroken(pixels, required, run_start, frame)
    invariant run_start == 0 or pixels[run_start - 1] < required

    if not is_sighting(pixels[frame], required) {
      run_start = frame + 1
    } else if frame + 1 - run_start > longest.frames() {
      longest = Span { start: run_start, end: frame + 1 }
    }
  }

  longest
}

// Two drives that look the same up to the turnoff give the same warning, whatever comes after.
pub proof fn later_sightings_earn_nothing(a: [Size], b: [Size], required: Int, turnoff: Size) {
  require turnoff <= a.size and turnoff <= b.size
  require every frame in 0..turnoff { a[frame] == b[frame] }
  claim longest_before(a, required, turnoff).frames()
    == longest_before(b, required, turnoff).frames()
}

// The list that the owner reads never disagrees with the ranking. It has the warning as one of its
// sightings, and none that's longer.
pub proof fn the_warning_is_listed(pixels: [Size], required: Int, turnoff: Size, spans: [Span]) {
  require turnoff <= pixels.size and is_full_list(spans, pixels, required, 0, turnoff)

  spec warning = longest_before(pixels, required, turnoff)

  claim warning.frames() == 0 or spans.has(warning)
  claim every span in spans { span.frames() <= warning.frames() }

  // The sighting that has the warning's first frame can't end sooner, or be longer.
  prove every span in spans {
    if warning.frames() > 0 and span.start <= warning.start < span.end { span == warning }
  } by {
    prove span.end == turnoff or pixels[span.end] < required
  }
}
