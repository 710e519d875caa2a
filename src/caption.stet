// A strip under each frame, where it hides nothing, that says what was counted and when.
import ./picture { Picture, Pixel }
import ./report
import ./scene { FrameRate }
import ./sightings
import ./survey { Trip }

// Five rows of three dots, from the top. Only the characters that a caption uses are here.
table glyph(character: u8) -> u16 {
  '0' or 'O' => 0b111_101_101_101_111
  '1'        => 0b010_110_010_010_111
  '2'        => 0b111_001_111_100_111
  '3'        => 0b111_001_111_001_111
  '4'        => 0b101_101_111_001_001
  '5'        => 0b111_100_111_001_111
  '6'        => 0b111_100_111_101_111
  '7'        => 0b111_001_001_010_010
  '8'        => 0b111_101_111_101_111
  '9'        => 0b111_101_111_001_111
  'A'        => 0b010_101_111_101_101
  'B'        => 0b110_101_110_101_110
  'D'        => 0b110_101_101_101_110
  'E'        => 0b111_100_110_100_111
  'F'        => 0b111_100_110_100_100
  'I'        => 0b111_010_010_010_111
  'L'        => 0b100_100_100_100_111
  'N'        => 0b110_101_101_101_101
  'P'        => 0b110_101_110_100_100
  'R'        => 0b110_101_110_101_101
  'S'        => 0b011_100_010_001_110
  'T'        => 0b111_010_010_010_010
  'U'        => 0b101_101_101_101_111
  'X'        => 0b101_101_010_101_101
  '.'        => 0b000_000_000_000_010
  ','        => 0b000_000_000_010_100
  else       => 0
}

// What a frame did for its site, which the timeline shows by color.
table Outcome | color: Pixel {
  unseen      | [70, 78, 90]
  longest     | [255, 72, 48]
  shorter     | [235, 170, 70]
  too_late    | [150, 156, 166]
}

fn outcome_of(frame: Size, trip: Trip) -> Outcome {
  if not sightings.is_sighting(trip.pixels[frame], trip.required) { return :unseen }
  if frame >= trip.drive.turnoff { return :too_late }
  if trip.warning.has(frame) { :longest } else { :shorter }
}

const gap = "   "

fn words_for(frame: Size, trip: Trip, rate: FrameRate) -> Text {
  seen = if outcome_of(frame, trip) is :unseen { "not seen" } else { "seen" }
  pixels = trip.pixels[frame].with_noun("pixel", "pixels")
  seconds = report.seconds((trip.drive.turnoff - frame).abs(), rate)
  when = if frame < trip.drive.turnoff { "to" } else { "past" }
  "{trip.drive.direction.name}{gap}{seconds} s {when} turnoff{gap}{pixels}{gap}{seen}".upper_ascii()
}

// The phrases that fit in `room` characters. A number that's cut short would read as another.
fn whole_phrases(words: Str, room: Int) -> Text {
  var kept = ""
  for phrase in words.split_text(gap) {
    longer = if kept.is_empty() { "{phrase}" } else { "{kept}{gap}{phrase}" }
    if longer.size > room { break }
    kept = longer
  }

  kept
}

fn has_ink(words: Str, x: Size, y: Size) -> Bool {
  character = words.get(x / 4) else return false
  x % 4 < 3 and y < 5 and (glyph(character) >> (14 - 3 * y - x % 4)) & 1 == 1
}

const background: Pixel = [22, 26, 34]
const ink: Pixel = [240, 240, 235]
const turnoff_color: Pixel = [90, 210, 255]

// The strip is laid out in dots, which are several pixels across in a wide picture.
const strip_height = 18
const dots_across = 320

data Strip { words: Text, timeline: List<Outcome>, now: Size, turnoff: Size }

fn Strip.color_at(self, x: Size, y: Size) -> Pixel {
  if x >= 2 and y >= 2 and has_ink(@words, x - 2, y - 2) { return ink }
  if 9 <= y < 17 and x == @now { return ink }
  if 9 <= y < 17 and x == @turnoff { return turnoff_color }
  if 11 <= y < 15 { @timeline[x].color } else { background }
}

// Adds a line of words, and a timeline of the trip with marks at this frame and at the turnoff.
pub fn add_below(view: Picture, frame: Size, trip: Trip, rate: FrameRate) -> Picture {
  // No pixel of the view is covered.
  claim result.width == view.width and result.pixels[..view.pixels.size] == view.pixels
  claim result.height >= view.height

  dot = max(view.width / dots_across, 1)
  columns = view.width.ceil_div(dot)
  frames = trip.pixels.size
  strip = Strip {
    words: whole_phrases(words_for(frame, trip, rate), (columns - 1) / 4),
    timeline: List.filled_by(columns, x => outcome_of(x * frames / columns, trip)),
    now: frame * columns / frames,
    turnoff: min(trip.drive.turnoff * columns / frames, columns - 1),
  }

  added = List.filled_by(view.width * strip_height * dot, index => {
    strip.color_at(index % view.width / dot, index / view.width / dot)
  })

  Picture { ..view, height: view.height + strip_height * dot, pixels: view.pixels + added }
}
