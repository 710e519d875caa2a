import ./samples { trip_of }

const counts: List<Size> = [30, 1, 456, 7890, 0, 0, 20, 0]
const outbound = trip_of(counts, required: 20, turnoff: 6)
const inbound = trip_of(counts, required: 20, turnoff: 6, direction: :inbound)

test "the words give the time and the count" {
  expect words_for(1, inbound, 2) == "INBOUND   2.5 S TO TURNOFF   1 PIXEL   NOT SEEN"
  expect words_for(6, outbound, 2) == "OUTBOUND   0.0 S PAST TURNOFF   20 PIXELS   SEEN"
}

test "every character of a caption has a glyph" {
  words = words_for(each(0..8), each(outbound, inbound), 2)
  expect words.bytes.all(character => character == ' ' or glyph(character) != 0)
}

test "the timeline colors each frame by what it earned, and marks the present and the turnoff" {
  view = Picture { width: 16, height: 1, pixels: List.filled(16, background) }
  captioned = add_below(view, 4, outbound, 2)
  timeline = captioned.pixels[13 * 16..14 * 16]
  outcomes: List<Outcome> = [
    :shorter,
    :unseen,
    :longest,
    :longest,
    :unseen,
    :unseen,
    :too_late,
    :unseen,
  ]
  for frame, outcome in outcomes { expect timeline[2 * frame + 1] == outcome.color }
  expect timeline[8] == ink and timeline[12] == turnoff_color and captioned.height == 19
}

// The caption of the frame with 456 pixels, as far as the last character that has any ink.
fn words_shown(width: Size) -> Text {
  view = Picture { width, height: 0, pixels: [] }
  var characters = 0
  for index, pixel in add_below(view, 2, outbound, 2).pixels[..8 * width] {
    if pixel == ink { characters = max(characters, (index % width - 2) / 4 + 1) }
  }

  words_for(2, outbound, 2)[..characters]
}

test "a narrow frame doesn't show 456 pixels as 45" {
  expect words_shown(129) == "OUTBOUND   2.0 S TO TURNOFF"
}

test "at any width, a caption has as many whole phrases as fit, and no part of another" {
  width = each(16..260)
  wholes: List<Text> = [
    "",
    "OUTBOUND",
    "OUTBOUND   2.0 S TO TURNOFF",
    "OUTBOUND   2.0 S TO TURNOFF   456 PIXELS",
    "OUTBOUND   2.0 S TO TURNOFF   456 PIXELS   SEEN",
  ]

  // There's a margin of two dots, and the last character needs no gap after it.
  expect words_shown(width) == wholes.last_where(words => 2 + 4 * words.size - 1 <= width)
}
