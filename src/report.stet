// The tables that the owner reads.
import big { Nat }
import unicode
import ./causes { Cause }
import ./comparison { Comparison }
import ./plans { Plan }
import ./results { Cutting, Outcome, Results }
import ./scene { FrameRate, Scene }
import ./sightings { Span }
import ./survey { Trip }
import ./woods

// A number of frames in seconds, with enough places to tell one frame from the next.
pub fn seconds(frames: Int, rate: FrameRate) -> Text {
  (F64(frames) / F64(rate)).to_fixed(if 10 % rate == 0 { 1 } else { 2 })
}

fn is_noticed(frames: Size, described: Scene) -> Bool {
  F64(frames) / F64(described.view.frames_per_second) >= described.landmark.seconds_to_notice
}

fn ranking_table(ranked: [Outcome], described: Scene) -> Text {
  var rows: List<List<Text>> = [["Rank", "Site", "Warning", "Outbound", "Inbound"]]
  for index, outcome in ranked {
    finding = outcome.finding
    score = finding.score()
    var row: List<Text> = ["{index + 1}", finding.site.name]
    for frames in [score.warning(), score.outbound, score.inbound] {
      row.push("{seconds(frames, described.view.frames_per_second)} s")
    }

    if score.warning() == 0 {
      row.push("not seen before the turnoff")
    } else if not is_noticed(score.warning(), described) {
      row.push("too brief to notice")
    }

    rows.push(row)
  }

  unicode.format_table(rows, [:right, :left, :right, :right, :right])
}

fn verdict(span: Span, trip: Trip, described: Scene) -> Text {
  if span.start >= trip.drive.turnoff { return "too late" }
  var words: Text = if is_noticed(span.frames(), described) { "noticed" } else { "too brief" }
  if span == trip.warning { words += ", longest" }

  // The real sighting may begin earlier, on road that the scene leaves out.
  if span.start == 0 { words += ", in view from the start" }
  words
}

fn sightings_table(ranked: [Outcome], described: Scene) -> Text {
  rate = described.view.frames_per_second
  var rows: List<List<Text>> = [["Site", "Direction", "Appears", "Vanishes", "Lasts"]]
  for outcome in ranked {
    finding = outcome.finding
    for trip in [finding.outbound, finding.inbound] {
      names: List<Text> = [finding.site.name, trip.drive.direction.name]
      spans = trip.sightings_in_time() + trip.late_sightings()
      if spans.is_empty() { rows.push(names + ["-", "-", "-", "never seen"]) }
      for span in spans {
        times = [trip.drive.turnoff - span.start, trip.drive.turnoff - span.end, span.frames()]
        rows.push(
          names + times.map(frames => seconds(frames, rate)) + [verdict(span, trip, described)]
        )
      }
    }
  }

  unicode.format_table(rows, [:left, :left, :right, :right, :right])
}

fn steps_table(made: [Plan], rate: FrameRate) -> Text {
  var rows: List<List<Text>> = [["Site", "Cut", "Outbound", "Inbound", "Entries"]]
  for plan in made {
    for step in plan.steps {
      entries = woods.entries_in(step.cut, plan.groves).map(entry => "trees[{entry}]")
      rows.push([
        plan.finding.site.name,
        "{step.trees}",
        "{seconds(step.score.outbound, rate)} s",
        "{seconds(step.score.inbound, rate)} s",
        if entries.is_empty() { "none" } else { entries.join(", ") },
      ])
    }
  }

  unicode.format_table(rows, [:left, :right, :right, :right])
}

fn causes_table(made: [Plan], rate: FrameRate) -> Text {
  var rows: List<List<Text>> = [["Site", "Direction"] + Cause.all.map(cause => "{cause.heading}")]
  for plan in made {
    for (trip, frames) in [
      (plan.finding.outbound, plan.outbound_causes),
      (plan.finding.inbound, plan.inbound_causes),
    ] {
      names: List<Text> = [plan.finding.site.name, trip.drive.direction.name]
      rows.push(names + causes.totals(frames).map(total => seconds(total, rate)))
    }
  }

  unicode.format_table(rows, [:left, :left, :right, :right, :right, :right, :right, :right])
}

fn heights_table(compared: Comparison, rate: FrameRate) -> Text {
  var rows: List<List<Text>> = [["Site"] + compared.heights.map(height => "{height} m")]
  for row in compared.rows {
    name: List<Text> = [row.site.name]
    rows.push(name + row.warnings.map(frames => "{seconds(frames, rate)} s"))
  }

  unicode.format_table(rows, [:left] + List.filled(compared.heights.size, unicode.Align.right))
}

// The words that end the first heading.
fn condition_of(cutting: Cutting) -> Text {
  noun = if cutting.most_trees == Nat.from_u64(1) { "tree" } else { "trees" }
  ", with up to {cutting.most_trees.decimal().with_commas()} {noun} cut"
}

// The two tables that every run has, and the two that --cut adds.
pub fn tables(found: Results, described: Scene) -> Text {
  required = described.landmark.required_pixels.with_noun("pixel", "pixels")
  condition = found.cutting.map(cutting => condition_of(cutting)) else ""
  first_two = "Longest unbroken sighting of at least {required} before the turnoff{condition}\n\n"
    + ranking_table(found.ranked, described)
    + "\nEvery sighting, in seconds before the turnoff\n\n"
    + sightings_table(found.ranked, described)

  cutting = found.cutting else return first_two
  rate = described.view.frames_per_second
  first_two
    + "\nTrees to cut\n\n"
    + steps_table(cutting.plans, rate)
    + "\nWhere the seconds before the turnoff go\n\n"
    + causes_table(cutting.plans, rate)
}

// The other tables, and after them the comparison of heights if there is one.
pub fn with_heights(others: Str, compared: Comparison?, rate: FrameRate) -> Text {
  claim result.starts_with(others) and if compared is none { result == others }

  by_height = compared else return others
  others + "\nWarning by the lobster's height\n\n" + heights_table(by_height, rate)
}
