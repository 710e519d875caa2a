import ./samples { plan_of, scene_of, stretch, trip_of }
import ./scene { Site, View }
import ./survey { Finding }

fn counts_of(marks: Str) -> List<Size> {
  marks.bytes.map(mark => if mark == '#' { 20 } else { 19 })
}

// Each character is a frame, and # is a sighting.
fn finding_of(name: Str, outbound: Str, inbound: Str) -> Finding {
  Finding {
    site: Site { name, at: 0, offset: 9 },
    outbound: trip_of(counts_of(outbound), required: 20, turnoff: 10),
    inbound: trip_of(counts_of(inbound), required: 20, turnoff: 10, direction: :inbound),
  }
}

test "the tables show each site's warning, and what became of each sighting" {
  described = Scene { ..scene_of(plan_of([stretch(100)]), 50), view: View { frames_per_second: 2 } }
  findings: List<Finding> = [
    finding_of("Knoll", ".####...####", "#####.###..."),
    finding_of("Ditch", "......###...", "............"),
    finding_of("Woods", "...........#", "............"),
  ]

  ranked = findings.map(finding => Outcome { finding, cut: none })
  expect tables(Results { ranked, cutting: none }, described) == """
    Longest unbroken sighting of at least 20 pixels before the turnoff

    Rank  Site   Warning  Outbound  Inbound
       1  Knoll    2.5 s     2.0 s    2.5 s
       2  Ditch    1.5 s     1.5 s    0.0 s  too brief to notice
       3  Woods    0.0 s     0.0 s    0.0 s  not seen before the turnoff

    Every sighting, in seconds before the turnoff

    Site   Direction  Appears  Vanishes  Lasts
    Knoll  outbound       4.5       2.5    2.0  noticed, longest
    Knoll  outbound       1.0       0.0    1.0  too brief
    Knoll  outbound       0.0      -1.0    1.0  too late
    Knoll  inbound        5.0       2.5    2.5  noticed, longest, in view from the start
    Knoll  inbound        2.0       0.5    1.5  too brief
    Ditch  outbound       2.0       0.5    1.5  too brief, longest
    Ditch  inbound          -         -      -  never seen
    Woods  outbound      -0.5      -1.0    0.5  too late
    Woods  inbound          -         -      -  never seen

    """
}

expect seconds(37, 10) == "3.7"
expect seconds(37, 30) == "1.23"

test "a sighting is noticed from just the time that the scene gives" {
  var described = scene_of(plan_of([stretch(100)]), 50)
  described.landmark.seconds_to_notice = 0.3
  expect is_noticed(3, described) and not is_noticed(2, described)
  described.view.frames_per_second = 30
  expect is_noticed(9, described) and not is_noticed(8, described)
}
