import ./samples { plan_of, scene_of, scene_with, stretch }
import ./scene { Barn, Landmark, Trees, View }

// The road crests at 150 m, and the turnoff is 100 m beyond that.
fn over_the_hill(sites: [Site]) -> List<Finding> {
  plan = plan_of([stretch(150, rise: 12), stretch(150, rise: -12)])
  described = Scene { ..scene_of(plan, 250), sites, view: View { width: 320, height: 180 } }
  run(described, World(described))
}

const behind = Site { name: "Behind the hill", at: 255, offset: 8 }
const on_top = Site { name: "On top", at: 150, offset: 8 }

test "a site on the crest beats one that's hidden behind it" {
  findings = over_the_hill([behind, on_top])
  expect findings.map(finding => finding.site) == [on_top, behind]
  expect findings[0].outbound.warning.start < 20 and findings[1].outbound.warning.start > 60
}

test "a site that's only seen after the turnoff earns nothing for it" {
  inbound = over_the_hill([Site { name: "Far side", at: 20, offset: 8 }])[0].inbound
  expect inbound.warning.frames() == 0 and inbound.sightings_in_time().is_empty()
  expect inbound.late_sightings().sum(span => span.frames()) > 30
}

test "another site in the line of sight changes nothing" {
  in_the_way = Site { name: "In the way", at: 140, offset: 7.5, lift: 1 }
  together = over_the_hill([in_the_way, on_top]).filter(finding => finding.site == on_top)
  expect together == over_the_hill([on_top])
}

test "a barn that blocks the view for a while splits a sighting in two" {
  var described = scene_of(plan_of([stretch(300)]), 300)
  described.sites[0].offset = 40
  expect run(described, World(described))[0].outbound.sightings_in_time().size == 1

  described.barns = [Barn { at: 150, offset: 14, length: 20, width: 6 }]
  trip = run(described, World(described))[0].outbound
  [first, second] = trip.sightings_in_time() else panic("expected two sightings")
  expect first.frames() < second.frames() and trip.warning == second
}

test "a steady climb has no crest to hide a site, wherever its description stops" {
  length = each(600.0, 1200.0)
  var described = scene_of(plan_of([stretch(length, rise: length / 10)]), 590)
  described.landmark = scene.Landmark { height: 6, required_pixels: 160 }
  described.view = View { width: 2560, height: 1440 }  // A few pixels would be a noisy measure.
  described.sites = [Site { name: "Top field", at: 600, offset: 150 }]

  // Level ground gives 13.1 s.
  expect 120 <= run(described, World(described))[0].outbound.warning.frames() <= 132
}

// The frames of outbound warning for a 10 m lobster at the turnoff, on a straight, level road. It
// needs 40 pixels of the default view, and this view is `finer` times as wide and high.
fn frames_of_warning(described: Scene, offset: F64, finer: Int, rate: scene.FrameRate) -> Int {
  tried = Scene {
    ..described,
    landmark: Landmark { height: 10, required_pixels: 40 * finer * finer },
    sites: [Site { name: "Stand", at: described.turnoff.at, offset }],
    view: View { width: 640 * finer, height: 360 * finer, frames_per_second: rate },
  }

  run(tried, World(tried))[0].outbound.warning.frames()
}

test "the pixel grid moves a warning as README.md says, and a finer view moves it less" {
  set_time_limit(120s)
  var described = scene_of(plan_of([stretch(1500)]), 1450)
  described.road.speed = 40
  expect [10.0, 14.0].map(offset => frames_of_warning(described, offset, 1, 10)) == [376, 353]
  expect [8.0, 14.0].map(offset => frames_of_warning(described, offset, 4, 10)) == [382, 369]
}

test "a tree slips between two frames as README.md says, and more frames catch it" {
  set_time_limit(120s)
  (at, finer, rate, frames) = each(
    (390.0, 1, 10, 79),
    (391.0, 1, 10, 116),
    (391.0, 4, 10, 119),
    (390.0, 1, 30, 225),
    (391.0, 1, 30, 226),
  )
  var described = scene_of(plan_of([stretch(600)]), 600)
  described.road.speed = 90
  described.trees = [Trees { at, offset: 6, height: 3 }]
  expect frames_of_warning(described, 80, finer, rate) == frames
}

test "the 38 trees around a bend leave a warning of under 2 seconds" {
  described = scene_with(
    samples.left_bend(speed: 70),
    turnoff: 240,
    sites: [samples.site("Stand", 240, 70)],
    trees: [samples.outer_row],
    required_pixels: 40,
    frames_per_second: 10,
  )
  built = World(described)
  expect built.trees.size == 38
  found = run(described, built)[0]
  expect found.outbound.warning.frames() < 20 and found.inbound.warning.frames() < 20
}

test "the sites on the owner's switchback get about as long as they're in plain view" {
  (at, offset, seconds) = each((643.0, -10.0, 25.0), (643.0, 10.0, 25.0), (20.0, -45.0, 20.0))
  described = scene_with(
    samples.switchback_road(speed: 40),
    turnoff: at,
    sites: [samples.site("Stand", at, offset)],
    height: 8,
    required_pixels: 40,
    frames_per_second: 10,
  )
  found = run(described, World(described))[0]
  frames = max(found.outbound.warning.frames(), found.inbound.warning.frames())
  expect (F64(frames) / 10).is_near(seconds, 1)
}
