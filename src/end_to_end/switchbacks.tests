// Sites beside a road that doubles back, or crosses itself.
import server/scenarios
import ../main { expect_tables }
import ../samples { plan_of, scene_with, site, stretch, switchback_road }
import ../scene { Barn, RoadPlan, Scene, Site }

// An 8 m lobster, and a frame each second. At 36 km/h, that's one for every 10 m.
fn climbing_scene(
  road: RoadPlan,
  turnoff: F64,
  required_pixels: Int,
  sites: [Site],
  barns: [Barn] = [],
) -> Scene {
  scene_with(
    road,
    turnoff,
    sites,
    barns: barns,
    height: 8,
    required_pixels: required_pixels,
    frames_per_second: 1,
  )
}

test "sites on both sides of a switchback's upper leg are seen from it" with scenarios {
  described = climbing_scene(
    switchback_road(speed: 36),
    turnoff: 643,
    required_pixels: 800,
    sites: [site("Uphill", 643, -10), site("Downhill", 643, 6)],
  )
  tables = """
    Longest unbroken sighting of at least 800 pixels before the turnoff

    Rank  Site      Warning  Outbound  Inbound
       1  Downhill    7.0 s     7.0 s    1.0 s
       2  Uphill      6.0 s     6.0 s    1.0 s

    Every sighting, in seconds before the turnoff

    Site      Direction  Appears  Vanishes  Lasts
    Downhill  outbound       7.0       0.0    7.0  noticed, longest
    Downhill  inbound        2.0       1.0    1.0  too brief, longest, in view from the start
    Uphill    outbound       7.0       1.0    6.0  noticed, longest
    Uphill    inbound        2.0       1.0    1.0  too brief, longest, in view from the start

    """
  expect_tables(described, tables)
}

test "sites and a barn stand beside the upper leg of a switchback that goes down" with scenarios {
  leg = stretch(300, rise: -24)
  described = climbing_scene(
    plan_of([leg, stretch(63, turn: -180, rise: -5), leg], speed: 36),
    turnoff: 100,
    required_pixels: 800,
    sites: [site("Open", 100, -6), site("Barn", 100, 14)],
    barns: [Barn { at: 115, offset: 13, length: 10, width: 14, height: 12 }],
  )
  tables = """
    Longest unbroken sighting of at least 800 pixels before the turnoff

    Rank  Site  Warning  Outbound  Inbound
       1  Open    7.0 s     6.0 s    7.0 s
       2  Barn    6.0 s     6.0 s    0.0 s

    Every sighting, in seconds before the turnoff

    Site  Direction  Appears  Vanishes  Lasts
    Open  outbound       7.0       1.0    6.0  noticed, longest
    Open  inbound        7.0       0.0    7.0  noticed, longest
    Barn  outbound       7.0       1.0    6.0  noticed, longest
    Barn  inbound          -         -      -  never seen

    """
  expect_tables(described, tables)
}

test "no ridge hides a site beyond a switchback's lower leg" with scenarios {
  described = climbing_scene(switchback_road(speed: 36), turnoff: 20, required_pixels: 225, sites: [
    site("Field", 20, -45),
  ])
  tables = """
    Longest unbroken sighting of at least 225 pixels before the turnoff

    Rank  Site   Warning  Outbound  Inbound
       1  Field    7.0 s     0.0 s    7.0 s

    Every sighting, in seconds before the turnoff

    Site   Direction  Appears  Vanishes  Lasts
    Field  outbound         -         -      -  never seen
    Field  inbound       14.0       7.0    7.0  noticed, longest

    """
  expect_tables(described, tables)
}

test "a site is seen from under a bridge" with scenarios {
  described = climbing_scene(
    plan_of([stretch(300), stretch(235.6, turn: 270, rise: 12), stretch(100)], speed: 36),
    turnoff: 280,
    required_pixels: 350,
    sites: [site("Stand", 280, 5)],
  )
  tables = """
    Longest unbroken sighting of at least 350 pixels before the turnoff

    Rank  Site   Warning  Outbound  Inbound
       1  Stand   11.0 s    11.0 s    5.0 s

    Every sighting, in seconds before the turnoff

    Site   Direction  Appears  Vanishes  Lasts
    Stand  outbound      11.0       0.0   11.0  noticed, longest
    Stand  inbound        5.0       0.0    5.0  noticed, longest

    """
  expect_tables(described, tables)
}
