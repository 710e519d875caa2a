// How the road's speeds, the view and the sites' order come out in the first two tables.
import server/scenarios
import ../main { expect_tables }
import ../samples { plan_of, scene_with, site, straight, stretch }
import ../scene { Landmark, RoadPlan, Scene, Stretch, Turnoff, View }

test "a stretch has its own speeds, and the scene its own time to notice" with scenarios {
  described = Scene {
    road: plan_of([
      stretch(200),
      Stretch { ..stretch(100), speed: 36.0 },
      Stretch { ..stretch(200), inbound_speed: 54.0 },
    ]),
    turnoff: Turnoff { at: 300 },
    landmark: Landmark { height: 10, required_pixels: 340, seconds_to_notice: 9 },
    sites: [site("Stand", 300, 20), site("Early", 200, -20)],
    view: View { frames_per_second: 1 },
  }

  tables = """
    Longest unbroken sighting of at least 340 pixels before the turnoff

    Rank  Site   Warning  Outbound  Inbound
       1  Stand   10.0 s    10.0 s    7.0 s
       2  Early    6.0 s     6.0 s    3.0 s  too brief to notice

    Every sighting, in seconds before the turnoff

    Site   Direction  Appears  Vanishes  Lasts
    Stand  outbound      12.0       2.0   10.0  noticed, longest
    Stand  inbound        9.0       2.0    7.0  too brief, longest
    Early  outbound      17.0      11.0    6.0  too brief, longest
    Early  inbound        3.0       0.0    3.0  too brief, longest
    Early  inbound        0.0      -8.0    8.0  too late

    """
  expect_tables(described, tables)
}

test "drivers may keep to the left of a wide road, with a view of their own" with scenarios {
  described = Scene {
    road: RoadPlan { ..straight(400), width: 16, drive_on: :left },
    turnoff: Turnoff { at: 240, side: :left },
    landmark: Landmark { height: 12, required_pixels: 290 },
    sites: [site("Right", 240, 23), site("Left", 240, -23)],
    view: View {
      width: 480,
      height: 320,
      field_of_view: 90,
      eye_height: 2.5,
      frames_per_second: 2,
    },
  }

  tables = """
    Longest unbroken sighting of at least 290 pixels before the turnoff

    Rank  Site   Warning  Outbound  Inbound
       1  Right    3.5 s     3.0 s    3.5 s
       2  Left     3.5 s     3.5 s    3.0 s

    Every sighting, in seconds before the turnoff

    Site   Direction  Appears  Vanishes  Lasts
    Right  outbound       4.0       1.0    3.0  noticed, longest
    Right  inbound        4.0       0.5    3.5  noticed, longest
    Left   outbound       4.0       0.5    3.5  noticed, longest
    Left   inbound        4.0       1.0    3.0  noticed, longest

    """
  expect_tables(described, tables)
}

test "sites that tie keep their order, and one that's only seen too late is last" with scenarios {
  described = scene_with(
    straight(200),
    turnoff: 200,
    sites: [site("Behind", 0, 30), site("Wharf", 200, 13), site("Dock", 200, 12)],
    required_pixels: 1,
    frames_per_second: 1,
  )
  tables = """
    Longest unbroken sighting of at least 1 pixel before the turnoff

    Rank  Site    Warning  Outbound  Inbound
       1  Wharf    10.0 s    10.0 s    0.0 s
       2  Dock     10.0 s    10.0 s    0.0 s
       3  Behind    0.0 s     0.0 s    0.0 s  not seen before the turnoff

    Every sighting, in seconds before the turnoff

    Site    Direction  Appears  Vanishes  Lasts
    Wharf   outbound      10.0       0.0   10.0  noticed, longest, in view from the start
    Wharf   inbound          -         -      -  never seen
    Dock    outbound      10.0       0.0   10.0  noticed, longest, in view from the start
    Dock    inbound          -         -      -  never seen
    Behind  outbound         -         -      -  never seen
    Behind  inbound        0.0      -8.0    8.0  too late

    """
  expect_tables(described, tables)
}
