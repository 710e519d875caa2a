// What trees, barns and hills hide.
import server/scenarios
import ../main { expect_tables }
import ../samples { hairpin, maple, plan_of, scene_with, site, straight, stretch }
import ../scene { Barn, Hill, Trees }

test "boughs that only hang over the road or its edge are allowed" with scenarios {
  described = scene_with(
    hairpin(),
    turnoff: 363,
    sites: [site("Stand", 363, -14), site("Field", 100, 30)],
    trees: [maple(60, 4.5), Trees { at: 420, offset: -5.5 }],
  )
  tables = """
    Longest unbroken sighting of at least 100 pixels before the turnoff

    Rank  Site   Warning  Outbound  Inbound
       1  Field    5.0 s     5.0 s    4.5 s
       2  Stand    4.5 s     4.5 s    2.5 s

    Every sighting, in seconds before the turnoff

    Site   Direction  Appears  Vanishes  Lasts
    Field  outbound      18.5      15.5    3.0  noticed, in view from the start
    Field  outbound       5.5       0.5    5.0  noticed, longest
    Field  inbound        5.0       0.5    4.5  noticed, longest, in view from the start
    Field  inbound       -8.5     -11.0    2.5  too late
    Stand  outbound      18.5      17.5    1.0  too brief, in view from the start
    Stand  outbound       5.5       1.0    4.5  noticed, longest
    Stand  inbound        5.0       4.5    0.5  too brief, in view from the start
    Stand  inbound        3.0       0.5    2.5  noticed, longest
    Stand  inbound       -8.5      -9.0    0.5  too late

    """
  expect_tables(described, tables)
}

test "a second barn hides the lobster" with scenarios {
  described = scene_with(
    straight(300, speed: 70),
    turnoff: 290,
    sites: [site("Stand", 290, 30)],
    barns: [Barn { at: 20, offset: -60 }, Barn { at: 260, offset: 27, width: 20, height: 14 }],
  )
  tables = """
    Longest unbroken sighting of at least 100 pixels before the turnoff

    Rank  Site   Warning  Outbound  Inbound
       1  Stand    0.5 s     0.5 s    0.0 s  too brief to notice

    Every sighting, in seconds before the turnoff

    Site   Direction  Appears  Vanishes  Lasts
    Stand  outbound       2.5       2.0    0.5  too brief, longest
    Stand  inbound          -         -      -  never seen

    """
  expect_tables(described, tables)
}

test "a barn and a tree on hilltops hide lobsters on posts" with scenarios {
  described = scene_with(
    straight(300, speed: 70),
    turnoff: 290,
    sites: [site("Right", 290, 40, lift: 16), site("Left", 290, -40, lift: 16)],
    hills: [
      Hill { at: 250, offset: 36, height: 12, radius: 25 },
      Hill { at: 250, offset: -36, height: 12, radius: 25 },
    ],
    trees: [maple(250, -33, height: 14)],
    barns: [Barn { at: 250, offset: 34, width: 16, height: 12 }],
  )
  tables = """
    Longest unbroken sighting of at least 100 pixels before the turnoff

    Rank  Site   Warning  Outbound  Inbound
       1  Left     5.0 s     5.0 s    0.0 s
       2  Right    1.5 s     1.5 s    0.0 s  too brief to notice

    Every sighting, in seconds before the turnoff

    Site   Direction  Appears  Vanishes  Lasts
    Left   outbound       8.5       3.5    5.0  noticed, longest
    Left   inbound          -         -      -  never seen
    Right  outbound       4.5       3.0    1.5  too brief, longest
    Right  inbound          -         -      -  never seen

    """
  expect_tables(described, tables)
}

test "a long barn after a bend lies along the road there" with scenarios {
  described = scene_with(
    plan_of([stretch(40, turn: 90), stretch(300)], speed: 70),
    turnoff: 330,
    sites: [site("Stand", 330, 30)],
    barns: [Barn { at: 280, offset: 14, length: 60, width: 6, height: 14 }],
  )
  tables = """
    Longest unbroken sighting of at least 100 pixels before the turnoff

    Rank  Site   Warning  Outbound  Inbound
       1  Stand    5.5 s     5.5 s    0.0 s

    Every sighting, in seconds before the turnoff

    Site   Direction  Appears  Vanishes  Lasts
    Stand  outbound      14.0       8.5    5.5  noticed, longest
    Stand  inbound          -         -      -  never seen

    """
  expect_tables(described, tables)
}
