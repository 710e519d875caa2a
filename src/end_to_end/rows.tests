// Rows of trees around a bend, which --cut counts along their own lines.
import server/scenarios
import ../main { expect_tables }
import ../samples { left_bend, outer_row, plan_of, scene_with, site, stretch }
import ../scene { Trees }

test "a row on the outside of a bend has no gaps, and is too many trees to cut" with scenarios {
  described = scene_with(
    left_bend(),
    turnoff: 240,
    sites: [site("Stand", 240, 70)],
    trees: [outer_row],
    required_pixels: 60,
  )
  tables = """
    Longest unbroken sighting of at least 60 pixels before the turnoff, with up to 37 trees cut

    Rank  Site   Warning  Outbound  Inbound
       1  Stand    1.5 s     1.5 s    1.0 s  too brief to notice

    Every sighting, in seconds before the turnoff

    Site   Direction  Appears  Vanishes  Lasts
    Stand  outbound       3.5       2.0    1.5  too brief, longest
    Stand  inbound        3.5       3.0    0.5  too brief
    Stand  inbound        2.5       1.5    1.0  too brief, longest

    Trees to cut

    Site   Cut  Outbound  Inbound  Entries
    Stand    0     1.5 s    1.0 s  none

    Where the seconds before the turnoff go

    Site   Direction  Seen  Off view  Too small  Land  Barns  Trees
    Stand  outbound    1.5       1.5        0.0   0.0    0.0    9.0
    Stand  inbound     1.5       1.5        0.0   0.0    0.0    9.0

    """
  expect_tables(described, tables, options: "--cut 37")
}

test "a row on the inside of a bend has fewer trees to cut" with scenarios {
  described = scene_with(
    left_bend(),
    turnoff: 240,
    sites: [site("Stand", 240, -38)],
    trees: [Trees { at: 170, until: 310.0, offset: -30 }],
    required_pixels: 120,
  )
  tables = """
    Longest unbroken sighting of at least 120 pixels before the turnoff, with up to 12 trees cut

    Rank  Site   Warning  Outbound  Inbound
       1  Stand    7.5 s     7.0 s    7.5 s

    Every sighting, in seconds before the turnoff

    Site   Direction  Appears  Vanishes  Lasts
    Stand  outbound      12.0       5.0    7.0  noticed, longest, in view from the start
    Stand  inbound       12.0       4.5    7.5  noticed, longest, in view from the start

    Trees to cut

    Site   Cut  Outbound  Inbound  Entries
    Stand    0     2.0 s    4.5 s  none
    Stand   12     7.0 s    7.5 s  trees[0]

    Where the seconds before the turnoff go

    Site   Direction  Seen  Off view  Too small  Land  Barns  Trees
    Stand  outbound    7.0       5.0        0.0   0.0    0.0    0.0
    Stand  inbound     7.5       4.5        0.0   0.0    0.0    0.0

    """
  expect_tables(described, tables, options: "--cut 12")
}

test "a row keeps its spacing where its line runs backward, beyond a bend's center" with scenarios {
  described = scene_with(
    plan_of([stretch(200), stretch(32, turn: 90), stretch(200)]),
    turnoff: 200,
    sites: [site("Stand", 200, 45)],
    trees: [Trees { at: 150, until: 290.0, offset: 32, spacing: 6, kind: :maple }],
    required_pixels: 150,
    frames_per_second: 1,
  )
  tables = """
    Longest unbroken sighting of at least 150 pixels before the turnoff, with up to 1,000 trees cut

    Rank  Site   Warning  Outbound  Inbound
       1  Stand    7.0 s     7.0 s    7.0 s

    Every sighting, in seconds before the turnoff

    Site   Direction  Appears  Vanishes  Lasts
    Stand  outbound      10.0       3.0    7.0  noticed, longest, in view from the start
    Stand  inbound       11.0       4.0    7.0  noticed, longest, in view from the start

    Trees to cut

    Site   Cut  Outbound  Inbound  Entries
    Stand    0     2.0 s    7.0 s  none
    Stand   22     7.0 s    7.0 s  trees[0]

    Where the seconds before the turnoff go

    Site   Direction  Seen  Off view  Too small  Land  Barns  Trees
    Stand  outbound    7.0       3.0        0.0   0.0    0.0    0.0
    Stand  inbound     7.0       4.0        0.0   0.0    0.0    0.0

    """
  expect_tables(described, tables, options: "--cut 1000")
}
