// The plans and the tables of a run with --cut.
import server/scenarios { run_command }
import ../main { expect_tables, results_in, with_tool, write_scene }
import ../samples { maple, scene_with, site, stand_and_field, straight }
import ../scene { Barn, Hill, Scene, Trees }

// One site, near the end of a straight road.
fn stand_behind(trees: [Trees]) -> Scene {
  scene_with(straight(300), turnoff: 290, sites: [site("Stand", 290, 24)], trees: trees)
}

test "cutting one tree changes which site wins" with scenarios {
  tables = """
    Longest unbroken sighting of at least 100 pixels before the turnoff, with up to 1 tree cut

    Rank  Site   Warning  Outbound  Inbound
       1  Stand   12.5 s    12.5 s    3.5 s
       2  Field   11.0 s    11.0 s    2.5 s

    Every sighting, in seconds before the turnoff

    Site   Direction  Appears  Vanishes  Lasts
    Stand  outbound      13.5       1.0   12.5  noticed, longest
    Stand  inbound        5.0       1.5    3.5  noticed, longest, in view from the start
    Field  outbound      13.5       2.5   11.0  noticed, longest
    Field  inbound        5.0       2.5    2.5  noticed, longest, in view from the start

    Trees to cut

    Site   Cut  Outbound  Inbound  Entries
    Stand    0     7.0 s    3.5 s  none
    Stand    1    12.5 s    3.5 s  trees[0]
    Field    0    11.0 s    2.5 s  none

    Where the seconds before the turnoff go

    Site   Direction  Seen  Off view  Too small  Land  Barns  Trees
    Stand  outbound   12.5       1.0        1.5   0.0    0.0    0.0
    Stand  inbound     3.5       1.5        0.0   0.0    0.0    0.0
    Field  outbound   11.0       2.5        1.5   0.0    0.0    0.0
    Field  inbound     2.5       2.5        0.0   0.0    0.0    0.0

    """
  expect_tables(stand_and_field(), tables, options: "--cut 1")
}

test "two trees that only help together are both cut" with scenarios {
  described = stand_behind([maple(150, 7), maple(230, 13.5), maple(245, 16.5)])
  tables = """
    Longest unbroken sighting of at least 100 pixels before the turnoff, with up to 2 trees cut

    Rank  Site   Warning  Outbound  Inbound
       1  Stand   12.0 s    12.0 s    0.0 s

    Every sighting, in seconds before the turnoff

    Site   Direction  Appears  Vanishes  Lasts
    Stand  outbound      13.5       1.5   12.0  noticed, longest
    Stand  inbound          -         -      -  never seen

    Trees to cut

    Site   Cut  Outbound  Inbound  Entries
    Stand    0     4.5 s    0.0 s  none
    Stand    2    12.0 s    0.0 s  trees[1], trees[2]

    Where the seconds before the turnoff go

    Site   Direction  Seen  Off view  Too small  Land  Barns  Trees
    Stand  outbound   12.0       1.5        1.0   0.0    0.0    0.0
    Stand  inbound     0.0       0.5        0.0   0.0    0.0    0.0

    """
  expect_tables(described, tables, options: "--cut 2")
}

const row_of_three = Trees { at: 200, offset: 9, kind: :maple, until: 216.0 }
const kept_maple = Trees { at: 260, offset: 17, kind: :maple, keep: true }

test "a row that's over the limit isn't cut in part" with scenarios {
  tables = """
    Longest unbroken sighting of at least 100 pixels before the turnoff, with up to 2 trees cut

    Rank  Site   Warning  Outbound  Inbound
       1  Stand    5.0 s     5.0 s    0.0 s

    Every sighting, in seconds before the turnoff

    Site   Direction  Appears  Vanishes  Lasts
    Stand  outbound      11.5       6.5    5.0  noticed, longest
    Stand  outbound       5.0       1.5    3.5  noticed
    Stand  inbound          -         -      -  never seen

    Trees to cut

    Site   Cut  Outbound  Inbound  Entries
    Stand    0     5.0 s    0.0 s  none

    Where the seconds before the turnoff go

    Site   Direction  Seen  Off view  Too small  Land  Barns  Trees
    Stand  outbound    8.5       1.5        1.0   0.0    0.0    3.5
    Stand  inbound     0.0       0.5        0.0   0.0    0.0    0.0

    """
  expect_tables(stand_behind([row_of_three, kept_maple]), tables, options: "--cut 2")
}

test "a row counts as all of its trees, and a kept tree stays" with scenarios {
  tables = """
    Longest unbroken sighting of at least 100 pixels before the turnoff, with up to 99 trees cut

    Rank  Site   Warning  Outbound  Inbound
       1  Stand   10.0 s    10.0 s    0.0 s

    Every sighting, in seconds before the turnoff

    Site   Direction  Appears  Vanishes  Lasts
    Stand  outbound      11.5       1.5   10.0  noticed, longest
    Stand  inbound          -         -      -  never seen

    Trees to cut

    Site   Cut  Outbound  Inbound  Entries
    Stand    0     5.0 s    0.0 s  none
    Stand    3    10.0 s    0.0 s  trees[0]

    Where the seconds before the turnoff go

    Site   Direction  Seen  Off view  Too small  Land  Barns  Trees
    Stand  outbound   10.0       1.5        1.0   0.0    0.0    2.0
    Stand  inbound     0.0       0.5        0.0   0.0    0.0    0.0

    """
  expect_tables(stand_behind([row_of_three, kept_maple]), tables, options: "--cut 99")
}

test "of two trees that help as much, the earlier entry is cut" with scenarios {
  described = stand_behind([
    Trees { at: 220, offset: 9, height: 16 },
    Trees { at: 110, offset: 7, height: 16 },
  ])
  tables = """
    Longest unbroken sighting of at least 100 pixels before the turnoff, with up to 1 tree cut

    Rank  Site   Warning  Outbound  Inbound
       1  Stand    8.0 s     8.0 s    0.0 s

    Every sighting, in seconds before the turnoff

    Site   Direction  Appears  Vanishes  Lasts
    Stand  outbound       9.5       1.5    8.0  noticed, longest
    Stand  inbound          -         -      -  never seen

    Trees to cut

    Site   Cut  Outbound  Inbound  Entries
    Stand    0     4.0 s    0.0 s  none
    Stand    1     8.0 s    0.0 s  trees[0]

    Where the seconds before the turnoff go

    Site   Direction  Seen  Off view  Too small  Land  Barns  Trees
    Stand  outbound    8.0       1.5        1.0   0.0    0.0    4.0
    Stand  inbound     0.0       0.5        0.0   0.0    0.0    0.0

    """
  expect_tables(described, tables, options: "--cut 1")
}

test "of two sites that tie, the one with fewer trees cut is first" with scenarios {
  described = scene_with(
    straight(600),
    turnoff: 300,
    sites: [site("Left", 300, -20), site("Right", 300, 20)],
    trees: [maple(230, -12), maple(370, -12), maple(370, 12)],
  )
  tables = """
    Longest unbroken sighting of at least 100 pixels before the turnoff, with up to 2 trees cut

    Rank  Site   Warning  Outbound  Inbound
       1  Right   12.5 s    12.5 s   12.0 s
       2  Left    12.5 s    12.0 s   12.5 s

    Every sighting, in seconds before the turnoff

    Site   Direction  Appears  Vanishes  Lasts
    Right  outbound      13.5       1.0   12.5  noticed, longest
    Right  inbound       13.5       1.5   12.0  noticed, longest
    Left   outbound      13.5       1.5   12.0  noticed, longest
    Left   inbound       13.5       1.0   12.5  noticed, longest

    Trees to cut

    Site   Cut  Outbound  Inbound  Entries
    Right    0    12.5 s    6.5 s  none
    Right    1    12.5 s   12.0 s  trees[2]
    Left     0     6.5 s    6.0 s  none
    Left     1     6.5 s   12.5 s  trees[1]
    Left     2    12.0 s   12.5 s  trees[0], trees[1]

    Where the seconds before the turnoff go

    Site   Direction  Seen  Off view  Too small  Land  Barns  Trees
    Right  outbound   12.5       1.0        1.5   0.0    0.0    0.0
    Right  inbound    12.0       1.5        1.5   0.0    0.0    0.0
    Left   outbound   12.0       1.5        1.5   0.0    0.0    0.0
    Left   inbound    12.5       1.0        1.5   0.0    0.0    0.0

    """
  expect_tables(described, tables, options: "--cut 2")
}

test "with nothing cut, the last table still says what hides the lobster" with scenarios {
  described = scene_with(
    straight(500),
    turnoff: 400,
    sites: [site("Stand", 400, 40)],
    hills: [Hill { at: 260, offset: 20, height: 10, radius: 14 }],
    trees: [Trees { at: 345, offset: 14, height: 16 }],
    barns: [Barn { at: 330, offset: 22, height: 12 }],
  )
  tables = """
    Longest unbroken sighting of at least 100 pixels before the turnoff, with up to 0 trees cut

    Rank  Site   Warning  Outbound  Inbound
       1  Stand    2.0 s     1.0 s    2.0 s

    Every sighting, in seconds before the turnoff

    Site   Direction  Appears  Vanishes  Lasts
    Stand  outbound       5.0       4.0    1.0  too brief, longest
    Stand  outbound       3.5       3.0    0.5  too brief
    Stand  inbound        5.0       3.0    2.0  noticed, longest, in view from the start

    Trees to cut

    Site   Cut  Outbound  Inbound  Entries
    Stand    0     1.0 s    2.0 s  none

    Where the seconds before the turnoff go

    Site   Direction  Seen  Off view  Too small  Land  Barns  Trees
    Stand  outbound    1.5       3.0        6.5   4.5    4.0    0.5
    Stand  inbound     2.0       3.0        0.0   0.0    0.0    0.0

    """
  expect_tables(described, tables, options: "--cut 0")
}

test "over 16 entries that aren't kept are refused, but only with --cut" with scenarios {
  many = stand_behind(List.filled_by(17, index => maple(F64(10 + 10 * index), -20)))
  var fewer = copy many
  fewer.trees[0].keep = true
  with_tool(() => {
    write_scene("many.json", many)
    expect run_command("many.json out --every 1000").exit_code == 0
    earlier = results_in("out")
    for most_trees in [0, 1] {
      ended = run_command("many.json out --cut {most_trees}")
      expect ended.exit_code == 2 and ended.stdout == "" and ended.stderr.contains("keep")
    }

    expect results_in("out") == earlier
    write_scene("fewer.json", fewer)
    expect run_command("fewer.json out --every 1000 --cut 1").exit_code == 0
  })
}

test "a run without --cut has no limit on its entries, and no tables about them" with scenarios {
  described = scene_with(
    straight(300),
    turnoff: 290,
    sites: [site("Stand", 290, 24)],
    trees: List.filled_by(17, index => Trees { at: F64(10 + 10 * index), offset: -20 }),
    required_pixels: 340,
    frames_per_second: 1,
  )
  tables = """
    Longest unbroken sighting of at least 340 pixels before the turnoff

    Rank  Site   Warning  Outbound  Inbound
       1  Stand    6.0 s     6.0 s    0.0 s

    Every sighting, in seconds before the turnoff

    Site   Direction  Appears  Vanishes  Lasts
    Stand  outbound       7.0       1.0    6.0  noticed, longest
    Stand  inbound          -         -      -  never seen

    """
  expect_tables(described, tables)
}
