// The table that --heights adds, and the heights that are refused.
import random
import server/scenarios { run_command }
import ../main { expect_tables, frames_in, refused, results_in, with_tool, write_scene }
import ../samples { maple, scene_with, site, stand_and_field, straight }
import ../scene { Barn }

test "the heights come last, shortest first, with the scene's own among them" with scenarios {
  described = scene_with(straight(500), turnoff: 450, sites: [site("Stand", 450, 24)])
  tables = """
    Longest unbroken sighting of at least 100 pixels before the turnoff

    Rank  Site   Warning  Outbound  Inbound
       1  Stand   12.0 s    12.0 s    1.0 s

    Every sighting, in seconds before the turnoff

    Site   Direction  Appears  Vanishes  Lasts
    Stand  outbound      13.5       1.5   12.0  noticed, longest
    Stand  inbound        2.5       1.5    1.0  too brief, longest, in view from the start

    Warning by the lobster's height

    Site     6 m    10 m    14 m
    Stand  7.0 s  12.0 s  17.0 s

    """
  expect_tables(described, tables, options: "--heights 14,6")
}

test "a height's heading has no needless zeros, and the scene's own is there once" with scenarios {
  described = scene_with(
    straight(600),
    turnoff: 100,
    sites: [site("Stand", 100, -24)],
    height: 7.5,
    frames_per_second: 4,
  )
  tables = """
    Longest unbroken sighting of at least 100 pixels before the turnoff

    Rank  Site   Warning  Outbound  Inbound
       1  Stand   8.75 s    3.00 s   8.75 s

    Every sighting, in seconds before the turnoff

    Site   Direction  Appears  Vanishes  Lasts
    Stand  outbound      5.00      2.00   3.00  noticed, longest, in view from the start
    Stand  inbound      10.25      1.50   8.75  noticed, longest

    Warning by the lobster's height

    Site    0.1 m   7.5 m     10 m
    Stand  0.00 s  8.75 s  12.00 s

    """
  expect_tables(described, tables, options: "--heights 10.0,7.50,0.1")
}

test "the rows keep the first table's order, whichever site another height favors" with scenarios {
  described = scene_with(
    straight(500),
    turnoff: 450,
    sites: [site("Field", 450, -40), site("Yard", 450, 30), site("Post", 450, 30, lift: 8)],
    barns: [Barn { at: 425, offset: 27, width: 24, height: 8 }],
  )
  tables = """
    Longest unbroken sighting of at least 100 pixels before the turnoff

    Rank  Site   Warning  Outbound  Inbound
       1  Field   10.5 s    10.5 s    0.0 s
       2  Post    10.5 s    10.5 s    0.0 s
       3  Yard     0.5 s     0.5 s    0.5 s  too brief to notice

    Every sighting, in seconds before the turnoff

    Site   Direction  Appears  Vanishes  Lasts
    Field  outbound      13.5       3.0   10.5  noticed, longest
    Field  inbound          -         -      -  never seen
    Post   outbound      12.5       2.0   10.5  noticed, longest
    Post   inbound          -         -      -  never seen
    Yard   outbound       2.5       2.0    0.5  too brief, longest
    Yard   inbound        2.5       2.0    0.5  too brief, longest, in view from the start

    Warning by the lobster's height

    Site     5 m    10 m    16 m
    Field  3.5 s  10.5 s  19.0 s
    Post   4.0 s  10.5 s  20.0 s
    Yard   0.0 s   0.5 s  14.0 s

    """
  expect_tables(described, tables, options: "--heights 5,16")
}

test "with --cut, a site's plan is carried out at every height" with scenarios {
  tables = """
    Longest unbroken sighting of at least 100 pixels before the turnoff, with up to 1 tree cut

    Rank  Site   Warning  Outbound  Inbound
       1  Stand   12.5 s    12.5 s    3.5 s
       2  Field   11.0 s    11.0 s    2.5 s

    Every sighting, in seconds before the turnoff

    Site   Direction  Appears  Vanishes  Lasts
    Stand  outbound      13.5       1.0   12.5  noticed, longest
    Stand  inbound        5.0       1.5    3.5  noticed, longest, in view from the start
    Field  outbound      13.5       2.5   11.0  noticed, longest
    Field  inbound        5.0       2.5    2.5  noticed, longest, in view from the start

    Trees to cut

    Site   Cut  Outbound  Inbound  Entries
    Stand    0     7.0 s    3.5 s  none
    Stand    1    12.5 s    3.5 s  trees[0]
    Field    0    11.0 s    2.5 s  none

    Where the seconds before the turnoff go

    Site   Direction  Seen  Off view  Too small  Land  Barns  Trees
    Stand  outbound   12.5       1.0        1.5   0.0    0.0    0.0
    Stand  inbound     3.5       1.5        0.0   0.0    0.0    0.0
    Field  outbound   11.0       2.5        1.5   0.0    0.0    0.0
    Field  inbound     2.5       2.5        0.0   0.0    0.0    0.0

    Warning by the lobster's height

    Site     6 m     8 m    10 m
    Stand  7.5 s  10.0 s  12.5 s
    Field  6.0 s   8.5 s  11.0 s

    """
  expect_tables(stand_and_field(), tables, options: "--cut 1 --heights 6,8")
}

test "a plan is for the scene's own height, though a taller lobster would want another"
    with scenarios {
  described = scene_with(
    straight(500),
    turnoff: 450,
    sites: [site("Stand", 450, 24)],
    trees: [maple(250, 9, height: 14)],
    height: 6,
  )
  tables = """
    Longest unbroken sighting of at least 100 pixels before the turnoff, with up to 1 tree cut

    Rank  Site   Warning  Outbound  Inbound
       1  Stand    7.0 s     7.0 s    0.5 s

    Every sighting, in seconds before the turnoff

    Site   Direction  Appears  Vanishes  Lasts
    Stand  outbound       8.5       1.5    7.0  noticed, longest
    Stand  inbound        2.5       2.0    0.5  too brief, longest, in view from the start

    Trees to cut

    Site   Cut  Outbound  Inbound  Entries
    Stand    0     7.0 s    0.5 s  none

    Where the seconds before the turnoff go

    Site   Direction  Seen  Off view  Too small  Land  Barns  Trees
    Stand  outbound    7.0       1.5       14.0   0.0    0.0    0.0
    Stand  inbound     0.5       2.0        0.0   0.0    0.0    0.0

    Warning by the lobster's height

    Site     6 m    14 m
    Stand  7.0 s  12.5 s

    """
  expect_tables(described, tables, options: "--cut 1 --heights 14")
}

const heights_heading = "\nWarning by the lobster's height\n\n"

// The figures under this heading, from top to bottom. The sites' names have to be single words.
fn column_in(output: Str, height: Str) -> List<Text> {
  lines = (output.cut_text(heights_heading).1 else panic("expected the heights' table")).lines()
  at = lines[0].words().list().find(height) else panic("expected a column for the height")
  lines[1..].map(line => "{line.words().list()[at]}")
}

test "--heights only adds a table, whose columns don't depend on each other" with scenarios {
  set_time_limit(120s)
  var rng = random.new(each(1, 2, 3))
  described = samples.wooded_scene(edit rng)
  options = "--every 5 {each("", "--cut 3")}"
  with_tool(() => {
    write_scene("wooded.json", described)
    plain = run_command("wooded.json plain {options}").stdout
    many = run_command("wooded.json many {options} --heights 25,4,7.5,0.1,10,16").stdout
    expect many.starts_with(plain + heights_heading)
    expect frames_in("many") == frames_in("plain") and frames_in("many").any(ppm => ppm is not none)

    warnings: List<Text> = plain.lines()[3..5].map(line => "{line.words().list()[2]}")
    expect column_in(many, "10") == warnings
    for height in ["4", "16"] {
      alone = run_command("wooded.json alone {options} --heights {height}").stdout
      expect column_in(alone, height) == column_in(many, height)
      expect column_in(alone, "10") == warnings
    }
  })
}

test "a height that a driver would pass through is refused, and the last results stay"
    with scenarios {
  described = scene_with(straight(120), turnoff: 100, sites: [
    site("Stand", 100, -40),
    site("Verge", 60, -4, lift: each(0.0, 20.0)),
  ])
  options = "--every 1000 {each("", "--cut 1")}"
  too_tall = each("80,6", "6,80")
  with_tool(() => {
    write_scene("verge.json", described)
    expect run_command("verge.json out {options} --heights 6").exit_code == 0
    earlier = results_in("out")
    expect run_command("verge.json out {options} --heights {too_tall}") == refused(
      `"sites[1].offset": puts it in the drivers' way near 60 m, `
        + "if it's 80 m tall as in --heights"
    )
    expect results_in("out") == earlier
  })
}
