// These tests run the real main on a simulated machine.
import json
import server/scenarios {
  CommandResult, read_file, read_file_bytes, run_command, start_command, write_file,
}

// The trip takes 5 seconds, with the turnoff 3 seconds from the start. "Shed" is inside a barn.
const small_scene = """
  \{
    "road": \{"speed": 72, "stretches": [\{"length": 100}]},
    "turnoff": \{"at": 60},
    "landmark": \{"height": 12, "required_pixels": 5},
    "view": \{"width": 160, "height": 90, "frames_per_second": 2},
    "barns": [\{"at": 50, "offset": -15, "height": 18, "width": 12}],
    "sites": [\{"name": "Shed", "at": 50, "offset": -15}, \{"name": "Lawn", "at": 85, "offset": 7}]
  }
  """

const small_tables = """
  Longest unbroken sighting of at least 5 pixels before the turnoff

  Rank  Site  Warning  Outbound  Inbound
     1  Lawn    3.0 s     3.0 s    0.5 s
     2  Shed    0.0 s     0.0 s    0.0 s  not seen before the turnoff

  Every sighting, in seconds before the turnoff

  Site  Direction  Appears  Vanishes  Lasts
  Lawn  outbound       3.0       0.0    3.0  noticed, longest, in view from the start
  Lawn  outbound       0.0      -1.0    1.0  too late
  Lawn  inbound        2.0       1.5    0.5  too brief, longest, in view from the start
  Shed  outbound         -         -      -  never seen
  Shed  inbound          -         -      -  never seen

  """

pub fn with_tool(steps: fn()) {
  scenarios.run(main, autostart: false, files: [("scene.json", small_scene)], steps)
}

pub fn refused(message: Str) -> CommandResult {
  CommandResult { exit_code: 2, stderr: "over-the-hill: {message}\n" }
}

pub fn write_scene(path: Str, described: Scene) { write_file(path, json.encode(described)) }

// The run prints these tables, and saves them.
pub fn expect_tables(described: Scene, tables: Str, options: Str = "") {
  with_tool(() => {
    write_scene("right.json", described)
    expect run_command("right.json out --every 1000 {options}") == CommandResult { stdout: tables }
    expect read_file("out/warnings.txt") == tables
  })
}

// The run is refused, and the results that were in its folder stay.
pub fn expect_refusal(described: Scene, message: Str, options: Str = "") {
  with_tool(() => {
    write_scene("wrong.json", described)
    write_file("out/warnings.txt", "earlier")
    write_file("out/outbound-00000.ppm", "earlier")
    earlier = results_in("out")
    expect run_command("wrong.json out --every 1000 {options}") == refused(message)
    expect results_in("out") == earlier
  })
}

// The numbers of the frames that are in out/.
fn saved(direction: Str) -> List<Int> {
  List
    .filled_by(20, frame => frame)
    .filter(frame => read_file_bytes("out/{direction}-{frame.zero_pad(5)}.ppm") is not none)
}

test "it prints and saves the tables, with a frame for each second" with scenarios {
  with_tool(() => {
    expect run_command("scene.json out") == CommandResult { stdout: small_tables }
    expect read_file("out/warnings.txt") == small_tables
    expect saved("outbound") == [0, 2, 4, 5, 6, 8] and saved("inbound") == [0, 2, 4, 6, 8]
  })
}

test "a frame is saved for each second at any frame rate" with scenarios {
  with_tool(() => {
    write_file("faster.json", small_scene.replace(`second": 2`, `second": 4`))
    expect run_command("faster.json out").exit_code == 0
    expect saved("outbound") == [0, 4, 8, 11, 12, 16]
  })
}

test "the frames are the best site's" with scenarios {
  with_tool(() => {
    alone = small_scene.replace(`{"name": "Shed", "at": 50, "offset": -15}, `, "")
    write_file("lawn.json", alone)
    write_file("shed.json", alone.replace(`85, "offset": 7`, `50, "offset": -15`))
    for name in ["scene", "lawn", "shed"] {
      expect run_command("{name}.json {name}").exit_code == 0
    }

    shown = read_file_bytes("scene/outbound-00000.ppm")
    expect shown == read_file_bytes("lawn/outbound-00000.ppm")
    expect shown != read_file_bytes("shed/outbound-00000.ppm")
  })
}

test "a second run replaces the first one's frames, and nothing else" with scenarios {
  with_tool(() => {
    expect run_command("scene.json out --every 1").exit_code == 0
    expect saved("inbound").size == 10
    write_file("out/inbound-favorite.ppm", "mine")
    expect run_command("scene.json out --every 4").exit_code == 0
    expect saved("inbound") == [0, 4, 8]
    expect read_file("out/inbound-favorite.ppm") == "mine"
  })
}

test "a scene that's missing or wrong is refused, and the last results stay" with scenarios {
  with_tool(() => {
    expect run_command("scene.json out").exit_code == 0
    expect run_command("x out") == refused(`"x": no such file or folder`)
    write_file("far.json", small_scene.replace("85", "185"))
    expect run_command("far.json out")
      == refused(`"sites[1].at": must be from 0 to the road's 100 m`)
    expect run_command("scene.json out --every 0").exit_code == 2
    expect read_file("out/warnings.txt") == small_tables
  })
}

test "the scene is never overwritten" with scenarios {
  with_tool(() => {
    write_file("warnings.txt", small_scene)
    expect run_command("warnings.txt .")
      == refused("the scene has an output's name, and would be overwritten")
    expect read_file("warnings.txt") == small_scene
  })
}

test "a frame that can't be saved fails the run, and leaves no table" with scenarios {
  with_tool(() => {
    expect run_command("scene.json out").exit_code == 0
    write_file("out/inbound-00001.ppm/in-the-way", "")
    expect run_command("scene.json out --every 1").exit_code == 3
    expect read_file("out/warnings.txt") is none
  })
}

test "two runs at once leave the frames of just one" with scenarios {
  with_tool(() => {
    one = start_command("scene.json out --every 3")
    other = start_command("scene.json out --every 4")
    expect one.wait_for_exit(1m) == 0 and other.wait_for_exit(1m) == 0
    expect saved("inbound") == [0, 1, 4, 7] or saved("inbound") == [0, 4, 8]
  })
}

const lawn = `{"name": "Lawn", "at": 85, "offset": 7}`
const shed = `{"name": "Shed", "at": 50, "offset": -15}`

// The first two tie, with 3 s outbound and 0.5 s inbound. The third ties with them only outbound.
const rivals: List<Text> = [
  lawn,
  `{"name": "Verge", "at": 84, "offset": 6}`,
  `{"name": "End", "at": 100, "offset": 7}`,
  shed,
]

fn scene_with(sites: [Text]) -> Text { small_scene.replace("{shed}, {lawn}", sites.join(", ")) }

// Each frame that a trip could have, outbound and then inbound, or none where it isn't saved.
pub fn frames_in(folder: Str) -> List<List<u8>?> {
  ["outbound", "inbound"].flat_map(direction => List.filled_by(10, frame => {
    read_file_bytes("{folder}/{direction}-{frame.zero_pad(5)}.ppm")
  }))
}

// The red pixels above the caption.
fn lobster_pixels(ppm: [u8]) -> Int {
  levels = ppm.strip_prefix("P6\n160 108\n255\n") else panic("expected a PPM's header")
  levels[..3 * 160 * 90].chunks(3).list().count(pixel => 2 * Int(pixel[0]) > 3 * Int(pixel[1]))
}

test "in any order of sites, the files show the pixels that won" with scenarios {
  order = each([0, 1, 2, 3], [1, 0, 3, 2], [3, 2, 1, 0], [2, 3, 0, 1], [3, 2, 0, 1], [2, 1, 3, 0])
  winner = rivals[order.first_where(site => site < 2) else panic("each order has all four")]
  with_tool(() => {
    write_file("all.json", scene_with(order.map(site => rivals[site])))
    write_file("alone.json", scene_with([winner]))
    together = run_command("all.json all --every 1").stdout
    alone = run_command("alone.json alone --every 1").stdout
    expect together.lines()[3].words().list() == alone.lines()[3].words().list()
    expect frames_in("all") == frames_in("alone")

    described = scene.parse(scene_with([winner]))
    best = survey.run(described, World(described))[0]
    expect frames_in("all").filter_map(ppm => ppm).map(ppm => lobster_pixels(ppm))
      == (best.outbound.pixels + best.inbound.pixels).map(count => Int(count))
  })
}

pub fn results_in(folder: Str) -> (Text?, List<List<u8>?>) {
  (read_file("{folder}/warnings.txt"), frames_in(folder))
}

// Leaves the results of two runs in old/ and new/. Their sites differ, and the old one saves more
// frames.
fn run_two_scenes() {
  tiny = small_scene.replace(`160, "height": 90`, `32, "height": 18`)
  write_file("old.json", tiny.replace("{shed}, ", ""))
  write_file("new.json", tiny.replace(", {lawn}", ""))
  expect run_command("old.json old --every 20").exit_code == 0
  expect run_command("new.json new --every 20").exit_code == 0
}

test "two scenes at once leave the table and the frames of the same one" with scenarios {
  with_tool(() => {
    run_two_scenes()
    one = start_command("old.json out --every 20")
    other = start_command("new.json out --every 20")
    expect one.wait_for_exit(1m) == 0 and other.wait_for_exit(1m) == 0
    expect results_in("out") == results_in("old") or results_in("out") == results_in("new")
  })
}

test "whatever fails, a folder with a table has just that table's frames" with scenarios {
  set_time_limit(120s)
  with_tool(() => {
    run_two_scenes()
    (earlier, later) = (results_in("old"), results_in("new"))

    exit_code = simulate(() => run_command("new.json old --every 20").exit_code)
    left = results_in("old")
    expect left.0 is none or left == earlier or left == later
    if exit_code == 0 { expect left == later }

    expect run_command("new.json old --every 20").exit_code == 0
    expect results_in("old") == later
  })
}

test "the most trees to cut is any whole number from 0 up, and nothing else" with scenarios {
  with_tool(() => {
    for wrong in ["-1", "1.5", "2.0", "1e3", "two", ""] {
      expect run_command("scene.json out --cut={wrong}").exit_code == 2
    }

    expect run_command("scene.json out --cut -1").exit_code == 2
    expect run_command("scene.json out --cut").exit_code == 2
    expect read_file("out/warnings.txt") is none
    expect run_command("scene.json out --cut 100000000000000000000").stdout
      .lines()[0]
      .ends_with(", with up to 100,000,000,000,000,000,000 trees cut")
  })
}

// The first maple hides the lawn for a while, and the second is in view but hides nothing.
const blocker = `{"at": 45, "offset": 5.5, "kind": "maple", "height": 9}`
const bystander = `{"at": 70, "offset": -12, "kind": "maple"}`

fn scene_with_trees(trees: [Text]) -> Text {
  small_scene
    .replace(`pixels": 5`, `pixels": 40`)
    .replace(`"barns"`, "\"trees\": [{trees.join(", ")}], \"barns\"")
}

test "without --cut, keep changes nothing" with scenarios {
  with_tool(() => {
    write_file("plain.json", scene_with_trees([blocker, bystander]))
    write_file("kept.json", scene_with_trees([blocker.replace("}", `, "keep": true}`), bystander]))
    expect run_command("plain.json plain").exit_code == 0
    expect run_command("kept.json kept").exit_code == 0
    expect results_in("kept") == results_in("plain")
  })
}

test "the frames lack the plan's trees, and the other trees keep their colors" with scenarios {
  with_tool(() => {
    // A tree's color goes by what's listed before it, so this one stands in for the cut tree.
    out_of_sight = `{"at": 0, "offset": 2000, "kind": "maple", "height": 0.1}`
    write_file("wooded.json", scene_with_trees([blocker, bystander]))
    write_file("moved.json", scene_with_trees([out_of_sight, bystander]))
    write_file("deleted.json", scene_with_trees([bystander]))
    for name in ["wooded", "moved", "deleted"] {
      expect run_command("{name}.json {name} --every 1").exit_code == 0
    }

    expect run_command("wooded.json cut --every 1 --cut 2").stdout.contains("s  trees[0]\n")
    expect frames_in("cut") == frames_in("moved")
    expect frames_in("cut") != frames_in("wooded") and frames_in("cut") != frames_in("deleted")
    expect run_command("wooded.json uncut --every 1 --cut 0").exit_code == 0
    expect frames_in("uncut") == frames_in("wooded")
  })
}

test "a wrong list of heights is refused, and the message names the option" with scenarios {
  with_tool(() => {
    for wrong in ["8,6,8.0", "6,0", "4,5,6,7,8,9,11", "-8", "1e1", ""] {
      ended = run_command("scene.json out --heights {wrong}")
      expect ended.exit_code == 2 and ended.stdout == "" and ended.stderr.contains("--heights")
    }

    expect read_file("out/warnings.txt") is none
  })
}

test "an option that's given twice is refused by name, and the last results stay" with scenarios {
  with_tool(() => {
    expect run_command("scene.json out").exit_code == 0
    earlier = results_in("out")
    for (options, name) in [
      ("--heights 6 --heights 8", "--heights"),
      ("--heights bad --heights 8", "--heights"),
      ("--cut 1 --every 5 --cut 1", "--cut"),
      ("--every=3 --every 3", "--every"),
    ] {
      ended = run_command("scene.json out {options}")
      expect ended.exit_code == 2 and ended.stdout == "" and ended.stderr.contains(name)
      expect results_in("out") == earlier
    }
  })
}
