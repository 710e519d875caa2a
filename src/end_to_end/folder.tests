// What a run leaves in its folder, even if it fails or meets another run there.
import json
import server/scenarios {
  CommandResult, read_file, read_file_bytes, run_command, start_command, write_file,
}
import ../main { lawn, refused, results_in, shed, small_scene, with_tool, write_scene }
import ../scene { Site }

const small_tables = """
  Longest unbroken sighting of at least 5 pixels before the turnoff

  Rank  Site  Warning  Outbound  Inbound
     1  Lawn    3.0 s     3.0 s    0.5 s
     2  Shed    0.0 s     0.0 s    0.0 s  not seen before the turnoff

  Every sighting, in seconds before the turnoff

  Site  Direction  Appears  Vanishes  Lasts
  Lawn  outbound       3.0       0.0    3.0  noticed, longest, in view from the start
  Lawn  outbound       0.0      -1.0    1.0  too late
  Lawn  inbound        2.0       1.5    0.5  too brief, longest, in view from the start
  Shed  outbound         -         -      -  never seen
  Shed  inbound          -         -      -  never seen

  """

// The numbers of the frames that are in out/.
fn saved(direction: Str) -> List<Int> {
  List
    .filled_by(20, frame => frame)
    .filter(frame => read_file_bytes("out/{direction}-{frame.zero_pad(5)}.ppm") is not none)
}

test "it prints and saves the tables, with a frame for each second" with scenarios {
  with_tool(() => {
    expect run_command("scene.json out") == CommandResult { stdout: small_tables }
    expect read_file("out/warnings.txt") == small_tables
    expect saved("outbound") == [0, 2, 4, 5, 6, 8] and saved("inbound") == [0, 2, 4, 6, 8]
  })
}

test "a frame is saved for each second at any frame rate" with scenarios {
  var faster = small_scene()
  faster.view.frames_per_second = 4
  with_tool(() => {
    write_scene("faster.json", faster)
    expect run_command("faster.json out").exit_code == 0
    expect saved("outbound") == [0, 4, 8, 11, 12, 16]
  })
}

test "a second run replaces the first one's frames, and nothing else" with scenarios {
  with_tool(() => {
    expect run_command("scene.json out --every 1").exit_code == 0
    expect saved("inbound").size == 10
    write_file("out/inbound-favorite.ppm", "mine")
    expect run_command("scene.json out --every 4").exit_code == 0
    expect saved("inbound") == [0, 4, 8]
    expect read_file("out/inbound-favorite.ppm") == "mine"
  })
}

test "a scene that's missing or wrong is refused, and the last results stay" with scenarios {
  with_tool(() => {
    expect run_command("scene.json out").exit_code == 0
    expect run_command("x out") == refused(`"x": no such file or folder`)
    write_scene("far.json", small_scene([shed, Site { ..lawn, at: 185 }]))
    expect run_command("far.json out")
      == refused(`"sites[1].at": must be from 0 to the road's 100 m`)
    expect run_command("scene.json out --every 0").exit_code == 2
    expect read_file("out/warnings.txt") == small_tables
  })
}

test "the scene is never overwritten" with scenarios {
  with_tool(() => {
    write_scene("warnings.txt", small_scene())
    expect run_command("warnings.txt .")
      == refused("the scene has an output's name, and would be overwritten")
    expect read_file("warnings.txt") == json.encode(small_scene())
  })
}

test "a frame that can't be saved fails the run, and leaves no table" with scenarios {
  with_tool(() => {
    expect run_command("scene.json out").exit_code == 0
    write_file("out/inbound-00001.ppm/in-the-way", "")
    expect run_command("scene.json out --every 1").exit_code == 3
    expect read_file("out/warnings.txt") is none
  })
}

test "two runs at once leave the frames of just one" with scenarios {
  with_tool(() => {
    one = start_command("scene.json out --every 3")
    other = start_command("scene.json out --every 4")
    expect one.wait_for_exit(1m) == 0 and other.wait_for_exit(1m) == 0
    expect saved("inbound") == [0, 1, 4, 7] or saved("inbound") == [0, 4, 8]
  })
}

// Leaves the results of two runs in old/ and new/. Their sites differ, and the old one saves more
// frames.
fn run_two_scenes() {
  for (name, site) in [("old", lawn), ("new", shed)] {
    var tiny = small_scene([site])
    tiny.view.width = 32
    tiny.view.height = 18
    write_scene("{name}.json", tiny)
    expect run_command("{name}.json {name} --every 20").exit_code == 0
  }
}

test "two scenes at once leave the table and the frames of the same one" with scenarios {
  with_tool(() => {
    run_two_scenes()
    one = start_command("old.json out --every 20")
    other = start_command("new.json out --every 20")
    expect one.wait_for_exit(1m) == 0 and other.wait_for_exit(1m) == 0
    expect results_in("out") == results_in("old") or results_in("out") == results_in("new")
  })
}

test "whatever fails, a folder with a table has just that table's frames" with scenarios {
  set_time_limit(120s)
  with_tool(() => {
    run_two_scenes()
    (earlier, later) = (results_in("old"), results_in("new"))

    exit_code = simulate(() => run_command("new.json old --every 20").exit_code)
    left = results_in("old")
    expect left.0 is none or left == earlier or left == later
    if exit_code == 0 { expect left == later }

    expect run_command("new.json old --every 20").exit_code == 0
    expect results_in("old") == later
  })
}
