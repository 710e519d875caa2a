// These tests run the real main on a simulated machine.
import server/scenarios { CommandResult, run_command, write_file }

// The trip takes 5 seconds, with the turnoff 3 seconds from the start. "Shed" is inside a barn.
const small_scene = """
  \{
    "road": \{"speed": 72, "stretches": [\{"length": 100}]},
    "turnoff": \{"at": 60},
    "landmark": \{"height": 12, "required_pixels": 5},
    "view": \{"width": 160, "height": 90, "frames_per_second": 2},
    "barns": [\{"at": 50, "offset": -15, "height": 18, "width": 12}],
    "sites": [\{"name": "Shed", "at": 50, "offset": -15}, \{"name": "Lawn", "at": 85, "offset": 7}]
  }
  """

const small_tables = """
  Longest unbroken sighting of at least 5 pixels before the turnoff

  Rank  Site  Warning  Outbound  Inbound
     1  Lawn    3.0 s     3.0 s    0.5 s
     2  Shed    0.0 s     0.0 s    0.0 s  not seen before the turnoff

  Every sighting, in seconds before the turnoff

  Site  Direction  Appears  Vanishes  Lasts
  Lawn  outbound       3.0       0.0    3.0  noticed, longest, in view from the start
  Lawn  outbound       0.0      -1.0    1.0  too late
  Lawn  inbound        2.0       1.5    0.5  too brief, longest, in view from the start
  Shed  outbound         -         -      -  never seen
  Shed  inbound          -         -      -  never seen

  """

fn with_tool(steps: fn()) {
  scenarios.run(main, autostart: false, files: [("scene.json", small_scene)], steps)
}

fn refused(message: Str) -> CommandResult {
  CommandResult { exit_code: 2, stderr: "over-the-hill: {message}\n" }
}

test "it prints the tables" with scenarios {
  with_tool(() => {
    expect run_command("scene.json") == CommandResult { stdout: small_tables }
  })
}

test "a scene that's missing or wrong is refused" with scenarios {
  with_tool(() => {
    expect run_command("x") == refused(`"x": no such file or folder`)
    write_file("far.json", small_scene.replace("85", "185"))
    expect run_command("far.json") == refused(`"sites[1].at": must be from 0 to the road's 100 m`)
  })
}
