// Runs the real main on a simulated machine, for the tests in end_to_end/. That folder has a file
// for each subject.
import json
import server/scenarios { CommandResult, read_file, read_file_bytes, run_command, write_file }
import ./samples
import ./scene { Barn, Landmark, Site, Turnoff, View }

pub const lawn = Site { name: "Lawn", at: 85, offset: 7 }
pub const shed = Site { name: "Shed", at: 50, offset: -15 }

// The trip takes 5 seconds, with the turnoff 3 seconds from the start. "Shed" is inside a barn.
pub fn small_scene(sites: [Site] = [shed, lawn]) -> Scene {
  Scene {
    road: samples.straight(100),
    turnoff: Turnoff { at: 60 },
    landmark: Landmark { height: 12, required_pixels: 5 },
    sites,
    barns: [Barn { at: 50, offset: -15, height: 18, width: 12 }],
    view: View { width: 160, height: 90, frames_per_second: 2 },
  }
}

// The machine starts with the small scene in scene.json.
pub fn with_tool(steps: fn()) {
  scenarios.run(main, autostart: false, files: [("scene.json", json.encode(small_scene()))], steps)
}

pub fn write_scene(path: Str, described: Scene) { write_file(path, json.encode(described)) }

pub fn refused(message: Str) -> CommandResult {
  CommandResult { exit_code: 2, stderr: "over-the-hill: {message}\n" }
}

// Each frame that a trip could have, outbound and then inbound, or none where it isn't saved.
pub fn frames_in(folder: Str) -> List<List<u8>?> {
  ["outbound", "inbound"].flat_map(direction => List.filled_by(10, frame => {
    read_file_bytes("{folder}/{direction}-{frame.zero_pad(5)}.ppm")
  }))
}

pub fn results_in(folder: Str) -> (Text?, List<List<u8>?>) {
  (read_file("{folder}/warnings.txt"), frames_in(folder))
}

// The run prints these tables, and saves them.
pub fn expect_tables(described: Scene, tables: Str, options: Str = "") {
  with_tool(() => {
    write_scene("right.json", described)
    expect run_command("right.json out --every 1000 {options}") == CommandResult { stdout: tables }
    expect read_file("out/warnings.txt") == tables
  })
}

// The run is refused, and the results that were in its folder stay.
pub fn expect_refusal(described: Scene, message: Str, options: Str = "") {
  with_tool(() => {
    write_scene("wrong.json", described)
    write_file("out/warnings.txt", "earlier")
    write_file("out/outbound-00000.ppm", "earlier")
    earlier = results_in("out")
    expect run_command("wrong.json out --every 1000 {options}") == refused(message)
    expect results_in("out") == earlier
  })
}
