// over-the-hill SCENE OUT [--every N]
//
// Prints how many seconds of warning each site in the scene gives, and saves that in the folder
// OUT, along with frames of the drive past the best site.
import cli
import cores
import io
import system
import ./frames
import ./report
import ./scene { InvalidScene, Scene }
import ./survey { Finding }
import ./world { World }

// Drives a road in both directions, and ranks the sites for a roadside landmark by how long drivers
// see it before the turnoff.
data Options {
  scene: cli.File,         // the road, what's beside it and the sites, as JSON
  out: cli.File,           // the folder for the table and the best site's frames
  stride: frames.Stride?,  // save every Nth frame, in place of one for each second
}

Options is cli.Cli { scene as "SCENE", out as "OUT", stride as "--every N" }

const table_name = "warnings.txt"

fn read_scene(path: Path) -> Scene {
  source = io.read(path) catch e { fail InvalidScene { message: "{e}" } }
  scene.parse(source)
}

// An earlier run's frames may be of another site, so they can't stay. Its table goes first, and the
// new one is saved last, so that a folder with a table is complete.
fn clear_earlier_run(out: Path, scene_path: Path) {
  names = io.list_names(out)
  earlier =
    names.filter(name => name == table_name) + names.filter(name => frames.is_file_name(name))
  if earlier.any(name => io.is_same_file("{out}/{name}", scene_path)) {
    fail InvalidScene { message: "the scene has an output's name, and would be overwritten" }
  }

  for name in earlier { io.remove("{out}/{name}", durable: name == table_name) }
}

fn save_frames(best: Finding, described: Scene, built: World, options: Options) {
  spec lobster = built.statue_at(best.site, described.landmark.height)
  proved require survey.is_measured(best.outbound, lobster, :outbound, described, built)
  proved require survey.is_measured(best.inbound, lobster, :inbound, described, built)

  out = options.out.path()
  stride = options.stride else described.view.frames_per_second
  for trip in [best.outbound, best.inbound] {
    _ = cores.map(frames.to_save(trip, stride), frame => {
      drawn = frames.draw(frame, trip, best.site, described, built)
      io.save("{out}/{frames.file_name(trip.drive.direction, frame)}", drawn.to_ppm())
    })
  }
}

fn run(options: Options) {
  described = read_scene(options.scene.path())
  built = World(described)
  findings = survey.run(described, built)
  tables = report.tables(findings, described)

  out = options.out.path()
  io.make_folders(out)
  _lock = io.lock("{out}/")  // Two runs at once would mix their frames.
  clear_earlier_run(out, options.scene.path())
  save_frames(findings[0], described, built, options)
  io.save("{out}/{table_name}", tables)
  io.write_stdout(tables)
}

// Prints the message on standard error, with any control characters escaped, and returns the code.
fn report_error(exit_code: u8, message: Str) -> u8 {
  io.report(exit_code, "over-the-hill: {system.unquoted_line(message)}")
}

fn main() -> u8 {
  options = cli.read<Options>("over-the-hill") catch e { return cli.report(e) }
  run(options) catch failure {
    return match failure {
      InvalidScene(invalid) => report_error(2, invalid.message)
      io.Error(unwritten) => report_error(3, "{unwritten}")
    }
  }

  0
}
