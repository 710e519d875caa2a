// over-the-hill SCENE OUT [--every N] [--cut N] [--heights LIST]
//
// Prints how many seconds of warning each site in the scene gives, and saves that in the folder
// OUT, along with frames of the drive past the best site. With --cut, it first chooses the trees to
// cut for each site. With --heights, it also says what a smaller or a bigger lobster would give.
import big { Nat }
import cli
import cores
import io
import system
import ./clearance
import ./comparison
import ./frames
import ./heights { Heights }
import ./plans
import ./report
import ./results
import ./scene { InvalidScene, Scene, Site }
import ./survey { Finding, Trip }
import ./world { World }

// Drives a road in both directions, and ranks the sites for a roadside landmark by how long drivers
// see it before the turnoff.
data Options {
  scene: cli.File,         // the road, what's beside it and the sites, as JSON
  out: cli.File,           // the folder for the table and the best site's frames
  stride: frames.Stride?,  // save every Nth frame, in place of one for each second
  most_trees: Nat?,        // cut up to N trees for each site, and say what else hides the landmark
  heights: Heights?,       // compare up to six heights of landmark, in meters, as in 6,8,14
}

Options is cli.Cli {
  scene as "SCENE",
  out as "OUT",
  stride as "--every N",
  most_trees as "--cut N",
  heights as "--heights LIST"
}

const table_name = "warnings.txt"

// Only these functions change the folder, and each says what it may do.
claim never uses files except [
  files.read,
  io.make_folders,
  io.lock,
  clear_earlier_run,
  save_frame,
  save_tables,
]

// All that's printed or saved comes from one function's results, with or without --cut.
claim never uses survey.run except [results.find]
claim never uses plans.make except [results.find]

// They're of the scene that was read, in the world that was built from it.
claim before results.find(described, built, _) {
  last read_scene returned parsed
    and identical(parsed, described)
    and identical(built, World(described))
}

// No answer comes from a scene with something in the way, even a tree that could be cut.
claim before results.find(described, built, _) {
  clearance.check_road(described) returned _ and clearance.check_lanes(described, built) returned _
}

// So such a scene changes no folder, and prints no table.
claim before io.make_folders(_, _) { results.find returned _ }
claim before clear_earlier_run(_, _) { results.find returned _ }
claim before io.write_stdout(_) { results.find returned _ }

// A comparison has the results' sites, in their order and their world. A lobster of each of its
// heights has been tried against the lanes.
claim before comparison.make(columns, ranked, described, built) {
  clearance.check_heights(columns, described, built) returned _
    and any results.find(surveyed, uncut, _) returned found {
      identical(found.ranked, ranked) and identical(surveyed, described) and identical(uncut, built)
    }
}

// Every frame that's drawn is of the site that ranks first, on one of that site's own trips. If it
// has a plan, just that plan's trees are gone.
claim before save_frame(_, trip, site, described, standing, _) {
  any results.find(surveyed, built, _) returned found {
    identical(surveyed, described)
      and found.ranked.size > 0
      and identical(standing, found.ranked[0].standing_in(built))
      and found.ranked[0].finding.has(site, trip)
  }
}

fn path_in(out: Path, name: Str) -> Path { "{out}/{name}" }

fn read_scene(path: Path) -> Scene {
  source = io.read(path) catch e { fail InvalidScene { message: "{e}" } }
  scene.parse(source)
}

// The names that a run would remove, with the table's first. The scene can't be one of them.
fn earlier_outputs(out: Path, scene_path: Path) -> List<Text> {
  names = io.list_names(out)
  earlier =
    names.filter(name => name == table_name) + names.filter(name => frames.is_file_name(name))
  if earlier.any(name => io.is_same_file(path_in(out, name), scene_path)) {
    fail InvalidScene { message: "the scene has an output's name, and would be overwritten" }
  }

  earlier
}

// An earlier run's frames may be of another site, so they can't stay. Its table goes first, and the
// new one is saved last, so that a folder with a table is complete.
fn clear_earlier_run(out: Path, scene_path: Path) {
  claim never uses files except [files.read, io.remove]
  claim before io.remove(path, _) {
    any io.list_names(_) returned names {
      any name in names {
        path == path_in(out, name) and (name == table_name or frames.is_file_name(name))
      }
    }
  }

  for name in earlier_outputs(out, scene_path) {
    io.remove(path_in(out, name), durable: name == table_name)
  }
}

fn save_frame(frame: Size, trip: Trip, site: Site, described: Scene, built: World, out: Path) {
  spec lobster = built.statue_at(site, described.landmark.height)
  proved require frame < trip.pixels.size
  proved require survey.is_measured(trip, lobster, trip.drive.direction, described, built)
  claim never uses files except [io.save]
  claim before io.save(path, bytes, _) {
    path == path_in(out, frames.file_name(trip.drive.direction, frame))
      and bytes == frames.draw(frame, trip, site, described, built).to_ppm()
  }

  drawn = frames.draw(frame, trip, site, described, built)
  io.save(path_in(out, frames.file_name(trip.drive.direction, frame)), drawn.to_ppm())
}

fn save_frames(best: Finding, described: Scene, built: World, options: Options) {
  proved require best.is_measured_in(built, described)

  out = options.out.path()
  stride = options.stride else described.view.frames_per_second
  for trip in [best.outbound, best.inbound] {
    _ = cores.map(frames.to_save(trip, stride), frame => {
      save_frame(frame, trip, best.site, described, built, out)
    })
  }
}

fn save_tables(tables: Str, out: Path) {
  claim never uses files except [io.save]
  claim before io.save(path, bytes, _) {
    path == path_in(out, table_name) and bytes == tables.bytes
  }

  io.save(path_in(out, table_name), tables)
}

// The tables that are saved are the results', followed by any comparison that was made. They come
// after all the frames.
claim before save_tables(tables, _) {
  save_frames returned _ and any report.with_heights(_, _, _) returned written { tables == written }
}

claim before report.with_heights(others, _, rate) {
  any results.find(described, _, _) returned found {
    others == report.tables(found, described) and rate == described.view.frames_per_second
  }
}

claim before report.with_heights(_, compared, _) {
  if compared is some(shown) {
    any comparison.make(_, _, _, _) returned made { identical(made, shown) }
  }
}

fn publish(tables: Str, best: Finding, described: Scene, built: World, options: Options) {
  proved require best.is_measured_in(built, described)

  out = options.out.path()
  io.make_folders(out)
  _lock = io.lock("{out}/")  // Two runs at once would mix their frames.
  clear_earlier_run(out, options.scene.path())
  save_frames(best, described, built, options)
  save_tables(tables, out)
  io.write_stdout(tables)
}

fn run(options: Options) {
  claim before results.find(_, _, most_trees) { identical(most_trees, options.most_trees) }

  // The heights are compared just if they're asked for, and no folder is changed until they pass.
  claim before clearance.check_heights(tried, checked, _) {
    options.heights is some(listed) and identical(tried, listed.columns(checked.landmark.height))
  }

  claim before report.with_heights(_, compared, _) {
    (compared is none) == (options.heights is none)
  }

  claim before publish(_, _, _, _, _) {
    options.heights is none or clearance.check_heights returned _
  }

  described = read_scene(options.scene.path())

  // A scene that would be overwritten is told so first. Trouble with the folder is reported later.
  _ = earlier_outputs(options.out.path(), options.scene.path()) catch io.Error(_) { [] }
  clearance.check_road(described)
  built = World(described)
  clearance.check_lanes(described, built)
  columns = options.heights.map(listed => listed.columns(described.landmark.height))
  if columns is some(tried) { clearance.check_heights(tried, described, built) }

  found = results.find(described, built, options.most_trees)
  compared = columns.map(tried => comparison.make(tried, found.ranked, described, built))
  rate = described.view.frames_per_second
  tables = report.with_heights(report.tables(found, described), compared, rate)
  best = found.ranked[0]
  publish(tables, best.finding, described, best.cleared(built) else built, options)
}

// Prints the message on standard error, with any control characters escaped, and returns the code.
fn report_error(exit_code: u8, message: Str) -> u8 {
  io.report(exit_code, "over-the-hill: {system.unquoted_line(message)}")
}

fn main() -> u8 {
  options = cli.read<Options>("over-the-hill", reject_repeats: true) catch e {
    return cli.report(e)
  }

  run(options) catch failure {
    return match failure {
      InvalidScene(invalid) => report_error(2, invalid.message)
      io.Error(unwritten) => report_error(3, "{unwritten}")
    }
  }

  0
}
