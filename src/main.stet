// over-the-hill SCENE
//
// Prints how many seconds of warning each site in the scene gives.
import cli
import io
import system
import ./report
import ./scene { InvalidScene }
import ./survey
import ./world { World }

// Drives a road in both directions, and ranks the sites for a roadside landmark by how long drivers
// see it before the turnoff.
data Options {
  scene: cli.File,  // the road, what's beside it and the sites, as JSON
}

Options is cli.Cli { scene as "SCENE" }

// The ways that a run can fail. Each one holds the message for the user.
type Failure = bad_input(Text) | write_failed(Text)

fn run(options: Options) {
  described = scene.parse(io.read(options.scene.path())) catch e {
    fail Failure.bad_input(match e {
      InvalidScene(invalid) => invalid.message
      io.Error(unreadable) => "{unreadable}"
    })
  }

  findings = survey.run(described, World(described))
  io.write_stdout(report.tables(findings, described)) catch e { fail Failure.write_failed("{e}") }
}

// Prints the message on standard error, with any control characters escaped, and returns the code.
fn report_error(exit_code: u8, message: Str) -> u8 {
  io.report(exit_code, "over-the-hill: {system.unquoted_line(message)}")
}

fn main() -> u8 {
  options = cli.read<Options>("over-the-hill") catch e { return cli.report(e) }
  run(options) catch failure {
    return match failure {
      :bad_input(message) => report_error(2, message)
      :write_failed(message) => report_error(3, message)
    }
  }

  0
}
