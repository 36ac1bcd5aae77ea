// carwatch FOLDER
//
// Watches painted cars on their way to the assembly line, until the user quits.
import cli
import io
import screen_io { ScreenIo }
import terminal
import extra/term_ui as ui
import ./app { App }
import ./plan { Plan }
import ./view

// Compares the scans in FOLDER with its plan, and says which holding lane to release.
data Options { folder: cli.File }

Options is cli.Cli { folder as "FOLDER" }

// How long the program has to finish after a signal such as SIGTERM.
const time_to_stop = 5s

// Takes over the terminal, runs the view until it ends, and then puts the terminal back.
fn run_on_screen(app: App) -> ui.Ending {
  (ending, received) = terminal.full_screen(time_to_stop, screen => with ScreenIo = screen.io() {
    ui.run_without_undo(view: (edit provider) => with ui.View = edit provider { view.show(app) })
  })

  // If a signal stopped the program, it exits by that signal once main has returned.
  if received is some(signal) { Signals.exit_with_signal(signal) }
  ending
}

fn main() -> u8 {
  options = cli.read<Options>("carwatch") catch e { return cli.report(e) }
  plan = Plan.parse(io.read_text("{options.folder.path()}/plan.csv")) catch e {
    return io.report(1, "carwatch: can't use plan.csv: {e}")
  }

  ending = run_on_screen(App { plan }) catch e {
    return io.report(1, "carwatch: can't use the terminal: {e}")
  }

  match ending {
    :quit => 0
    :interrupted => 130  // as a shell reports Ctrl-C
  }
}
