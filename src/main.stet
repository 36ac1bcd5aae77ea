// carwatch FOLDER
//
// Watches painted cars on their way to the assembly line, until the user quits.
import cli
import io
import screen_io { ScreenIo }
import terminal
import extra/term_ui as ui
import ./app { App }
import ./folder
import ./logs { Ruling }
import ./plant { Count, Plant, Takt, Travel }
import ./screen { Outcome, Request, Screen, unlisted }
import ./view

// Compares the scans in FOLDER with its plan, and says which holding lane to release.
data Options {
  folder: cli.File,
  lanes: Count = 4,     // how many holding lanes there are
  depth: Count = 6,     // how many bodies a lane holds
  takt: Takt = 60s,     // the time from one car to the next
  travel: Travel = 3m,  // the least time from paint to the line
}

Options is cli.Cli { folder as "FOLDER" }

fn Options.plant(self) -> Plant {
  Plant { lanes: @lanes, depth: @depth, takt: @takt, travel: @travel }
}

// How long the program has to finish after a signal such as SIGTERM.
const time_to_stop = 5s
const read_interval = 500ms

fn catch_up(path: Path, edit app: App, edit screen: Screen) {
  screen.read_failure = none
  folder.read_logs(path, edit app) catch e { screen.read_failure = "{e}" }
  app.refresh(Clock.now())
  screen.are_notices_current = folder.are_notices_current(path, app)
}

fn carry_out(path: Path, edit app: App, edit screen: Screen, request: Request) {
  claim if screen.outcome is some(:done(_)) {
    if request is :save_notices {
      folder.save_notices returned _
    } else {
      folder.save_ruling returned _
    }
  }

  // The logs may have grown since the screen was drawn.
  catch_up(path, edit app, edit screen)
  if screen.read_failure is not none {
    screen.outcome = :failed("Not saved, since the logs couldn't be read.")
    return
  }

  outcome = match request {
    :save_notices => save_notices(path, app)
    :decide(ruling) => decide(path, app, ruling)
  }

  catch_up(path, edit app, edit screen)
  screen.report(app, request, outcome)
}

fn save_notices(path: Path, app: App) -> Outcome {
  claim if result is :done(_) { folder.save_notices returned _ }

  folder.save_notices(path, app) catch e { return :failed("Not saved: {e}") }
  :done("Saved notice-seats.txt and notice-dashboards.txt.")
}

fn decide(path: Path, app: App, ruling: Ruling) -> Outcome {
  claim before folder.save_ruling(_, _, saved, _) {
    saved == ruling and app.floor.is_owed(saved.slot)
  }

  claim before folder.save_ruling(_, _, saved, _) {
    any row in app.forecast.watch_list { row.slot == saved.slot }
  }

  claim if result is :done(_) { folder.save_ruling returned _ }

  if not app.is_listed(ruling.slot) { return unlisted(app, ruling.slot) }

  car = app.car_name(ruling.slot)
  folder.save_ruling(path, app.plan, ruling, app.now) catch e {
    if not folder.may_have_ruling(path, app.plan, ruling, app.now) {
      return :failed("Not saved: {e}")
    }

    return :in_doubt("The decision on {car} may be in force, but a power loss could undo it: {e}")
  }

  match ruling.decision {
    :skip => :done("Acknowledged that {car} is skipped.")
    :cancel => :done("Canceled {car}.")
  }
}

// Takes over the terminal, runs the view until it ends, and then puts the terminal back.
fn run_on_screen(path: Path, edit app: App) -> ui.Ending {
  var screen = Screen {}
  catch_up(path, edit app, edit screen)
  (ending, received) = terminal.full_screen(time_to_stop, tty => with ScreenIo = tty.io() {
    ui.run_without_undo(view: (edit provider) => with ui.View = edit provider {
      if ui.every("logs", read_interval) { catch_up(path, edit app, edit screen) }
      view.show(app, edit screen)
      app.keep_named_lane()  // This needs no handler, since it does nothing the second time.
      if screen.request.take() is some(request) { carry_out(path, edit app, edit screen, request) }
    })
  })

  // If a signal stopped the program, it exits by that signal once main has returned.
  if received is some(signal) { Signals.exit_with_signal(signal) }
  ending
}

fn main() -> u8 {
  options = cli.read<Options>("carwatch") catch e { return cli.report(e) }
  path = options.folder.path()
  plan = folder.read_plan(path) catch e { return io.report(1, "carwatch: can't use plan.csv: {e}") }
  var app = App.new(plan, options.plant())
  folder.read_logs(path, edit app) catch e { return io.report(1, "carwatch: can't read {e}") }

  ending = run_on_screen(path, edit app) catch e {
    return io.report(1, "carwatch: can't use the terminal: {e}")
  }

  match ending {
    :quit => 0
    :interrupted => 130  // as a shell reports Ctrl-C
  }
}
