// A monitor with no terminal and no disk, for the tests of the screen. Cars and lanes are named
// here as they are in the logs, from K1 and lane 1.
import time
import extra/term_ui as ui
import extra/tui
import ./app { App }
import ./helpers { numbered_plan, start }
import ./logs { Ruling }
import ./plan { Plan }
import ./plant { Count, Plant, Travel }
import ./screen { Screen }
import ./view

pub const up = "\x1b[A"
pub const down = "\x1b[B"
pub const left = "\x1b[D"
pub const right = "\x1b[C"

pub data Setup {
  plan: Plan = numbered_plan(9),
  lanes: Count = 4,
  depth: Count = 6,
  travel: Travel = 3m,
  screen_size: (Size, Size) = (80, 24),
}

// Nine cars, and the program's default options.
pub const usual = Setup {}

// A plant whose lanes fill after a few scans.
pub const small = Setup { plan: numbered_plan(12), lanes: 2, depth: 3, travel: 90s }

pub data Desk {
  setup: Setup,
  app: App,
  session: ui.Session,
  screen: Screen = Screen {},
  // The lines of the two logs, each with its line break.
  scans: List<Text> = [],
  decisions: List<Text> = [],
  now: Moment = start,
}

// Starts a monitor, and gives it any `scans` as `Desk.scan` does.
pub fn Desk.new(setup: Setup, scans: Str = "") -> Desk {
  plant = Plant { lanes: setup.lanes, depth: setup.depth, takt: 60s, travel: setup.travel }
  session = ui.Session.new(setup.screen_size)
  var desk = Desk { setup, app: App.new(setup.plan, plant), session }
  if not scans.is_empty() { desk.scan(scans) }
  desk
}

// Only the logs and the clock outlast a restart.
pub fn Desk.restart(edit self) {
  self = Desk { ..Desk(@setup), scans: @scans, decisions: @decisions, now: @now }
  @read_logs()
}

// Adds scans such as "K1 paint, K1 lane 2" to scans.log, dated `age` ago.
pub fn Desk.scan(edit self, scans: Str, age: Duration = 0s) {
  for scan in scans.split(',') { @scans.push(log_line(@now - age, scan)) }
  @read_logs()
}

// Saves scans.log with these lines, as an editor would, once the screen has shown the old ones.
pub fn Desk.rewrite_log(edit self, take lines: List<Text>) {
  _ = @frame()
  @scans = lines
  @read_logs()
}

// Adds a decision such as "K1 cancel" to decisions.log, as another planner would.
pub fn Desk.decide(edit self, decision: Str) {
  @decisions.push(log_line(@now, decision))
  @read_logs()
}

pub fn log_line(date: Moment, event: Str) -> Text { "{time.format(date)} {event.trim()}\n" }

pub fn Desk.read_logs(edit self) {
  @app.read_scans(@scans.join(""))
  @app.read_decisions(@decisions.join(""))
}

// Returns the screen after the keys, as `Desk.text` does.
pub fn Desk.press(edit self, keys: Str) -> Text {
  _ = @text()
  @session.send_keys(keys)
  @text()
}

pub fn Desk.frame(edit self) -> tui.Frame {
  @app.refresh(@now)
  @session.render((edit provider) => with ui.View = edit provider {
    view.show(@app, edit @screen)
    @app.keep_named_lane()
  })
}

// Returns the screen, with each run of spaces as one.
pub fn Desk.text(edit self) -> Text {
  @frame().text().lines().map(line => line.words().list().join(" ")).join("\n")
}

pub fn Desk.shows_all(edit self, parts: [Text]) -> Bool {
  text = @text()
  parts.all(part => text.contains(part))
}

pub fn Desk.release_line(edit self) -> Text { @text().lines()[1] }

pub fn Desk.entry_line(edit self) -> Text { @text().lines()[2] }

pub fn Desk.highlighted(edit self) -> Text { ui.highlighted_text(@frame()) }

// The decision that's been requested, or else the one that's being asked about.
pub fn Desk.take_ruling(edit self) -> Ruling? {
  if @screen.request.take() is some(:decide(ruling)) { ruling } else { @screen.confirming }
}
