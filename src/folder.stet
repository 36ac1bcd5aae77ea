// The files in the folder that's being watched. No other module uses the disk.
import io
import system
import zone
import ./app { App }
import ./follower { Follower }
import ./logs { Ruling }
import ./notices { Station }
import ./plan { Plan }

pub fn read_plan(folder: Path) -> Plan { Plan.parse(io.read_text("{folder}/plan.csv")) }

// Brings the app up to date with the logs. The scans come first, so that they're followed even if
// the decisions can't be read.
pub fn read_logs(folder: Path, edit app: App) {
  app.read_scans(read_log("{folder}/scans.log", app.scans))
  app.read_decisions(read_log("{folder}/decisions.log", app.decisions))
}

fn read_log(path: Path, follower: Follower) -> List<u8> {
  if follower.has_had_lines() { io.read(path) } else { read_or_empty(path) }
}

// A log or a notice doesn't exist until there's something to put in it.
fn read_or_empty(path: Path) -> List<u8> {
  io.read(path) catch io.Error { reason: :missing, .. } { [] }
}

// The screen stands still while another planner's monitor has the file.
const longest_wait = 2s

// This doesn't change the app, which only learns of a decision by reading it back. So a screen
// never shows one that a restart or another planner wouldn't see.
pub fn save_ruling(folder: Path, plan: Plan, ruling: Ruling, now: Moment) {
  claim if succeeds { io.update returned _ }

  io.update(
    "{folder}/decisions.log",
    wait: longest_wait,
    log => logs.with_ruling(log else [], plan, ruling, now),
  )
}

// A save can fail after its file is in place.
pub fn may_have_ruling(folder: Path, plan: Plan, ruling: Ruling, now: Moment) -> Bool {
  log = read_or_empty("{folder}/decisions.log") catch _ { return true }
  log.contains(logs.with_ruling([], plan, ruling, now))
}

// Each notice is complete, so one that's left over from a failed save is only older than the other.
pub fn save_notices(folder: Path, app: App) {
  claim if succeeds {
    save_notice(station: :seats) returned _ and save_notice(station: :dashboards) returned _
  }

  // The time names its zone, so UTC will do if the machine's own is unknown.
  local = zone.local(system.time_zone()) catch _ { zone.Zone.new_utc() }
  as_of = local.format("%Y-%m-%d %H:%M:%S %Z", app.now)
  for station in Station.all { save_notice(folder, app, station, as_of) }
}

fn save_notice(folder: Path, app: App, station: Station, as_of: Str) {
  claim before io.save(_, contents, _) {
    contents.ends_with(notices.lists_for(station, app.plan, app.forecast.notice_items))
  }

  claim if succeeds { io.save returned _ }

  notice = notices.text(station, app.plan, app.forecast.notice_items, as_of)
  io.save(notice_path(folder, station), notice)
}

// A notice that can't be read is no use to its station, so it needs saving too.
pub fn are_notices_current(folder: Path, app: App) -> Bool {
  for station in Station.all {
    saved = read_or_empty(notice_path(folder, station)) catch _ { return false }
    if not notices.is_current(saved, station, app.plan, app.forecast.notice_items) { return false }
  }

  true
}

fn notice_path(folder: Path, station: Station) -> Path { "{folder}/notice-{station.name}.txt" }
