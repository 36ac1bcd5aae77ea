// The files in the folder that's being watched. No other module uses the disk.
import io
import ./app { App }
import ./logs { Ruling }
import ./plan { Plan }

pub fn read_plan(folder: Path) -> Plan { Plan.parse(io.read_text("{folder}/plan.csv")) }

// Brings the app up to date with the logs.
pub fn read_logs(folder: Path, edit app: App) {
  app.read_decisions(read_log("{folder}/decisions.log"))
  app.read_scans(read_log("{folder}/scans.log"))
}

// A log doesn't exist until it has its first line.
fn read_log(path: Path) -> List<u8> {
  io.read(path) catch io.Error { reason: :missing, .. } { [] }
}

// The screen stands still while another planner's monitor has the file.
const longest_wait = 2s

// This doesn't change the app, which only learns of a decision by reading it back. So a screen
// never shows one that a restart or another planner wouldn't see.
pub fn save_ruling(folder: Path, plan: Plan, ruling: Ruling, now: Moment) {
  io.update(
    "{folder}/decisions.log",
    wait: longest_wait,
    log => logs.with_ruling(log else [], plan, ruling, now),
  )
}
