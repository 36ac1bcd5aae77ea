// The files in the folder that's being watched. No other module uses the disk.
import io
import ./app { App }
import ./plan { Plan }

pub fn read_plan(folder: Path) -> Plan { Plan.parse(io.read_text("{folder}/plan.csv")) }

// Brings the app up to date with the logs.
pub fn read_logs(folder: Path, edit app: App) { app.read_scans(read_log("{folder}/scans.log")) }

// A log doesn't exist until it has its first line.
fn read_log(path: Path) -> List<u8> {
  io.read(path) catch io.Error { reason: :missing, .. } { [] }
}
