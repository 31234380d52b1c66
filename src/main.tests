// Runs the real main on a simulated machine, for the tests in commands/.
import tasks
import server/scenarios { CommandResult, write_file }
import ./fixtures { Log, Logs }

// Runs the scene on a machine that has these files in its folder `logs`.
pub fn with_logs(logs: Logs, scene: fn()) {
  scenarios.run(main, autostart: false, () => write_logs_and(logs, scene))
}

// The same, on a machine where the program has 2 MB of memory.
pub fn with_logs_in_little_memory(logs: Logs, scene: fn()) {
  scenarios.run(main_in_little_memory, autostart: false, () => write_logs_and(logs, scene))
}

fn main_in_little_memory() -> u8 {
  tasks.isolated(limits: tasks.Limits { memory: 2 << 20 }, () => main()) catch _ { 102 }
}

fn write_logs_and(logs: Logs, scene: fn()) {
  for (name, contents) in logs { write_file("logs/{name}", contents) }

  scene()
}

// Replaces a log partway through a scene.
pub fn write_log(log: Log, contents: [u8]) { write_file("logs/{log.file()}", contents) }

// Replaces a log with these rows, under its usual header.
pub fn write_rows(log: Log, rows: [Text]) { write_log(log, log.with_rows(rows)) }

pub fn refused(message: Str, exit_code: u8 = 1) -> CommandResult {
  CommandResult { exit_code, stderr: "breakage: {message}\n" }
}

// The three kinds of warning.
pub fn cut_off(log: Log) -> Text {
  "breakage: warning: {log.file()} doesn't end with a line break, so it may be cut off\n"
}

pub const no_count =
  "breakage: warning: views.csv has no column called count, so each row is one view."

pub fn unused(revision: Str, template: Str) -> Text {
  "breakage: warning: no rendering used faulty revision {revision} of {template} "
    + "(check its title, and where the renderings end)\n"
}
