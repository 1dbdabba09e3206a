// Helpers for the tests that run the real program on a simulated machine.
import io
import sim
import tasks
import server/scenarios {
  CommandResult, HostProcess, main_host, read_file, remove_file, run_command, start_command,
  write_file,
}
import ./main

pub fn with_tool(scene: fn()) { scenarios.run(main.main, autostart: false, scene) }

// Runs a scene on a new group of the folders a, b and c.
pub fn with_group(scene: fn()) {
  with_tool(() => {
    expect run_command("init a b c") == printed("Made a group of 3 folders.\n")
    scene()
  })
}

pub fn printed(stdout: Str) -> CommandResult { CommandResult { stdout } }

// What's printed on standard error for some lines of messages.
pub fn messages(lines: Str) -> Text { lines.lines().map(line => "agree: {line}\n").join("") }

pub fn stopped(exit_code: Int, lines: Str) -> CommandResult {
  CommandResult { exit_code, stderr: messages(lines) }
}

pub const is_emptied = "is empty or has lost its label, so it can't vote until it's rebuilt"

pub fn empty(folder: Str) {
  for path in all_files().keys().filter(path => path.starts_with("{folder}/")) { remove_file(path) }
}

pub fn copy_files(from: Str, to: Str) {
  for path, contents in all_files() {
    if path.strip_prefix("{from}/") is some(below) { write_file("{to}/{below}", contents) }
  }
}

// Returns the paths that contain `part`.
pub fn files_in(part: Str) -> List<Text> { all_files().keys().filter(path => path.contains(part)) }

pub fn all_files() -> Map<Text, List<u8>> {
  var files = Map<Text, List<u8>>()
  main_host().edit_disk(disk => files = copy disk.files)
  files
}

pub fn remove_all(part: Str) {
  for path in files_in(part) { remove_file(path) }
}

// Removes both copies of a folder's ballot files for a position.
pub fn remove_ballots(folder: Str, position: Int) {
  for path in files_in("/ballots/{position}/") + files_in("/mirror/{position}/") {
    if path.starts_with("{folder}/") { remove_file(path) }
  }
}

// Returns the records in a folder, in order of their names. A draft isn't one.
pub fn records_of(folder: Str) -> List<Text?> {
  files_in("/decided/")
    .filter(path => path.starts_with("{folder}/") and not path.contains("/.draft-"))
    .sorted()
    .map(path => read_file(path))
}

pub fn ballot_files() -> List<Text> { files_in(".claim") + files_in(".offer") }

// Returns the path for another file among a folder's ballots for position 1.
pub fn ballot_file(folder: Str, name: Str) -> Text {
  sibling = files_in("/ballots/1/").filter(path => path.starts_with("{folder}/"))[0]
  "{sibling.cut_last('/').0}/{name}"
}

// Returns the entries that an inspector's report calls decided, as `log` would print them.
pub fn decided_in(report: Str) -> Text {
  report.lines()
    .filter_map(line => {
      (position, entry) = (try line.strip_prefix("Position ")).cut_text(" is decided: ")
      "{position} {try entry}\n"
    })
    .join("")
}

pub fn move(from: Path, to: Path) { main_host().run_function(() => io.rename(from, to)) }

// These are more file operations than any command here makes: plain, with keys, and a prune.
pub const last_step = 400
pub const last_keyed_step = 750
pub const last_prune_step = 900

fn last_step_of(command: Str) -> Int {
  if command.contains("--prune") { return last_prune_step }
  if command.contains(" -k ") { last_keyed_step } else { last_step }
}

// Freezes a command before one of its file operations, and runs `meanwhile` if it got that far.
pub fn freeze<T>(command: Str, step: Int, meanwhile: concurrent fn() -> T) -> (CommandResult, T?) {
  results = sim.pause_at_file_operation(step, 1h, () => run_command(command), _ => meanwhile())
  if step == last_step_of(command) { expect results.1 is none }
  results
}

// Kills a command before one of its file operations, unless it ends first.
pub fn kill(command: Str, step: Int) {
  results = sim.pause_at_file_operation(step, 1h, () => run_command(command), sim.kill)
  if step == last_step_of(command) { expect results.1 is none }
}

pub fn finish(process: HostProcess) -> CommandResult {
  exit_code = process.wait_for_exit(1m) else panic("the command never ended")
  CommandResult { exit_code, stdout: process.stdout(), stderr: process.stderr() }
}

// The process is stopped meanwhile, so that it makes no progress while the disk does the move.
fn move_under(process: HostProcess, from: Path, to: Path) {
  process.signal(:stop)
  move(from, to)
  process.signal(:cont)
}

pub fn unplug_c(process: HostProcess, length: Duration) {
  move_under(process, "c", "away")
  _ = tasks.sleep(length)
  move_under(process, "away", "c")
}

// Runs a command, and unplugs c for a moment once that has its first record.
pub fn with_c_unplugged_briefly(command: Str) -> CommandResult {
  process = start_command(command)
  while records_of("c").is_empty() { _ = tasks.sleep(1ms) }
  unplug_c(process, 50ms)
  finish(process)
}

pub const was_away = "was away for part of this run"
