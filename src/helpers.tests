// Helpers for the tests that run the real program on a simulated machine.
import server/scenarios { CommandResult, main_host, run_command }
import ./main

pub fn with_tool(scene: fn()) { scenarios.run(main.main, autostart: false, scene) }

// Runs a scene on a new group of the folders a, b and c.
pub fn with_group(scene: fn()) {
  with_tool(() => {
    expect run_command("init a b c") == printed("Made a group of 3 folders.\n")
    scene()
  })
}

pub fn printed(stdout: Str) -> CommandResult { CommandResult { stdout } }

pub fn stopped(exit_code: Int, message: Str) -> CommandResult {
  CommandResult { exit_code, stderr: "agree: {message}\n" }
}

pub fn all_files() -> Map<Text, List<u8>> {
  var files = Map<Text, List<u8>>()
  main_host().edit_disk(disk => files = copy disk.files)
  files
}
