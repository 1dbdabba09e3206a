import shlex
import server/scenarios { CommandResult, run_command }
import ./helpers { all_files, printed, stopped, with_tool }

test "a wrong command line exits with 2" with scenarios {
  with_tool(() => {
    expect run_command(each("", "init", "vote a", "--timeout 0s init a")).exit_code == 2
    expect run_command("--help").stdout.contains("usage")
  })
}

// Proposes "first", and then an argument that has exactly these bytes.
fn propose_bytes(command: [u8]) -> CommandResult {
  option = "--command={system.decode_file_name(command)}"
  run_command(shlex.join(["propose", "-c", "first", option, "a", "b"]))
}

const not_text = "command 2 isn't UTF-8 text"

test "a command in Latin-1 is refused before anything is proposed" with scenarios {
  helpers.with_group(() => {
    files = all_files()
    expect propose_bytes(['c', 'a', 'f', 0xe9]) == stopped(2, not_text)
    expect all_files() == files
  })
}

test "a character that the runtime uses as an escape is decided as it was given" with scenarios {
  helpers.with_group(
    () => expect propose_bytes("\u{10FEFF}") == printed("1 \"first\"\n2 \"\u{10FEFF}\"\n")
  )
}
