// A folder that has pruned a position has forgotten its votes there, and has only the record.
import server/scenarios { CommandResult, run_command, write_file }
import ./helpers { files_in, printed, remove_all, remove_ballots, stopped, with_group }

// Leaves the folders as a prune does.
fn prune(folders: [Str], last: Int) {
  for folder in folders {
    for marker in files_in("/intact").filter(path => path.starts_with("{folder}/")) {
      write_file(marker.replace("intact", "pruned/{last}"), "")
    }

    for position in 1..=last { remove_ballots(folder, position) }
  }
}

// Returns the path of a folder's record, as a message has it.
fn record_in(folder: Str, position: Int) -> Text {
  files_in("/decided/{position}").filter_map(path => copy try path.strip_prefix("{folder}/"))[0]
}

test "a pruned position whose records are lost isn't decided again" with scenarios {
  with_group(() => {
    _ = run_command("propose -c x a b c")
    prune(["a", "b"], 1)
    records = ["a", "b"].map(folder => record_in(folder, 1))
    for path in ["a/{records[0]}", "b/{records[1]}"] {
      if each(true, false) { remove_all(path) } else { write_file(path, "junk") }
    }

    expect run_command("propose -c y a b") == stopped(1, """
      a has a damaged file, {records[0]}
      b has a damaged file, {records[1]}
      position 1 needs 2 of its 3 folders; the proposal won't be decided
      """)
    expect run_command("repair a b c").exit_code == 0
    expect run_command("propose -c y a b") == printed("2 \"y\"\n")
  })
}

test "no command takes pruned positions without records for the end of the list" with scenarios {
  with_group(() => {
    _ = run_command("propose -k j -c x -k k -c y -k l -c z a b c")
    prune(["a", "b", "c"], 3)
    for position in [2, 3] { remove_all("/decided/{position}") }
    lost = "position 2 has lost its record"
    expect run_command("log a b c")
      == CommandResult { ..stopped(1, lost), stdout: "1 \"x\" key j\n" }
    expect run_command("repair a b c") == stopped(1, lost)
    for command in ["find", "cancel", "propose -c y"] {
      expect run_command("{command} -k k a b c")
        == stopped(1, "{lost}; it isn't known whether key k is free")
    }

    expect run_command("inspect a b").stdout.starts_with("""
      Position 1 is decided: "x" key j
        Its decision is on record in a, b.
      Position 2 has lost its record
        Its ballots were pruned in a, b, so it was decided, but these files don't prove how.
      Position 3 has lost its record
        Its ballots were pruned in a, b, so it was decided, but these files don't prove how.
      Position 4 is open
      """)
  })
}

test "a majority that hasn't pruned a position can still recover its record" with scenarios {
  with_group(() => {
    _ = run_command("propose -c x a b c")
    prune(["a"], 1)
    remove_all("/decided/")
    expect run_command("log a b c") == printed("1 \"x\"\n")
    expect run_command("repair a b c").exit_code == 0
    expect run_command("log a b") == printed("1 \"x\"\n")
  })
}

test "find doesn't deny a key that one folder has pruned and all have no record of" with scenarios {
  with_group(() => {
    _ = run_command("propose -k j -c x a b")
    _ = run_command("propose -k k -c y a c")
    prune(["a"], 2)
    remove_all("/decided/")
    expect run_command("find -k k {each("a b", "a c", "b c", "a b c")}").exit_code == 1
  })
}
