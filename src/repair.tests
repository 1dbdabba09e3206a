import tasks
import server/scenarios {
  CommandResult, HostProcess, run_command, set_disk_fault, start_command, write_file,
}
import ./helpers {
  all_files, empty, files_in, finish, is_emptied, messages, move, printed, records_of, remove_all,
  stopped, unplug_c, was_away, with_c_unplugged_briefly, with_group, with_tool,
}

const has_two = "Every folder is up to date, with 2 entries.\n"

test "a proposal brings a returning folder up to date" with scenarios {
  with_group(() => {
    _ = run_command("propose -c x -c y a b")
    expect run_command("propose -c z b c") == printed("3 \"z\"\n")
    expect records_of("c").size == 3 and records_of("c") == records_of("b")
  })
}

test "a long absence doesn't hold up a proposal" with scenarios {
  with_group(() => {
    _ = run_command("propose {"-c x ".repeat(20)} a b")
    set_disk_fault(:slow(100ms))
    expect run_command("propose -c y a b c") == CommandResult {
      stdout: "21 \"y\"\n",
      stderr: messages("some folders are still behind, so run repair"),
    }

    expect run_command("repair a b c").exit_code == 0
    expect records_of("c") == records_of("a")
  })
}

test "repair replaces missing and damaged records, and then has nothing to do" with scenarios {
  with_group(() => {
    _ = run_command("propose -c x -c y a b")
    write_file(files_in("/decided/1")[0], "junk")
    expect run_command("repair a b c").stdout.ends_with("Copied 2 records to c.\n{has_two}")
    for folder in ["a", "b"] { expect records_of(folder) == records_of("c") }
    files = all_files()
    expect run_command("repair a b c") == printed(has_two)
    expect all_files() == files
  })
}

test "repair settles an offer that has lost its record, even in the middle" with scenarios {
  with_group(() => {
    _ = run_command("propose -c x -c y a b")
    remove_all("/decided/1")
    expect run_command("repair a c")
      == printed("Settled 1 \"x\".\nCopied 1 record to a.\nCopied 2 records to c.\n{has_two}")
  })
}

test "repair copies what it can without a majority, and settles nothing" with scenarios {
  with_tool(() => {
    _ = run_command("init a b c d e")
    _ = run_command("propose -c x -c y a b c")
    remove_all("/decided/2")
    expect run_command("repair a d")
      == stopped(1, "position 2 needs 3 of its 5 folders, so the list may be longer")
    expect records_of("d").size == 1 and files_in("/decided/2").is_empty()
  })
}

test "repair leaves an emptied folder alone" with scenarios {
  with_group(() => {
    _ = run_command("propose -c x a b c")
    empty("c")
    expect run_command("repair a b c")
      == stopped(1, "c {is_emptied}\nnot every folder was repaired")
    expect records_of("c").is_empty()
  })
}

test "a folder that was unplugged during a repair isn't called up to date" with scenarios {
  with_group(() => {
    _ = run_command("propose {"-c x ".repeat(10)} a b")
    result = with_c_unplugged_briefly("repair a b c")
    expect records_of("c").size < 10
    expect (result.exit_code, result.stderr)
      == (1, messages("c {was_away}\nnot every folder was repaired"))
  })
}

type Mishap = unplugged | hung

fn Mishap.strike_c(self, process: HostProcess) {
  match self {
    :unplugged => unplug_c(process, 20ms)
    :hung => {
      // The run goes on without c, and asks it again once a hangs too.
      set_disk_fault(:stalled("c"), optional: true)
      _ = tasks.sleep(2s + 30ms)
      set_disk_fault(:stalled("a"), optional: true)
      _ = tasks.sleep(3s)
      set_disk_fault(:ok)
    }
  }
}

test "whenever a folder drops out and comes back, success means that it has every record"
    with scenarios {
  set_time_limit(120s)
  command = each("repair a b c", "rebuild --into c a b")
  mishap = each(Mishap.all)
  moment = 5ms * each(0..=100)
  with_group(() => {
    _ = run_command("propose {"-c x ".repeat(6)} a b")
    if command.starts_with("rebuild") { empty("c") }
    process = start_command(command)
    while files_in("c/label").is_empty() { _ = tasks.sleep(1ms) }
    _ = tasks.sleep(moment)
    if moment == 500ms { expect process.exit_code() == 0 }  // The moments cover the whole run.
    mishap.strike_c(process)
    result = finish(process)

    // A rebuild gives no vote to a folder that lacks an earlier record, however it ends.
    if run_command("log a b").stdout.contains("rebuild") {
      expect records_of("c").starts_with(records_of("a")[..6])
    }

    if result.exit_code != 0 {
      expect result.exit_code == 1 and result.stderr.contains("agree: c ")
      expect run_command(command).exit_code == 0
    }

    // A rebuild doesn't need a, which may hang just before it gets the last record.
    has_left_a = command.starts_with("rebuild")
      and (result.exit_code, result.stderr) == (0, messages("a didn't answer in time"))
    expect records_of("c") == records_of("b")
    expect records_of("a") == records_of("b")
      or (has_left_a and records_of("a") == records_of("b")[..6])
  })
}

test "a folder that takes another's place during a repair isn't called up to date" with scenarios {
  with_tool(() => {
    _ = run_command("init a b c d e")
    _ = run_command("propose {"-c x ".repeat(10)} a b d")
    process = start_command("repair a b c")
    while records_of("c").size < 2 { _ = tasks.sleep(1ms) }
    process.signal(:stop)
    move("c", "away")
    move("e", "c")
    process.signal(:cont)
    result = finish(process)
    expect records_of("c").size < 10
    expect (result.exit_code, result.stderr)
      == (1, messages("c {was_away}\nnot every folder was repaired"))
  })
}
