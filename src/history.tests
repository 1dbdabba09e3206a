import server/scenarios { CommandResult, run_command, write_file }
import ./helpers {
  all_files, ballot_file, files_in, messages, printed, remove_all, stopped, with_group,
}

test "any majority shows the whole list, and no file changes" with scenarios {
  with_group(() => {
    expect run_command("log a b c") == printed("")
    _ = run_command("propose -c x a b")
    _ = run_command("propose -c y b c")
    files = all_files()
    expect run_command("log {each("a b", "a c", "b c", "c b a")}") == printed("1 \"x\"\n2 \"y\"\n")
    expect all_files() == files
  })
}

test "a list that's longer than a batch reads back" with scenarios {
  with_group(() => {
    proposed = run_command("propose {"-c x ".repeat(batch_size + 2)} a b")
    expect proposed.stdout.lines().size == batch_size + 2
    expect run_command("log a b") == proposed
  })
}

test "a minority shows what it knows, and says that there may be more" with scenarios {
  with_group(() => {
    _ = run_command("propose -c x a b c")
    expect run_command("log a") == CommandResult {
      exit_code: 1,
      stdout: "1 \"x\"\n",
      stderr: messages("position 2 needs 2 of its 3 folders, so the list may be longer"),
    }
  })
}

test "ballots stand in for a record only where a majority confirms them" with scenarios {
  with_group(() => {
    _ = run_command("propose -c x a b")
    remove_all("/decided/")
    expect run_command("log a b") == printed("1 \"x\"\n")
    expect run_command("log a c")
      == CommandResult { stderr: messages("position 1 has an offer, and is still open") }
  })
}

test "an offer that was outbid is open, until a repair settles it" with scenarios {
  with_group(() => {
    _ = run_command("propose -c x a b")
    remove_all("/decided/")
    write_file(ballot_file("a", "2-7.claim"), "")
    expect run_command("log a b")
      == CommandResult { stderr: messages("position 1 has an offer, and is still open") }
    expect run_command("repair a b").stdout.starts_with("Settled 1 \"x\".\n")
    expect run_command("log a b") == printed("1 \"x\"\n")
  })
}

test "a folder with a damaged ballot file confirms nothing, since that may be a higher ballot"
    with scenarios {
  with_group(() => {
    _ = run_command("propose -c x a b")
    remove_all("/decided/")
    write_file(ballot_file("a", "2-7.offer"), "junk")
    expect run_command("log a b")
      == stopped(1, "position 1 needs 2 of its 3 folders, so the list may be longer")
    expect run_command("log a b c")
      == CommandResult { stderr: messages("position 1 has an offer, and is still open") }
  })
}

test "a gap in the records isn't taken for the end of the list" with scenarios {
  with_group(() => {
    _ = run_command("propose -c x -c y a b")
    for path in files_in("/decided/1") { write_file(path, "junk") }
    expect run_command("log a c") == stopped(1, "position 1 has lost its record")
  })
}
