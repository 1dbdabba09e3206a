import json
import tasks
import server/scenarios {
  CommandResult, read_file, remove_file, run_command, set_disk_fault, wait_for, write_file,
}
import ./helpers {
  all_files, ballot_file, files_in, freeze, last_step, messages, move, printed, records_of,
  remove_ballots, stopped, with_group,
}
import ./seal { seal, unseal }

fn contents_of(folder: Str) -> List<(Text, List<u8>)> {
  all_files()
    .filter_map((path, contents) => (copy try path.strip_prefix("{folder}/"), copy contents))
    .sorted()
}

// Makes a second group, whose list is longer, and returns the files of its folder d.
fn make_strangers() -> List<(Text, List<u8>)> {
  _ = run_command("init d e f")
  _ = run_command("propose -c theirs -c theirs d e")
  contents_of("d")
}

test "another group's folder that turns up in the middle of a run is neither believed nor written"
    with scenarios {
  set_time_limit(120s)
  step = each(1..=last_step)
  with_group(() => {
    theirs = make_strangers()
    (frozen, moved) = freeze("propose -c ours a b late", step, () => move("d", "late"))
    if moved is none { return }
    expect contents_of("late") == theirs
    outcomes = [
      stopped(2, "a and late belong to different groups"),
      CommandResult { stdout: "1 \"ours\"\n", stderr: messages("late belongs to another group") },
      CommandResult { stdout: "1 \"ours\"\n", stderr: messages("late is missing") },
    ]
    expect outcomes.has(frozen)
    expect run_command("log a b") == printed(frozen.stdout)
  })
}

test "two groups aren't mixed by a run that began without any folder" with scenarios {
  step = each(1..=20)
  with_group(() => {
    _ = make_strangers()
    records = records_of("d")
    (frozen, moved) = freeze("propose -c ours x y", step, () => {
      move("a", "x")
      move("d", "y")
    })

    if moved is none { return }
    expect frozen.exit_code != 0 and frozen.stdout == ""
    expect records_of("x").is_empty() and records_of("y") == records
  })
}

// Runs a command while b hangs for longer than one timeout, but not for two.
fn with_b_slow_to_wake(command: Str) -> CommandResult {
  set_disk_fault(:stalled("b"))
  (result, _) = tasks.all(
    () => run_command(command),
    () => {
      _ = tasks.sleep(3s)
      set_disk_fault(:ok)
    },
  )

  result
}

test "a folder that's needed gets a second chance, and no third" with scenarios {
  with_group(() => {
    set_disk_fault(:stalled("b"))
    start = Clock.monotonic()
    expect run_command("propose -c x a b") == stopped(1, """
      b didn't answer in time
      position 1 needs 2 of its 3 folders; the proposal won't be decided
      """)
    expect Clock.monotonic() - start < 5s

    expect with_b_slow_to_wake("propose -c y a b") == printed("1 \"y\"\n")
  })
}

test "a replaced folder's answer doesn't cost a voter its second chance" with scenarios {
  with_group(() => {
    _ = run_command("rebuild --into new a b")
    result = with_b_slow_to_wake("log a b c")
    expect (result.exit_code, result.stdout) == (0, "1 rebuild of folder 3\n")
  })
}

type Bystander = replaced | has_damaged_ballot

test "no command gives up on a voter's first timeout because of a folder that can't vote"
    with scenarios {
  bystander = each(Bystander.all)
  (command, expected) = each(
    ("log", "1 "),
    ("inspect", "which are a majority"),
    ("propose -c y", " \"y\"\n"),
    ("rebuild --into spare", "votes as folder 3"),
  )

  with_group(() => {
    _ = run_command("propose -c x a b c")
    match bystander {
      :replaced => _ = run_command("rebuild --into new a b")
      :has_damaged_ballot => {
        // This is at the first open position. A rebuild wouldn't find a folder that's lost.
        if command.starts_with("rebuild") { return }
        write_file(ballot_file("c", "2-7.offer").replace("/ballots/1/", "/ballots/2/"), "junk")
      }
    }

    result = with_b_slow_to_wake("{command} a b c")
    expect result.exit_code == 0 and result.stdout.contains(expected)
  })
}

test "a folder that has answered again is forgiven its timeout" with scenarios {
  with_group(() => {
    set_disk_fault(:stalled("b"))
    (result, _) = tasks.all(
      () => run_command("propose {"-c x ".repeat(20)} a b"),
      () => {
        _ = tasks.sleep(3s)
        set_disk_fault(:ok)
        wait_for(1s, () => not records_of("b").is_empty())
        set_disk_fault(:stalled("b"))
        _ = tasks.sleep(3s)
        set_disk_fault(:ok)
      },
    )

    expect (result.exit_code, result.stdout.lines().size) == (0, 20)
  })
}

test "damage is still reported after the folder has answered again" with scenarios {
  with_group(() => {
    _ = run_command("propose -c x a b c")
    for path in files_in("/decided/") { remove_file(path) }
    damaged = ballot_file("c", "2-7.offer")
    write_file(damaged, "junk")
    expect run_command("propose -c y a b c") == CommandResult {
      stdout: "2 \"y\"\n",
      stderr: messages("c has a damaged file, {damaged.trim_prefix("c/")}"),
    }
  })
}

test "a folder that can't be synced counts as failed, even for a reader" with scenarios {
  with_group(() => {
    set_disk_fault(:error)
    result = run_command("{each("log", "inspect")} a b c")
    expect result.exit_code == 1
      and result.stderr.ends_with("none of the folders has a readable label\n")
  })
}

test "a damaged last record doesn't hide a gap before it" with scenarios {
  with_group(() => {
    _ = run_command("propose -c x -c y -c z a b")
    for path in files_in("/decided/1") { remove_file(path) }
    for folder in ["a", "b"] { remove_ballots(folder, 1) }
    for path in files_in("/decided/3") { write_file(path, "junk") }
    expect run_command("log a b") == stopped(1, "position 1 has lost its record")
    expect run_command("propose -c next a b") == printed("4 \"next\"\n")
  })
}

test "records that differ only in their voters contradict each other" with scenarios {
  with_group(() => {
    _ = run_command("propose -c x a b")
    path = files_in("/decided/1")[0]
    real = unseal<Decision>(read_file(path) else "") else panic("the record is whole")
    write_file(path, seal(json.decode<Decision>(json.encode(real).replace("[", "[7,"))))
    expect run_command("propose -c y a b")
      == stopped(1, "the records of position 1 contradict each other")
  })
}
