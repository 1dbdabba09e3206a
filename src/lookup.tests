import server/scenarios { CommandResult, run_command, write_file }
import ./helpers {
  all_files, files_in, messages, printed, records_of, remove_all, remove_ballots, stopped,
  with_group,
}

const vent = "1 \"vent\" key v1\n"

test "a run can be repeated whole, and adds only what's new" with scenarios {
  with_group(() => {
    both = "{vent}2 \"vent\" key V1\n"
    expect run_command("propose -k v1 -c vent --key V1 -c vent a b") == printed(both)
    expect run_command("propose -c vent b c") == printed("3 \"vent\"\n")
    files = all_files()
    expect run_command("propose -c vent -c vent -k v1 -k V1 b c") == printed(both)
    expect all_files() == files
    expect run_command("propose -k -x -c new -k v1 -c vent a c")
      == printed("4 \"new\" key -x\n{vent}")
  })
}

test "a key with another text stops the run, and earlier commands stand" with scenarios {
  with_group(() => {
    _ = run_command("propose -k v1 -c vent a b")
    expect run_command("propose -k v2 -c x -k v1 -c seal -k v3 -c y b c") == CommandResult {
      exit_code: 4,
      stdout: "2 \"x\" key v2\n",
      stderr: messages("key v1 belongs to another command, at position 1"),
    }

    expect run_command("log a b") == printed("{vent}2 \"x\" key v2\n")
  })
}

test "wrong keys are refused before anything is proposed" with scenarios {
  bad_key = "a key has to be 1 to 64 ASCII letters, digits or ._:-"
  (keys, message) = each(
    ("-k v1 -k a/b", bad_key),
    ("-k v1 -k ''", bad_key),
    ("-k v1", "give one key for each command, or none"),
    ("-k v1 -k v2 -k v3", "give one key for each command, or none"),
    ("-k v1 -k v1", "key v1 is given twice"),
  )

  with_group(() => {
    files = all_files()
    expect run_command("propose -c x -c x {keys} a b") == stopped(2, message)
    expect all_files() == files
  })
}

test "a cancel takes one good key" with scenarios {
  with_group(() => {
    files = all_files()
    expect run_command("cancel {each("", "-k a/b", "-k v1 -k v2", "-k v1 -k v1")} a b").exit_code
      == 2
    expect all_files() == files
  })
}

test "a cancel takes a free key for good, and comes too late for a command" with scenarios {
  with_group(() => {
    _ = run_command("propose -k v1 -c vent a b")
    cancelled = "2 cancel of key v2\n"
    for folders in ["b c", "a c", "c"] {
      expect run_command("cancel -k v2 {folders}") == printed(cancelled)
      expect run_command("cancel --key v1 {folders}")
        == CommandResult { exit_code: 4, stdout: vent }
      expect run_command("propose -k v2 -c fire {folders}")
        == stopped(4, "key v2 belongs to a cancel, at position 2")
    }

    expect run_command("log a b") == printed(vent + cancelled)
  })
}

fn unknown(reason: Str, key: Str) -> CommandResult {
  stopped(1, "{reason}; it isn't known whether key {key} is free")
}

test "a minority finds what it has, and adds nothing" with scenarios {
  with_group(() => {
    _ = run_command("propose -k v1 -c vent a b")
    expect run_command("propose -k v1 -c vent a") == printed(vent)
    expect run_command("propose -k v1 -c seal a").exit_code == 4
    expect run_command("propose -k v1 -c vent c")
      == unknown("position 1 needs 2 of its 3 folders, so the list may be longer", "v1")
  })
}

test "a key whose record is gone is recovered from the ballots" with scenarios {
  folders = each("a b", "b c")
  gone = each("/decided/1", "/decided/")
  with_group(() => {
    proposed = run_command("propose -k v1 -c vent -k v2 -c seal a b")
    remove_all(gone)
    expect run_command("propose -k v1 -c vent -k v2 -c seal {folders}") == proposed
    expect records_of("b").size == 2
    expect run_command("propose -k v3 -c x {folders}") == printed("3 \"x\" key v3\n")
  })
}

// Damages every record of a position, and removes its ballots.
fn lose(position: Int) {
  for path in files_in("/decided/{position}") { write_file(path, "junk") }
  for folder in ["a", "b", "c"] { remove_ballots(folder, position) }
}

test "after an entry is lost no key is free, but the others are still found" with scenarios {
  lost = each([1], [2], [3], [1, 2], [2, 3])
  with_group(() => {
    lines = run_command("propose -k v1 -c x -k v2 -c x -k v3 -c x a b c").stdout.lines()
    for position in lost { lose(position) }
    files = all_files()
    expect run_command("cancel -k v4 a b c")
      == unknown("position {lost[0]} has lost its record", "v4")
    for number in 1..=4 {
      expect run_command("propose -k v{number} -c x a b c")
        == if number == 4 or lost.has(number) {
          unknown("position {lost[0]} has lost its record", "v{number}")
        } else {
          printed("{lines[number - 1]}\n")
        }
    }

    expect all_files() == files
  })
}
