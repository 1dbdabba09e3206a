import server/scenarios { CommandResult, run_command, write_file }
import ./helpers {
  all_files, ballot_file, files_in, messages, printed, records_of, remove_all, remove_ballots,
  stopped, with_group,
}

const vent = "1 \"vent\" key v1\n"

test "a run can be repeated whole, and adds only what's new" with scenarios {
  with_group(() => {
    both = "{vent}2 \"vent\" key V1\n"
    expect run_command("propose -k v1 -c vent --key V1 -c vent a b") == printed(both)
    expect run_command("propose -c vent b c") == printed("3 \"vent\"\n")
    files = all_files()
    expect run_command("propose -c vent -c vent -k v1 -k V1 b c") == printed(both)
    expect all_files() == files
    expect run_command("propose -k -x -c new -k v1 -c vent a c")
      == printed("4 \"new\" key -x\n{vent}")
  })
}

test "a key with another text stops the run, and earlier commands stand" with scenarios {
  with_group(() => {
    _ = run_command("propose -k v1 -c vent a b")
    expect run_command("propose -k v2 -c x -k v1 -c seal -k v3 -c y b c") == CommandResult {
      exit_code: 4,
      stdout: "2 \"x\" key v2\n",
      stderr: messages("key v1 belongs to another command, at position 1"),
    }

    expect run_command("log a b") == printed("{vent}2 \"x\" key v2\n")
  })
}

test "wrong keys are refused before anything is proposed" with scenarios {
  bad_key = "a key has to be 1 to 64 ASCII letters, digits or ._:-"
  (keys, message) = each(
    ("-k v1 -k a/b", bad_key),
    ("-k v1 -k ''", bad_key),
    ("-k v1", "give one key for each command, or none"),
    ("-k v1 -k v2 -k v3", "give one key for each command, or none"),
    ("-k v1 -k v1", "key v1 is given twice"),
  )

  with_group(() => {
    files = all_files()
    expect run_command("propose -c x -c x {keys} a b") == stopped(2, message)
    expect all_files() == files
  })
}

test "cancel and find take one good key" with scenarios {
  command = each("cancel", "find")
  keys = each("", "-k a/b", "-k v1 -k v2", "-k v1 -k v1")
  with_group(() => {
    files = all_files()
    expect run_command("{command} {keys} a b").exit_code == 2
    expect all_files() == files
  })
}

test "a cancel takes a free key for good, and comes too late for a command" with scenarios {
  with_group(() => {
    _ = run_command("propose -k v1 -c vent a b")
    cancelled = "2 cancel of key v2\n"
    for folders in ["b c", "a c", "c"] {
      expect run_command("cancel -k v2 {folders}") == printed(cancelled)
      expect run_command("cancel --key v1 {folders}")
        == CommandResult { exit_code: 4, stdout: vent }
      expect run_command("propose -k v2 -c fire {folders}")
        == stopped(4, "key v2 belongs to a cancel, at position 2")
    }

    expect run_command("log a b") == printed(vent + cancelled)
  })
}

fn unknown(reason: Str, key: Str) -> CommandResult {
  stopped(1, "{reason}; it isn't known whether key {key} is free")
}

test "a minority finds what it has, and adds nothing" with scenarios {
  with_group(() => {
    _ = run_command("propose -k v1 -c vent a b")
    expect run_command("propose -k v1 -c vent a") == printed(vent)
    expect run_command("propose -k v1 -c seal a").exit_code == 4
    expect run_command("propose -k v1 -c vent c")
      == unknown("position 1 needs 2 of its 3 folders, so the list may be longer", "v1")
  })
}

test "a key whose record is gone is recovered from the ballots" with scenarios {
  folders = each("a b", "b c")
  gone = each("/decided/1", "/decided/")
  with_group(() => {
    proposed = run_command("propose -k v1 -c vent -k v2 -c seal a b")
    remove_all(gone)
    expect run_command("propose -k v1 -c vent -k v2 -c seal {folders}") == proposed
    expect records_of("b").size == 2
    expect run_command("propose -k v3 -c x {folders}") == printed("3 \"x\" key v3\n")
  })
}

// Damages every record of a position, and removes its ballots.
fn lose(position: Int) {
  for path in files_in("/decided/{position}") { write_file(path, "junk") }
  for folder in ["a", "b", "c"] { remove_ballots(folder, position) }
}

test "after an entry is lost no key is free, but the others are still found" with scenarios {
  lost = each([1], [2], [3], [1, 2], [2, 3])
  with_group(() => {
    lines = run_command("propose -k v1 -c x -k v2 -c x -k v3 -c x a b c").stdout.lines()
    for position in lost { lose(position) }
    files = all_files()
    expect run_command("cancel -k v4 a b c")
      == unknown("position {lost[0]} has lost its record", "v4")
    for number in 1..=4 {
      expected = if number == 4 or lost.has(number) {
        unknown("position {lost[0]} has lost its record", "v{number}")
      } else {
        printed("{lines[number - 1]}\n")
      }

      expect run_command("propose -k v{number} -c x a b c") == expected
      expect run_command("find -k v{number} a b c") == expected
    }

    expect all_files() == files
  })
}

const not_found = CommandResult { exit_code: 4 }
const still_open = CommandResult { exit_code: 3 }

test "the ticket's example" with scenarios {
  with_group(() => {
    second = "2 \"vent\" key v2\n"
    fourth = "4 \"seal\" key V2\n"
    expect run_command("propose -k v1 -c vent -k v2 -c vent a b") == printed(vent + second)
    expect run_command("cancel -k v3 b c") == printed("3 cancel of key v3\n")
    expect run_command("propose -k v2 -c vent -k V2 -c seal -k v3 -c fire -k v4 -c stop a c")
      == CommandResult {
        ..stopped(4, "key v3 belongs to a cancel, at position 3"),
        stdout: second + fourth,
      }

    expect run_command("cancel --key v1 a b c") == CommandResult { exit_code: 4, stdout: vent }
    expect run_command("propose -k v1 -c seal a b c")
      == stopped(4, "key v1 belongs to another command, at position 1")
    expect run_command("find -k v4 b c") == not_found
    expect run_command("find -k V2 c") == printed(fourth)
  })
}

test "find goes by records or ballots, needs a majority to say no, and changes no file"
    with scenarios {
  with_group(() => {
    _ = run_command("propose -k v1 -c vent a b")
    _ = run_command("cancel -k v2 a b")
    remove_all("/decided/{each("1", "2", "")}")
    files = all_files()
    expect run_command("find -k v1 a b") == printed(vent)
    expect run_command("find -k v2 a b") == printed("2 cancel of key v2\n")
    expect run_command("find -k V1 a b") == not_found
    expect run_command("find -k V1 c")
      == unknown("position 1 needs 2 of its 3 folders, so the list may be longer", "V1")
    expect all_files() == files
  })
}

test "find tells an open offer of its key from one of another" with scenarios {
  command = each("propose -k v1 -c vent", "cancel -k v1")
  with_group(() => {
    _ = run_command("{command} a b")
    remove_all("/decided/")
    if each(false, true) { write_file(ballot_file("b", "2-7.claim"), "") }
    expect run_command("find -k v1 b c") == still_open
    expect run_command("find -k v2 b c") == not_found
    expect run_command("find -k v1 b").exit_code == 1
  })
}

fn may_be_longer(key: Str) -> CommandResult {
  unknown("position 1 looks open, but the list may be longer", key)
}

test "find doesn't deny a key that was decided beyond a position that looks open" with scenarios {
  with_group(() => {
    _ = run_command("propose -k v1 -c vent -k v2 -c seal a b")
    remove_all("/decided/")
    if each(false, true) {
      for path in files_in("/2/") { write_file(path, "junk") }
    }

    expect run_command("find -k v2 b c") == may_be_longer("v2")
  })
}

test "nor one that was decided by the voters of a rebuild that looks open" with scenarios {
  with_group(() => {
    _ = run_command("rebuild --into new a b")
    _ = run_command("propose -k v1 -c vent a new")
    remove_all("/decided/")
    expect run_command("find -k v1 b c") == may_be_longer("v1")
  })
}
