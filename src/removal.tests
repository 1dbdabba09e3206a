// A folder that's being emptied, as by `rm -rf`, while the others go on.
import io
import server/scenarios { main_host, remove_file, run_command, write_file }
import ./helpers {
  copy_files, decided_in, empty, files_in, freeze, last_step, move, printed, remove_all, stopped,
  with_group, with_tool,
}

// Decides "one" in a and b, as a proposer does that's killed before it writes any record.
fn decide_one_without_records() {
  _ = run_command("propose -c one a b")
  remove_all("/decided/")
  expect run_command("log a b") == printed("1 \"one\"\n")
}

test "a removal that has only taken an offer doesn't free its position" with scenarios {
  with_group(() => {
    decide_one_without_records()
    remove_file(files_in(".offer").filter(path => path.starts_with("b/"))[0])
    expect run_command("propose -c two b c") == printed("2 \"two\"\n")
  })
}

fn remove_whole(path: Path, leaves_directories: Bool) {
  if not leaves_directories or io.stat(path)?.kind != :folder { return io.remove_tree(path) }
  for name in io.list_names(path) { remove_whole("{path}/{name}", leaves_directories) }
}

// Tries each point of each removal that finishes one directory before it starts the next. At any
// such point, some of a directory's names are done, and at most one is under way.
fn remove_partly(directory: Path, leaves_directories: Bool) {
  entries = io.list(directory)
  subdirectories = entries.filter(entry => entry.stat.kind == :folder)
  under_way = subdirectories.get(each(0..=subdirectories.size))?.name
  for entry in entries {
    path: Path = "{directory}/{entry.name}"
    if entry.name == under_way {
      remove_partly(path, leaves_directories)
    } else if each(false, true) {
      remove_whole(path, leaves_directories)
    }
  }
}

test "at every point of any removal, a folder either remembers its votes or is named as failed"
    with scenarios {
  set_time_limit(120s)
  leaves_directories = each(false, true)
  is_rebuilt = each(false, true)
  with_group(() => {
    var list = ""
    if is_rebuilt {
      _ = run_command("rebuild --into new a c")
      main_host().run_function(() => io.remove_tree("b"))
      move("new", "b")
      list = "1 rebuild of folder 2\n"
    }

    list += run_command("propose -c one a b").stdout
    position = list.lines().size
    remove_all("/decided/{position}")
    main_host().run_function(() => remove_partly("b", leaves_directories))

    expect list.starts_with(run_command("log b c").stdout)
    result = run_command("propose -c two b c")
    if result.exit_code == 0 {
      expect result == printed("{position + 1} \"two\"\n")
    } else {
      expect (result.exit_code, result.stdout) == (1, "") and result.stderr.starts_with("agree: b ")
    }

    empty("b")
    expect run_command("rebuild --into b a c").exit_code == 0
    expect run_command("log b c").stdout.starts_with(list + result.stdout)
  })
}

test "at every point of any removal, a pruned folder has the record or doesn't vote"
    with scenarios {
  set_time_limit(120s)
  leaves_directories = each(false, true)
  with_group(() => {
    // The replaced folder c has seen nothing, and still has its vote on position 1.
    _ = run_command("rebuild --into new a b")
    expect run_command("repair --prune a b new").exit_code == 0
    main_host().run_function(() => remove_partly("b", leaves_directories))

    expect "1 rebuild of folder 3\n".starts_with(run_command("log b c").stdout)
    result = run_command("propose -c two b c")
    expect (result.exit_code, result.stdout) == (1, "")
    expect run_command("log a new c").stdout == "1 rebuild of folder 3\n"
  })
}

// Removes the files of one of b's directories of ballots, as the start of a removal may.
fn remove_ballots_of_b(is_first: Bool) {
  paths = files_in(".claim").filter(path => path.starts_with("b/")).sorted()
  path = (if is_first { paths.first() } else { paths.last() }) else return
  remove_all("{path.cut_last('/').0}/")
}

test "what a reader or a frozen proposer calls decided outlasts the start of a removal"
    with scenarios {
  set_time_limit(120s)
  is_first = each(true, false)
  step = each(1..=last_step)
  with_group(() => {
    (frozen, meanwhile) = freeze("propose -c frozen a b", step, () => {
      log = run_command("log a b").stdout
      expect decided_in(run_command("inspect a b").stdout) == log
      remove_ballots_of_b(is_first)
      other = run_command("propose -c other b c")
      expect other.exit_code == 0
      [log, other.stdout]
    })

    list = run_command("log a b c")
    expect list.exit_code == 0
    for told in (meanwhile else []) + [frozen.stdout] { expect list.stdout.contains(told) }
  })
}

// Writes a, b and c as the last release left them, with "one" decided in a and b, and no records.
fn write_folders_without_mirrors() {
  offer =
    `{"position":1,"ballot":{"round":1,"proposer":7},"entry":{"command":{"id":5,"text":"one"}}}`
  for (folder, id, checksum) in [
    ("a", 11, "1c500034"),
    ("b", 22, "353bedae"),
    ("c", 33, "2de2b6d8"),
  ] {
    write_file("{folder}/label", "\{\"founders\":[11,22,33],\"id\":{id}}\n{checksum}\n")
    for part in ["ballots", "decided"] { write_file("{folder}/store-{id}/{part}/.keep", "") }
    if folder == "c" { continue }
    write_file("{folder}/store-{id}/ballots/1/1-7.claim", "")
    write_file("{folder}/store-{id}/ballots/1/1-7.offer", "{offer}\n9505af6a\n")
  }
}

test "folders without mirrors still vote, also beside new ones" with scenarios {
  with_tool(() => {
    write_folders_without_mirrors()
    expect run_command("log a b") == printed("1 \"one\"\n")
    expect run_command("propose -c two b c") == printed("2 \"two\"\n")
    expect run_command("rebuild --into ./d b c d")
      == printed("./d is up to date, and votes as folder 1.\n")
    expect run_command("propose -c three c d") == printed("4 \"three\"\n")
    expect files_in("/mirror/").all(path => path.starts_with("d/"))
  })
}

test "folders without mirrors can be pruned as they are" with scenarios {
  with_tool(() => {
    write_folders_without_mirrors()
    expect run_command("repair --prune a b c").stdout.ends_with("up to position 1.\n")
    expect files_in("/ballots/1/").is_empty() and files_in("/mirror/").is_empty()
    expect run_command("propose -c two b c") == printed("2 \"two\"\n")
    expect run_command("log a c") == printed("1 \"one\"\n2 \"two\"\n")
  })
}

test "a copy of a folder without a mirror is refused" with scenarios {
  with_tool(() => {
    write_folders_without_mirrors()
    copy_files("b", "x")
    expect run_command("rebuild --into x a b c")
      == stopped(2, "b and x are the same folder, or copies")
  })
}
