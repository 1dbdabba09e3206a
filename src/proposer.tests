import server/scenarios { CommandResult, read_file, run_command, set_disk_fault, write_file }
import ./helpers {
  empty, files_in, is_emptied, messages, printed, remove_all, stopped, with_group, with_tool,
}

const no_majority = "position 1 needs 2 of its 3 folders; the proposal won't be decided"

test "commands are numbered in order, even equal ones" with scenarios {
  with_group(() => {
    expect run_command("propose -c 'open valve' a b c") == printed("1 \"open valve\"\n")
    expect run_command("propose -c x -c x c a b") == printed("2 \"x\"\n3 \"x\"\n")
    expect run_command("propose -c 'two\nlines' -c '' a b c")
      == printed("4 \"two\\nlines\"\n5 \"\"\n")
  })
}

test "any majority is enough" with scenarios {
  with_group(() => {
    expect run_command("propose -c x a b") == printed("1 \"x\"\n")
    expect run_command("propose -c y b c") == printed("2 \"y\"\n")
    expect run_command("propose -c z a gone c")
      == CommandResult { stdout: "3 \"z\"\n", stderr: messages("gone is missing") }
  })
}

test "a minority decides nothing, and its proposal is never adopted" with scenarios {
  with_group(() => {
    expect run_command("propose -c x a") == stopped(1, no_majority)
    expect run_command("propose -c y a b c") == printed("1 \"y\"\n")
  })
}

test "a group of any size needs more than half of its folders" with scenarios {
  size = each(1..=6)
  named = each(1..=size)
  folders = ["a", "b", "c", "d", "e", "f"]
  with_tool(() => {
    _ = run_command("init {folders[..size].join(" ")}")
    needed = [1, 2, 2, 3, 3, 4][size - 1]
    expect run_command("propose -c x {folders[..named].join(" ")}")
      == if named >= needed {
        printed("1 \"x\"\n")
      } else {
        stopped(1, "position 1 needs {needed} of its {size} folders; the proposal won't be decided")
      }
  })
}

test "an emptied folder can't vote" with scenarios {
  with_group(() => {
    empty("b")
    expect run_command("propose -c x a b") == stopped(1, "b {is_emptied}\n{no_majority}")
    expect run_command("propose -c x b")
      == stopped(1, "b {is_emptied}\nnone of the folders has a readable label")
  })
}

test "an offer that one folder remembers is adopted" with scenarios {
  with_group(() => {
    _ = run_command("propose -c first a b")
    remove_all("/decided/")
    expect run_command("propose -c second b c") == printed("2 \"second\"\n")
    expect files_in("/decided/1").map(path => read_file(path)?.contains("first")) == [true, true]
  })
}

test "a hung folder delays a run by one timeout" with scenarios {
  with_group(() => {
    set_disk_fault(:stalled("b"))
    start = Clock.monotonic()
    expect run_command("propose -c x -c y a b c")
      == CommandResult { stdout: "1 \"x\"\n2 \"y\"\n", stderr: messages("b didn't answer in time") }
    expect Clock.monotonic() - start < 3s
    expect run_command("propose -c z b c").exit_code == 1
  })
}

test "one folder can't be named twice, nor one from another group" with scenarios {
  with_group(() => {
    expect run_command("propose -c x a ./a")
      == stopped(2, "a and ./a are the same folder, or copies")
    _ = run_command("init d e f")
    expect run_command("propose -c x a d") == stopped(2, "a and d belong to different groups")
  })
}

test "a folder with a damaged label is left out" with scenarios {
  with_group(() => {
    write_file("a/label", "junk")
    expect run_command("propose -c x a b")
      == stopped(1, "a has a damaged file, label\n{no_majority}")
  })
}
