import file_details
import io
import tasks
import server/scenarios {
  CommandResult, main_host, power_loss, read_file, run_command, set_disk_fault, start_command,
  write_file,
}
import ./helpers {
  all_files, copy_files, empty, finish, is_emptied, messages, printed, records_of, stopped,
  was_away, with_c_unplugged_briefly, with_group, with_tool,
}

fn votes_as(folder: Str, number: Int) -> CommandResult {
  printed("{folder} is up to date, and votes as folder {number}.\n")
}

test "a rebuilt folder has every record, and votes" with scenarios {
  with_group(() => {
    _ = run_command("propose -c x a b c")
    empty("b")
    expect run_command("rebuild --into b {each("a c", "a b c")}") == votes_as("b", 2)
    expect records_of("b") == records_of("a")
    expect run_command("rebuild --into b a c") == votes_as("b", 2)
    expect run_command("propose -c y b c") == printed("3 \"y\"\n")
    expect run_command("log a b") == printed("1 \"x\"\n2 rebuild of folder 2\n3 \"y\"\n")
  })
}

test "a rebuild can be run again when the target is listed under another name" with scenarios {
  with_group(() => {
    _ = run_command("propose -c one a b")
    empty("b")
    for _ in 0..2 {
      expect run_command("rebuild --into b/ a b c") == votes_as("b/", 2)
    }

    expect run_command("rebuild --into b/ b ./b b a c") == votes_as("b/", 2)
    expect run_command("propose -c two a b ./b")
      == stopped(2, "b and ./b are the same folder, or copies")
  })
}

// Makes links, which give b more names.
fn link_to_b() {
  main_host().run_function(() => {
    io.make_folders("deep/down")
    file_details.make_symlink("b", "link")
    file_details.make_symlink("..", "deep/up")
    file_details.make_symlink("deep/down", "down")
  })
}

const names_of_b: List<Text> = ["b", "b/", "./b", "b/.", "/here/b", "a/../b", "deep/up/b", "link"]

type Target = voting | emptied | missing | damaged

// Returns how two rebuilds in a row end, and the list after them.
fn rebuild_twice(target: Target, arguments: Str) -> List<CommandResult> {
  main_host().run_function(() => {
    for name in io.list_names(".") { io.remove_tree("./{name}") }
  })

  _ = run_command("init a b c")
  _ = run_command("propose -c one a b")
  link_to_b()
  match target {
    :voting => {}
    :emptied => empty("b")
    :missing => main_host().run_function(() => io.remove_tree("b"))
    :damaged => write_file("b/label", "junk")
  }

  [run_command("rebuild {arguments}"), run_command("rebuild {arguments}"), run_command("log a c")]
}

test "listing the target, under any name, changes nothing" with scenarios {
  set_time_limit(120s)
  target = each(Target.all)
  into = each("b", "b/", "./b", "link")
  listed = each(names_of_b)
  others = each("a c", "a")
  with_tool(() => {
    var expected = rebuild_twice(target, "--into {into} {others}")

    // A link that leads nowhere is no name for b, unless the rebuild goes on to make b.
    if target is :missing and (into == "link") != (listed == "link") {
      for edit result in expected[..2] {
        if result.exit_code != 0 { result.stderr.insert(0, messages("{listed} is missing")) }
      }
    }

    expect rebuild_twice(target, "--into {into} {listed} {others}") == expected
  })
}

test "a name that only looks like the target's is another folder" with scenarios {
  with_group(() => {
    link_to_b()
    listed = each("down/../b", "deep/b", "b/b", "bb")
    if each(true, false) { main_host().run_function(() => io.remove_tree("b")) }
    expect run_command("rebuild --into b a c {listed}")
      == CommandResult { ..votes_as("b", 2), stderr: messages("{listed} is missing") }
  })
}

test "a rebuild refuses a copy of a listed folder, and any other folder named twice"
    with scenarios {
  with_group(() => {
    _ = run_command("propose -c one a b")
    copy_files("b", "x")
    expect run_command("rebuild --into x a b c")
      == stopped(2, "b and x are the same folder, or copies")
    expect run_command("rebuild --into b/ a b x")
      == stopped(2, "x and b/ are the same folder, or copies")
    expect run_command("rebuild --into b/ a ./a b c")
      == stopped(2, "a and ./a are the same folder, or copies")
  })
}

test "a hung folder delays a rebuild by one timeout" with scenarios {
  with_tool(() => {
    _ = run_command("init a b c d e")
    set_disk_fault(:stalled("e"))
    start = Clock.monotonic()
    expect run_command("--timeout 1m rebuild --into b/ a b c d e")
      == CommandResult { ..votes_as("b/", 2), stderr: messages("e didn't answer in time") }
    expect Clock.monotonic() - start < 70s
  })
}

test "the list outlives all of the first folders" with scenarios {
  with_group(() => {
    _ = run_command("propose -c x a b")
    for index, folder in ["a", "b", "c"] {
      empty(folder)
      expect run_command("rebuild --into {folder} a b c") == votes_as(folder, index + 1)
    }

    expect run_command("propose -c y a c") == printed("5 \"y\"\n")
    expect run_command("log a b").stdout.starts_with("1 \"x\"\n2 rebuild of folder 1\n")
  })
}

// Decides "one" in a and b, and then puts b back as it was before, with its label.
fn make_b_forget() {
  copy_files("b", "backup")
  _ = run_command("propose -c one a b")
  empty("b")
  copy_files("backup", "b")
}

// README.md warns of this. If it ever becomes detectable, change the warning along with this test.
test "a folder that's restored from a copy breaks agreement" with scenarios {
  with_group(() => {
    make_b_forget()
    expect run_command("propose -c two b c") == printed("1 \"two\"\n")
    expect run_command("log a b c") == stopped(1, "the records of position 1 contradict each other")
  })
}

test "such a folder does no harm if it's emptied and rebuilt first" with scenarios {
  with_group(() => {
    make_b_forget()
    empty("b")
    expect run_command("propose -c two b c").exit_code == 1
    expect run_command("rebuild --into b a c") == votes_as("b", 2)
    expect run_command("propose -c two b c") == printed("3 \"two\"\n")
    expect run_command("log b c") == printed("1 \"one\"\n2 rebuild of folder 2\n3 \"two\"\n")
  })
}

test "a replaced folder that turns up again has no vote" with scenarios {
  with_group(() => {
    expect run_command("rebuild --into new a b") == votes_as("new", 3)
    expect run_command("propose -c x b c") == stopped(1, """
      c can't vote, since it has been replaced or its rebuild isn't finished
      position 2 needs 2 of its 3 folders; the proposal won't be decided
      """)
  })
}

const cant_vote = "can't vote, since it has been replaced or its rebuild isn't finished"

test "a folder that has no vote is named, even when the others are a majority" with scenarios {
  with_group(() => {
    _ = run_command("rebuild --into new a b")
    expect run_command("propose -c x a b c")
      == CommandResult { stdout: "2 \"x\"\n", stderr: messages("c {cant_vote}") }
    expect run_command("repair a b c") == stopped(1, "c {cant_vote}\nnot every folder was repaired")
  })
}

test "without a majority, a rebuild writes nothing" with scenarios {
  with_group(() => {
    _ = run_command("propose -c x a b c")
    empty("b")
    empty("c")
    files = all_files()
    expect run_command("rebuild --into c --number 3 a b").exit_code == 1
    expect all_files() == files
  })
}

test "the lost folder has to be clear" with scenarios {
  with_tool(() => {
    _ = run_command("init a b c d e")
    gone = "new is missing"
    expect run_command("rebuild --into new a b c d e") == stopped(2, "{gone}\nno folder is lost")
    expect run_command("rebuild --into new a b c")
      == stopped(2, "{gone}\nseveral folders are absent, so choose one with --number")
    expect run_command("rebuild --into new --number 3 a b c")
      == stopped(2, "{gone}\nfolder 3 isn't lost")
    expect run_command("rebuild --into new --number 6 a b c")
      == stopped(2, "{gone}\nthere's no folder 6")
    expect run_command("rebuild --into new --number 5 a b c") == votes_as("new", 5)
  })
}

test "a damaged folder has to be emptied first" with scenarios {
  with_group(() => {
    write_file("c/label", "junk")
    expect run_command("rebuild --into c a b")
      == stopped(2, "c has a damaged file, label\nc has to be emptied first")
  })
}

test "a target that hangs isn't taken for a blank one" with scenarios {
  with_group(() => {
    set_disk_fault(:stalled("c"))
    expect run_command("rebuild --into c {each("a b", "a b c")}")
      == stopped(1, "c didn't answer in time\nc couldn't be brought up to date")
    expect run_command("log a b") == printed("")
  })
}

// Freezes a rebuild of the absent folder 3 into d as soon as d has its label, and runs `meanwhile`.
fn rebuild_around(meanwhile: fn()) -> CommandResult {
  process = start_command("--timeout 1h rebuild --into d a b")
  while read_file("d/label") is none and process.exit_code() is none { _ = tasks.sleep(1ms) }
  process.signal(:stop)
  meanwhile()
  process.signal(:cont)
  finish(process)
}

test "a target that fails before it's up to date gets no vote" with scenarios {
  with_group(() => {
    _ = run_command("propose -c x a b")
    expect rebuild_around(() => empty("d"))
      == stopped(1, "d {is_emptied}\nd couldn't be brought up to date")
    expect run_command("log a b") == printed("1 \"x\"\n")
  })
}

test "a target that was unplugged during the copying gets no vote" with scenarios {
  with_group(() => {
    proposed = run_command("propose {"-c x ".repeat(10)} a b")
    empty("c")
    result = with_c_unplugged_briefly("rebuild --into c a b")
    expect records_of("c").size < 10
    expect result == stopped(1, "c {was_away}\nc couldn't be brought up to date")
    expect run_command("log a b") == proposed
  })
}

test "a rebuild that's overtaken doesn't replace its rival's new folder" with scenarios {
  with_group(() => {
    overtaken = rebuild_around(() => expect run_command("rebuild --into e a b") == votes_as("e", 3))
    expect overtaken == stopped(2, "another process has rebuilt folder 3")
    expect run_command("propose -c x a e") == printed("2 \"x\"\n")
  })
}

test "wherever a rebuild is killed, propose and repair name just the folders that can't vote"
    with scenarios {
  set_time_limit(120s)
  command = each("propose -c x", "repair")
  moment = 10ms * each(0..=60)
  with_group(() => {
    process = start_command("rebuild --into new a b")
    _ = tasks.sleep(moment)
    if moment == 600ms { expect process.exit_code() == 0 }  // The moments cover the whole run.
    process.signal(:kill)
    _ = process.wait_for_exit(1m)
    result = run_command("{command} a b c new")

    // A folder has a vote if it makes a majority with a.
    for folder in ["b", "c", "new"] {
      has_vote = run_command("propose -c y a {folder}").exit_code == 0
      expect result.stderr.contains("agree: {folder} ") == not has_vote
    }

    expect result.exit_code == if command == "repair" { 1 } else { 0 }
  })
}

test "whatever interrupts a rebuild, running it again finishes it" with scenarios {
  set_time_limit(120s)
  with_group(() => {
    _ = run_command("propose -c x a b c")
    empty("c")
    _ = simulate(() => run_command("rebuild --into c a b"))
    expect run_command("rebuild --into c a b") == votes_as("c", 3)
    power_loss()  // What the second run found of the first one's work has to last too.
    expect run_command("propose -c y b c") == printed("3 \"y\"\n")
    expect run_command("log a c") == printed("1 \"x\"\n2 rebuild of folder 3\n3 \"y\"\n")
  })
}
