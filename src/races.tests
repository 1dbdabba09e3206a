// Several processes at once, while they freeze or die and the disk fails.
import tasks
import server/scenarios { CommandResult, run_command }
import ./helpers { decided_in, empty, freeze, last_step, move, printed, with_group }

// Checks a proposal's result against the final list.
fn check_proposal(list: Str, text: Str, result: CommandResult) {
  lines = list.lines().filter(line => line.ends_with(" \"{text}\""))
  expect lines.size <= 1
  for reported in result.stdout.lines() { expect lines == [reported] }
  if result.exit_code == 0 { expect lines.size == 1 and result.stdout == "{lines[0]}\n" }
  if result.exit_code == 1 { expect lines.is_empty() }
}

// Closes any position that's still open, and returns the list.
fn final_list(folders: Str = "a b c") -> Text {
  expect run_command("propose -c end {folders}").exit_code == 0
  list = run_command("log {folders}")
  expect list.exit_code == 0
  list.stdout
}

test "a proposer that's frozen at any file operation holds up nobody, and then finishes"
    with scenarios {
  set_time_limit(120s)
  others = each("a b", "b c")
  step = each(1..=last_step)
  with_group(() => {
    (frozen, meanwhile) = freeze("propose -c frozen a b", step, () => {
      start = Clock.monotonic()
      result = run_command("propose -c other {others}")
      expect Clock.monotonic() - start < 1s
      _ = tasks.sleep(1m)
      result
    })

    list = final_list()
    expect frozen.exit_code == 0
    check_proposal(list, "frozen", frozen)
    if meanwhile is some(other) {
      expect other.exit_code == 0
      check_proposal(list, "other", other)
    }
  })
}

test "a proposer may sleep through the loss and rebuild of one of its folders" with scenarios {
  set_time_limit(120s)
  step = each(1..=last_step)
  with_group(() => {
    (frozen, meanwhile) = freeze("propose -c frozen a b", step, () => {
      empty("a")
      expect run_command("rebuild --into a b c").exit_code == 0
      run_command("propose -c other a c")
    })

    list = final_list()
    check_proposal(list, "frozen", frozen)
    if meanwhile is some(other) {
      expect other.exit_code == 0
      check_proposal(list, "other", other)
    }
  })
}

test "a proposer that sleeps through the replacement of every folder catches up from the records"
    with scenarios {
  set_time_limit(120s)
  step = each(1..=last_step)
  with_group(() => {
    (frozen, _) = freeze("propose -c frozen a b", step, () => {
      for request in ["new-c a b", "new-b a new-c", "new-a new-b new-c"] {
        expect run_command("rebuild --into {request}").exit_code == 0
      }

      move("a", "old-a")
      move("new-a", "a")
      move("b", "old-b")
      move("new-b", "b")
    })

    expect frozen.exit_code == 0
    check_proposal(final_list("a b"), "frozen", frozen)
  })
}

test "a proposer that loses its majority says whether its command may yet be decided"
    with scenarios {
  set_time_limit(120s)
  step = each(1..=last_step)
  with_group(() => {
    (frozen, _) = freeze("propose -c frozen a b", step, () => empty("a"))
    expect frozen.exit_code is 0 | 1 | 3
    if frozen.exit_code == 3 {
      expect frozen.stderr.ends_with("the proposal was offered there, and may yet be decided\n")
    }

    check_proposal(final_list("b c"), "frozen", frozen)
  })
}

test "what a reader calls decided halfway through a ballot stays decided" with scenarios {
  set_time_limit(120s)
  step = each(1..=last_step)
  with_group(() => {
    (_, seen) = freeze("propose -c frozen a b", step, () => {
      shown = (run_command("log a b c").stdout, run_command("inspect a b c").stdout)
      _ = run_command("propose -c other b c")
      shown
    })

    (log, report) = seen else return
    expect final_list().starts_with(log)
    expect report.starts_with(
      if log == "" { "Position 1 is open" } else { "Position 1 is decided" }
    )
  })
}

test "a reader may be frozen while the list grows and the voters change" with scenarios {
  set_time_limit(120s)
  command = each("log", "inspect")
  step = each(1..=last_step)
  with_group(() => {
    _ = run_command("propose -c x a b")
    (frozen, _) = freeze("{command} a c", step, () => {
      _ = run_command("propose -c y a b")
      _ = run_command("rebuild --into new a b")
      _ = run_command("propose -c z b new")
    })

    shown = if command == "log" { frozen.stdout } else { decided_in(frozen.stdout) }
    expect shown.starts_with("1 \"x\"\n") and final_list("a b").starts_with(shown)
  })
}

test "a reader that a proposal overtakes doesn't call its position open" with scenarios {
  set_time_limit(120s)
  step = each(1..=last_step)
  with_group(() => {
    (frozen, _) = freeze("log a c", step, () => run_command("propose -c x a b"))
    expect frozen == printed("") or frozen == printed("1 \"x\"\n")
  })
}

test "rivals that start together don't go on outbidding each other" with scenarios {
  with_group(() => {
    results = tasks.map_index(8, i => run_command("propose -c p{i} a b c"))
    list = final_list()
    for i, result in results {
      expect result.exit_code == 0
      check_proposal(list, "p{i}", result)
    }
  })
}

const majorities: List<Text> = ["a b", "b c", "a c"]

test "rivals with different majorities agree, whatever fails" with scenarios {
  set_time_limit(120s)
  with_group(() => {
    results =
      simulate(() => tasks.map_index(3, i => run_command("propose -c p{i} {majorities[i]}")))
    list = final_list()
    for i, result in results { check_proposal(list, "p{i}", result) }
  })
}

test "a folder that's being replaced and its successor can't decide differently" with scenarios {
  set_time_limit(120s)
  with_group(() => {
    (by_old, by_new) = simulate(
      () => tasks.all(
        () => run_command("propose -c old a b"),
        () => {
          _ = run_command("rebuild --into new b c")
          run_command("propose -c new new c")
        },
      )
    )

    list = final_list("a b c new")
    check_proposal(list, "old", by_old)
    check_proposal(list, "new", by_new)
  })
}

test "after two rebuilds at once, just one folder has the lost one's vote" with scenarios {
  set_time_limit(120s)
  with_group(() => {
    results =
      simulate(() => tasks.map(["d", "e"], into => run_command("rebuild --into {into} a b")))
    rebuilds = final_list("a b").count("rebuild of folder 3")
    expect results.count(result => result.exit_code == 0) <= rebuilds
    voting = ["c", "d", "e"].count(folder => run_command("propose -c x a {folder}").exit_code == 0)
    expect voting == 1
  })
}
