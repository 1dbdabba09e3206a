// Several processes with the same key, while they freeze or die and the folders fail.
import tasks
import server/scenarios { CommandResult, power_loss, run_command }
import ./helpers { empty, freeze, last_keyed_step, printed, remove_all, with_group }

// Closes any position that's still open, and returns the lines of the list that have key k.
fn final_lines(folders: Str = "a b c") -> List<Text> {
  expect run_command("propose -c end {folders}").exit_code == 0
  list = run_command("log {folders}")
  expect list.exit_code == 0
  list.stdout.lines().filter(line => line.ends_with(" key k")).map(line => "{line}\n")
}

table Request | command: Str           | entry: Str {
  vent        | "propose -k k -c vent" | "\"vent\" key k\n"
  seal        | "propose -k k -c seal" | "\"seal\" key k\n"
  cancel      | "cancel -k k"          | "cancel of key k\n"
}

// Checks a result against the final list's lines for the key. A run that failed told nothing else.
fn Request.check(self, result: CommandResult, lines: [Text]) {
  expect lines.size <= 1
  if result.exit_code is not 0 | 4 {
    expect result.stdout == "" or lines == [result.stdout]
    expect not result.stderr.contains("won't be decided")
    return
  }

  [line] = lines else panic("the key was said to have an entry")
  is_own = line.ends_with(@entry)
  expect result.exit_code == if is_own { 0 } else { 4 }
  expect result.stdout == if is_own or self is :cancel { copy line } else { "" }
  if result.stdout == "" {
    expect result.stderr.ends_with("at position {line.cut(' ').0}\n")
  }
}

test "a frozen proposer holds up nobody with its key, and is then told the same entry"
    with scenarios {
  set_time_limit(120s)
  rival = each(Request.all)
  step = each(1..=last_keyed_step)
  with_group(() => {
    (frozen, meanwhile) = freeze("{Request.vent.command} a b", step, () => {
      start = Clock.monotonic()
      result = run_command("{rival.command} b c")
      expect Clock.monotonic() - start < 1s
      _ = tasks.sleep(1m)
      result
    })

    other = meanwhile else return
    lines = final_lines()
    expect frozen.exit_code is 0 | 4 and other.exit_code is 0 | 4
    Request.vent.check(frozen, lines)
    rival.check(other, lines)
  })
}

test "a proposer may sleep through a rebuild and the cancel of its key" with scenarios {
  set_time_limit(120s)
  step = each(1..=last_keyed_step)
  with_group(() => {
    (frozen, meanwhile) = freeze("{Request.vent.command} a b", step, () => {
      empty("a")
      expect run_command("rebuild --into a b c").exit_code == 0
      run_command("cancel -k k a c")
    })

    other = meanwhile else return
    lines = final_lines()
    expect other.exit_code is 0 | 4
    Request.vent.check(frozen, lines)
    Request.cancel.check(other, lines)
  })
}

test "a keyed try that loses its majority makes no promise, and can be repeated" with scenarios {
  set_time_limit(120s)
  request = each(Request.vent, Request.cancel)
  step = each(1..=last_keyed_step)
  with_group(() => {
    (frozen, meanwhile) = freeze("{request.command} a b", step, () => empty("a"))
    if meanwhile is none { return }
    expect frozen.exit_code is 0 | 1 | 3
    if frozen.exit_code == 1 {
      expect frozen.stderr.ends_with("it isn't known whether key k is free\n")
        or frozen.stderr.ends_with(
          "this try didn't offer it there, but another with key k may have\n"
        )
    }

    if run_command("find -k k b c").exit_code != 4 { expect frozen.exit_code != 1 }
    expect run_command("{request.command} b c") == printed("1 {request.entry}")
    request.check(frozen, final_lines("b c"))
  })
}

test "find never denies a key that a frozen run has decided, even if its records are lost"
    with scenarios {
  set_time_limit(120s)
  step = each(1..=last_keyed_step)
  with_group(() => {
    _ = freeze("propose -k j -c x -k k -c vent a b", step, () => {
      remove_all("/decided/")
      is_decided = run_command("log a b").stdout.contains("key k")
      expect (run_command("find -k k a b").exit_code == 0) == is_decided
      if is_decided { expect run_command("find -k k b c").exit_code is 1 | 3 }
    })
  })
}

test "a find that rivals overtake can still tell" with scenarios {
  set_time_limit(120s)
  step = each(1..=last_keyed_step)
  with_group(() => {
    _ = run_command("propose -c open a b")
    remove_all("/decided/")
    (frozen, _) =
      freeze("find -k k b c", step, () => { run_command("propose -k j -c x -k k -c vent a b") })

    expect frozen == CommandResult { exit_code: 4 } or frozen == printed("3 \"vent\" key k\n")
  })
}

test "redundant runs all print the same lines" with scenarios {
  with_group(() => {
    options = List.filled_by(5, i => "-k k{i} -c x").join(" ")
    lines = List.filled_by(5, i => "{i + 1} \"x\" key k{i}\n").join("")
    for result in tasks.map_index(4, _ => run_command("propose {options} a b c")) {
      expect result == printed(lines)
    }

    expect run_command("log a b") == printed(lines)
  })
}

const majorities: List<Text> = ["a b", "b c", "a c"]

test "rivals for one key are told one entry, whatever fails" with scenarios {
  set_time_limit(120s)
  requests: List<Request> = [:vent, each(Request.vent, Request.seal), :cancel]
  with_group(() => {
    (results, found) = simulate(
      () => tasks.all(
        () => tasks.map_index(3, i => run_command("{requests[i].command} {majorities[i]}")),
        () => {
          _ = tasks.sleep(250ms)
          run_command("find -k k a b c")
        },
      )
    )

    power_loss()
    again = run_command("{Request.vent.command} b c")
    lines = final_lines()
    expect again.exit_code is 0 | 4
    Request.vent.check(again, lines)
    for i, result in results { requests[i].check(result, lines) }
    expect found.stdout == "" or lines == [found.stdout]
  })
}
