// Pruning beside other processes, while any of them freezes or dies and the power fails.
import tasks
import server/scenarios { CommandResult, power_loss, run_command }
import ./helpers {
  ballot_files, decided_in, files_in, freeze, kill, last_keyed_step, last_prune_step, last_step,
  messages, printed, records_of, remove_all, with_group,
}

const prune = "repair --prune a b c"

fn prune_all() {
  expect run_command(prune).exit_code == 0
  expect ballot_files().is_empty()
}

test "a proposer may sleep through a rival's decision and its pruning" with scenarios {
  set_time_limit(120s)
  step = each(1..=last_step)
  with_group(() => {
    (frozen, meanwhile) = freeze("propose -c frozen a b", step, () => {
      other = run_command("propose -c other b c")
      prune_all()
      other
    })

    other = meanwhile else return
    expect frozen.exit_code == 0 and frozen.stderr == ""
    lines = [frozen.stdout, other.stdout].sorted()
    expect run_command("log a b c") == printed(lines.join(""))
    prune_all()
  })
}

test "nor does it decide anew if its folders then lose the records" with scenarios {
  set_time_limit(120s)
  step = each(1..=last_step)
  with_group(() => {
    (frozen, meanwhile) = freeze("propose -c frozen a b", step, () => {
      _ = run_command("propose -c other b c")
      prune_all()
      for path in files_in("/decided/").filter(path => not path.starts_with("c/")) {
        remove_all(path)
      }

      run_command("log c").stdout
    })

    list = meanwhile else return
    expect list.contains(frozen.stdout)
    expect run_command("log a b c") == printed(list)
  })
}

test "a reader may sleep through the pruning of the ballots that it's reading" with scenarios {
  set_time_limit(120s)
  command = each("log", "inspect", "find -k k")
  step = each(1..=last_keyed_step)
  with_group(() => {
    _ = run_command("propose -k k -c x a b")
    remove_all("/decided/")
    (frozen, _) = freeze("{command} a b", step, prune_all)
    shown = if command == "inspect" { decided_in(frozen.stdout) } else { copy frozen.stdout }
    expect CommandResult { ..frozen, stdout: shown } == printed("1 \"x\" key k\n")
    expect not frozen.stdout.contains(" failed: ")
  })
}

test "a frozen prune holds up no proposer and no other prune" with scenarios {
  set_time_limit(120s)
  step = each(1..=last_prune_step)
  with_group(() => {
    _ = run_command("propose -c x a b c")
    (frozen, meanwhile) = freeze(prune, step, () => {
      start = Clock.monotonic()
      expect run_command("propose -c y a b c") == printed("2 \"y\"\n")
      expect Clock.monotonic() - start < 1s
      prune_all()
      _ = tasks.sleep(1m)
    })

    // The freeze may cost the repair one folder, which a majority's answers leave no second try.
    if frozen.stdout.contains("Every folder is up to date") {
      expect frozen.exit_code == 0 and frozen.stderr == ""
    } else {
      expect frozen.exit_code == 1 and ["a", "b", "c"].any(folder => {
        frozen.stderr == messages("{folder} didn't answer in time\nnot every folder was repaired")
      })
    }

    if meanwhile is not none { expect files_in("/pruned/2").size == 6 }
  })
}

test "a prune whose visit runs out of time goes on in the next one" with scenarios {
  set_time_limit(120s)
  step = each(1..=last_prune_step)
  with_group(() => {
    _ = run_command("propose -c x a b c")
    (frozen, _) = freeze(prune, step, () => tasks.sleep(1s))
    expect frozen == printed(
      "Every folder is up to date, with 1 entry.\nPruned the ballots up to position 1.\n"
    )
    expect ballot_files().is_empty()
  })
}

fn check_answers() {
  for command in ["log b c", "find -k k a c"] {
    expect run_command(command) == printed("1 \"x\" key k\n")
  }
}

test "wherever a prune is killed, no ballot goes before its records last, and no answer changes"
    with scenarios {
  set_time_limit(120s)
  has_power_cut = each(false, true)
  step = each(1..=last_prune_step)
  with_group(() => {
    _ = run_command("propose -k k -c x a b")
    ballots = ballot_files()
    kill(prune, step)
    has_begun = ballot_files() != ballots or not files_in("/pruned/").is_empty()
    if has_power_cut { power_loss() }
    if has_begun {
      expect ["a", "b", "c"].all(folder => records_of(folder).size == 1)
    }

    check_answers()
    expect run_command("find -k free a b") == CommandResult { exit_code: 4 }
    prune_all()
    check_answers()
  })
}

test "the records of a proposer that was killed are made to last before they're relied on"
    with scenarios {
  set_time_limit(120s)
  step = each(1..=last_step)
  with_group(() => {
    kill("propose -c x a b", step)
    if not run_command(prune).stdout.contains("Pruned") { return }
    power_loss()
    for folder in ["a", "b", "c"] { expect run_command("log {folder}").stdout == "1 \"x\"\n" }
    expect ballot_files().is_empty()
  })
}

const majorities: List<Text> = ["a b", "b c", "a c"]

test "rivals agree beside two prunes, whatever fails" with scenarios {
  set_time_limit(120s)
  with_group(() => {
    first = run_command("propose -c first a b")
    (results, _) = simulate(
      () => tasks.all(
        () => tasks.map_index(3, i => run_command("propose -c p{i} {majorities[i]}")),
        () => tasks.map([0ms, 200ms], delay => {
          _ = tasks.sleep(delay)
          run_command(prune)
        }),
      )
    )

    power_loss()
    expect run_command("propose -c end a b c").exit_code == 0
    prune_all()
    list = run_command("log a b c")
    expect list.exit_code == 0 and list.stdout.starts_with(first.stdout)
    for i, result in results {
      expect list.stdout.contains(result.stdout)
      expect list.stdout.count("p{i}") <= if result.exit_code == 1 { 0 } else { 1 }
    }
  })
}
