import server/scenarios { CommandResult, run_command }
import ./helpers {
  all_files, freeze, last_step, messages, move, printed, records_of, stopped, with_group,
}

fn contents_of(folder: Str) -> List<(Text, List<u8>)> {
  all_files()
    .filter_map((path, contents) => (copy try path.strip_prefix("{folder}/"), copy contents))
    .sorted()
}

// Makes a second group, whose list is longer, and returns the files of its folder d.
fn make_strangers() -> List<(Text, List<u8>)> {
  _ = run_command("init d e f")
  _ = run_command("propose -c theirs -c theirs d e")
  contents_of("d")
}

test "another group's folder that turns up in the middle of a run is neither believed nor written"
    with scenarios {
  set_time_limit(120s)
  step = each(1..=last_step)
  with_group(() => {
    theirs = make_strangers()
    (frozen, moved) = freeze("propose -c ours a b late", step, () => move("d", "late"))
    if moved is none { return }
    expect contents_of("late") == theirs
    outcomes = [
      stopped(2, "a and late belong to different groups"),
      CommandResult { stdout: "1 \"ours\"\n", stderr: messages("late belongs to another group") },
      CommandResult { stdout: "1 \"ours\"\n", stderr: messages("late is missing") },
    ]
    expect outcomes.has(frozen)
    expect run_command("log a b") == printed(frozen.stdout)
  })
}

test "two groups aren't mixed by a run that began without any folder" with scenarios {
  step = each(1..=20)
  with_group(() => {
    _ = make_strangers()
    records = records_of("d")
    (frozen, moved) = freeze("propose -c ours x y", step, () => {
      move("a", "x")
      move("d", "y")
    })

    if moved is none { return }
    expect frozen.exit_code != 0 and frozen.stdout == ""
    expect records_of("x").is_empty() and records_of("y") == records
  })
}
