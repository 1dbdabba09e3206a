// Several processes at once, while they freeze or die and the disk fails.
import sim
import tasks
import server/scenarios { CommandResult, run_command }
import ./helpers { with_group }

// Checks a proposal's result against the final list.
fn check_proposal(list: [Str], text: Str, result: CommandResult) {
  lines = list.filter(line => line.ends_with(" \"{text}\""))
  expect lines.size <= 1
  for reported in result.stdout.lines() { expect lines == [reported] }
  if result.exit_code == 0 { expect lines.size == 1 and result.stdout == "{lines[0]}\n" }
  if result.exit_code == 1 { expect lines.is_empty() }
}

// Closes any position that's still open, and returns the list, which every majority has to show.
fn final_list() -> Text {
  expect run_command("propose -c end a b c").exit_code == 0
  list = run_command("log a b c")
  expect list.exit_code == 0
  list.stdout
}

test "a proposer that's frozen at any file operation holds up nobody, and then finishes"
    with scenarios {
  set_time_limit(120s)
  others = each("a b", "b c")
  step = each(1..=400)
  with_group(() => {
    (frozen, meanwhile) = sim.pause_at_file_operation(
      step,
      1h,
      () => run_command("propose -c frozen a b"),
      _ => {
        start = Clock.monotonic()
        result = run_command("propose -c other {others}")
        expect Clock.monotonic() - start < 1s
        _ = tasks.sleep(1m)
        result
      },
    )

    list = final_list()
    expect frozen.exit_code == 0
    check_proposal(list.lines(), "frozen", frozen)
    if meanwhile is some(other) {
      expect other.exit_code == 0
      check_proposal(list.lines(), "other", other)
    }

    if step == 400 { expect meanwhile is none }  // So every operation was tried.
  })
}

const majorities: List<Text> = ["a b", "b c", "a c"]

test "rivals with different majorities agree, whatever fails" with scenarios {
  with_group(() => {
    results =
      simulate(() => tasks.map_index(3, i => run_command("propose -c p{i} {majorities[i]}")))
    list = final_list()
    for i, result in results { check_proposal(list.lines(), "p{i}", result) }
  })
}
