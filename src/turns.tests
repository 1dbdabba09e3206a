// Rivals that never stop, and how they share the list.
import tasks
import server/scenarios { run_command, start_command }
import ./helpers { finish, with_group }

// Proposes `count` commands, so many to a run, and returns their positions.
fn positions_won(count: Int, run_length: Int, key_prefix: Text? = none) -> List<Int> {
  var positions = List<Int>()
  while positions.size < count {
    options = List.filled_by(run_length, i => {
      if key_prefix is some(prefix) { "-c x -k {prefix}-{positions.size + i}" } else { "-c x" }
    })

    result = run_command("propose {options.join(" ")} a b c")
    expect result.exit_code == 0
    positions.extend(result.stdout.lines().filter_map(line => line.cut(' ').0.to_int()))
  }

  positions
}

test "neither of two long runs shuts the other out" with scenarios {
  with_group(() => {
    rivals = tasks.map_index(2, _ => positions_won(40, run_length: 40))
    for positions in rivals { expect positions.count(position => position <= 40) >= 8 }
  })
}

// A command's turn comes before this many other entries have passed it.
const most_passed = 12

fn check_turns(has_keys: Bool) {
  run_lengths = each([1, 1, 1], [30, 30, 30], [1, 30, 30], [1, 1, 30], [5, 1, 30])
  stagger = each(0ms, 7ms, 50ms, 130ms)
  with_group(() => {
    rivals = tasks.map_index(3, index => {
      _ = tasks.sleep(stagger * index)
      positions_won(30, run_lengths[index], if has_keys { "r{index}" } else { none })
    })

    // All three were competing until the first of them had finished.
    contested = rivals.filter_map(positions => positions.last()).min() else panic("there are three")
    for positions in rivals {
      expect 5 * positions.count(position => position <= contested) >= contested
      for index, position in positions {
        expect position - (positions.get(index - 1) else 0) - 1 <= most_passed
      }
    }
  })
}

test "three rivals take turns, whenever they start and however long their runs are" with scenarios {
  set_time_limit(120s)
  check_turns(has_keys: false)
}

test "so do three rivals with keys" with scenarios {
  set_time_limit(120s)
  check_turns(has_keys: true)
}

test "a run goes back to its full speed once its rival is frozen" with scenarios {
  set_time_limit(120s)
  command = "propose {"-c x ".repeat(30)} a b c"
  moment = 1s + 37ms * each(0..20)
  with_group(() => {
    start = Clock.monotonic()
    _ = run_command(command)
    alone = Clock.monotonic() - start

    frozen = start_command(command)
    running = start_command(command)
    _ = tasks.sleep(moment)
    frozen.signal(:stop)
    expect running.wait_for_exit(alone + 2s) == 0
    frozen.signal(:cont)
    expect finish(frozen).exit_code == 0
  })
}

test "a proposer that has met nobody lately doesn't rest" (ballot: Duration, was_outbid: Bool) {
  var turns = Turns()
  expect turns.take_rest() == 0s
  turns.note_ballot(ballot)
  if was_outbid { _ = turns.take_pause(longest: 1h) } else { turns.note_decision(is_own: false) }
  for _ in 0..3 {
    turns.note_decision(is_own: true)
    expect 0s < turns.take_rest() <= 500ms
  }

  turns.note_decision(is_own: true)
  expect turns.take_rest() == 0s
}

test "each lost position raises the first bid, and shortens the pause again" {
  var turns = Turns()
  for round in 1..=3 {
    expect turns.first_round() == round
    for limit in [4ms, 8ms, 16ms, 20ms] {
      expect limit / 2 <= turns.take_pause(longest: 20ms) < limit
    }

    turns.note_decision(is_own: false)
  }

  turns.note_decision(is_own: true)
  expect turns.first_round() == 1
}
