// Rivals that never stop, and how they share the list.
import tasks
import server/scenarios { run_command }
import ./helpers { with_group }

// Proposes `count` commands, so many to a run, and returns their positions.
fn positions_won(count: Int, run_length: Int) -> List<Int> {
  var positions = List<Int>()
  while positions.size < count {
    result = run_command("propose {"-c x ".repeat(run_length)} a b c")
    expect result.exit_code == 0
    positions.extend(result.stdout.lines().filter_map(line => line.cut(' ').0.to_int()))
  }

  positions
}

test "neither of two long runs shuts the other out" with scenarios {
  with_group(() => {
    rivals = tasks.map_index(2, _ => positions_won(40, run_length: 40))
    for positions in rivals { expect positions.count(position => position <= 40) >= 8 }
  })
}
