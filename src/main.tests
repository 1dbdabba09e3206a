import server/scenarios { run_command }
import ./helpers { with_tool }

test "a wrong command line exits with 2" with scenarios {
  with_tool(() => {
    expect run_command(each("", "init", "vote a", "--timeout 0s init a")).exit_code == 2
    expect run_command("--help").stdout.contains("usage")
  })
}
