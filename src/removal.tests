// A folder that's being emptied, as by `rm -rf`, while the others go on.
import server/scenarios { remove_file, run_command }
import ./helpers { files_in, printed, remove_all, with_group }

// Decides "one" in a and b, as a proposer does that's killed before it writes any record.
fn decide_one_without_records() {
  _ = run_command("propose -c one a b")
  remove_all("/decided/")
  expect run_command("log a b") == printed("1 \"one\"\n")
}

test "a removal that has only taken an offer doesn't free its position" with scenarios {
  with_group(() => {
    decide_one_without_records()
    remove_file(files_in(".offer").filter(path => path.starts_with("b/"))[0])
    expect run_command("propose -c two b c") == printed("2 \"two\"\n")
  })
}
