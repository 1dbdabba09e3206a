import server/scenarios { read_file_bytes, run_command }
import ./helpers { all_files, stopped, with_group, with_tool }
import ./seal { unseal }

fn label_of(folder: Str) -> Label {
  unseal<Label>(read_file_bytes("{folder}/label") else []) else panic("{folder} has no label")
}

test "init labels each folder as one of the founders" with scenarios {
  with_group(() => {
    labels = ["a", "b", "c"].map(folder => label_of(folder))
    for label in labels {
      expect label.founders == labels.map(each_label => each_label.id)
    }
  })
}

test "init refuses a folder that has a label, and writes nothing" with scenarios {
  with_group(() => {
    files = all_files()
    expect run_command("init d c") == stopped(2, "c already has a label")
    expect all_files() == files
  })
}

test "init refuses one folder under two names" with scenarios {
  with_tool(() => {
    expect run_command("init a b ./a") == stopped(2, "a and ./a are the same folder")
    expect all_files().is_empty()
  })
}
