import json
import server/scenarios { CommandResult, read_file, remove_file, run_command, write_file }
import ./helpers { all_files, empty, files_in, printed, remove_all, stopped, with_group }
import ./seal { seal, unseal }
import ./store { Label }

fn label_of(folder: Str) -> Label {
  unseal<Label>(read_file("{folder}/label") else "") else panic("the folder has a label")
}

// Gives a, b and c the records of a list, whose odd positions have the keys k1, k3 and so on.
fn write_records(count: Int) {
  for folder in ["a", "b", "c"] {
    label = label_of(folder)
    for position in 1..=count {
      slot = "\{\"position\":{position},\"voters\":{json.encode(label.founders)}}"
      entry = if position % 2 == 1 {
        "\{\"keyed\":\{\"key\":\"k{position}\",\"text\":\"x\"}}"
      } else {
        "\{\"command\":\{\"id\":{position},\"text\":\"x\"}}"
      }

      decision = json.decode<Decision>("\{\"slot\":{slot},\"entry\":{entry}}")
      write_file("{folder}/store-{label.id}/decided/{position}", seal(decision))
    }
  }
}

fn summaries_of(folder: Str) -> List<Text?> {
  files_in("{folder}/store-{label_of(folder).id}/summaries/").sorted().map(path => read_file(path))
}

fn remove_record(position: Int) {
  for path in files_in("/decided/").filter(path => path.ends_with("/{position}")) {
    remove_file(path)
  }
}

fn line(position: Int) -> CommandResult { printed("{position} \"x\" key k{position}\n") }

fn is_lost(position: Int, key: Str) -> CommandResult {
  stopped(1, "position {position} has lost its record; it isn't known whether key {key} is free")
}

const not_found = CommandResult { exit_code: 4 }

test "the run that ends a page gives every folder its summary" with scenarios {
  (command, entry) = each(("propose -k z -c x", "\"x\" key z"), ("cancel -k z", "cancel of key z"))
  with_group(() => {
    write_records(page_size - 1)
    expect run_command("{command} a b c") == printed("256 {entry}\n")
    keys = List.filled_by(127, i => "\"k{2 * i + 1}\",null,").join("") + `"k255","z"`
    next = "\{\"position\":257,\"voters\":{json.encode(label_of("a").founders)}}"
    for folder in ["a", "b", "c"] {
      expect summaries_of(folder).map(file => copy (file else "").cut('\n').0)
        == ["\{\"keys\":[{keys}],\"next\":{next}}"]
    }

    expect run_command("find -k z c") == printed("256 {entry}\n")
  })
}

type Harm = missing | damaged | misplaced

test "a summary that's lost changes no answer, and comes back" with scenarios {
  set_time_limit(120s)
  harm = each(Harm.all)
  place = each("a/", "c/", "")
  mend = each("repair", "propose -k k513 -c x")
  with_group(() => {
    write_records(2 * page_size + 1)
    expect run_command("repair a b c").exit_code == 0
    [some(_), some(second)] = summaries_of("a") else panic("there are two pages")
    whole = all_files()
    for path in files_in("/summaries/1").filter(path => path.starts_with(place)) {
      match harm {
        :missing => remove_file(path)
        :damaged => write_file(path, (read_file(path) else "").replace("\"k255\"", "\"k254\""))
        :misplaced => write_file(path, second)
      }
    }

    harmed = all_files()
    for position in [1, 255, 257, 513] {
      expect run_command("find -k k{position} a c") == line(position)
    }

    expect run_command("find -k k254 a c") == not_found
    expect all_files() == harmed
    expect run_command("{mend} a b c").exit_code == 0

    // A proposal goes by the files' names, unless it finds no good copy.
    is_mended = mend == "repair" or harm is :missing or place == ""
    expect all_files() == if is_mended { whole } else { harmed }
  })
}

test "a summary stands in for lost records, but never frees a key that they had" with scenarios {
  with_group(() => {
    write_records(page_size + each(0, 1))
    _ = run_command("repair a b c")
    lost = each(1, 255)
    for position in lost..=page_size { remove_record(position) }
    for command in ["find", "cancel", "propose -c x"] {
      expect run_command("{command} -k k255 a b") == is_lost(lost, "k255")
    }

    expect run_command("find -k new a b") == not_found
    expect run_command("cancel -k new a b").stdout.cut(' ').0 is "257" | "258"
  })
}

test "a page that has a gap gets no summary, and later ones don't hide the gap" with scenarios {
  lost = each(1, 255, 256)
  with_group(() => {
    write_records(2 * page_size)
    remove_record(lost)
    for _ in 0..2 {
      expect run_command("cancel -k new a b c") == is_lost(lost, "new")
      expect files_in("/summaries/").map(path => copy path.cut_last('/').1) == ["257", "257", "257"]
      expect run_command("find -k k257 a b") == line(257)
    }
  })
}

test "a rebuilt folder gets the summaries, and a search takes its voters from them" with scenarios {
  with_group(() => {
    write_records(2 * page_size - 1)
    empty("c")
    expect run_command("rebuild --into c a b").exit_code == 0
    expect summaries_of("c").size == 1 and summaries_of("c") == summaries_of("a")

    // The rebuild's own entry ends the second page.
    _ = run_command("repair a b c")
    remove_all("/decided/")
    expect run_command("propose -k k513 -c x b c") == line(513)
  })
}
