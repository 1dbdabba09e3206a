import io
import server/scenarios { CommandResult, main_host, run_command, write_file }
import ./helpers {
  all_files, ballot_file, ballot_files, empty, files_in, is_emptied, printed, remove_all,
  remove_ballots, stopped, with_group, with_tool,
}

fn up_to_date(entries: Int) -> Text {
  "Every folder is up to date, with {entries.with_noun("entry", "entries")}.\n"
}

fn pruned(last: Int) -> Text {
  "{up_to_date(last)}Pruned the ballots up to position {last}.\n"
}

test "the ticket's session" with scenarios {
  with_group(() => {
    expect run_command("repair --prune a b c") == printed(up_to_date(0))
    expect run_command("propose -k v1 -c vent -k v2 -c seal a b")
      == printed("1 \"vent\" key v1\n2 \"seal\" key v2\n")
    expect run_command("repair --prune a b")
      == CommandResult { ..stopped(1, "folder 3 is absent"), stdout: up_to_date(2) }
    expect run_command("repair --prune a b c") == printed("Copied 2 records to c.\n{pruned(2)}")
    expect run_command("inspect a b c") == printed("""
      Position 1 is decided: "vent" key v1
        Its decision is on record in a, b, c.
      Position 2 is decided: "seal" key v2
        Its decision is on record in a, b, c.
      Position 3 is open
        No ballot has begun in the 3 folders that can vote, which are a majority.
      Folders
        a votes as folder 1.
        b votes as folder 2.
        c votes as folder 3.

      """)
    expect run_command("propose -k v1 -c vent -k v3 -c open b c")
      == printed("1 \"vent\" key v1\n3 \"open\" key v3\n")
    expect run_command("repair --prune c b a") == printed("Copied 1 record to a.\n{pruned(3)}")
    expect ballot_files().is_empty()
  })
}

test "it takes all of a counted position's files and no others, and can be run again"
    with scenarios {
  with_group(() => {
    _ = run_command("propose {"-c x ".repeat(10)} a b c")
    _ = run_command("propose -c unfinished a")
    for name in ["junk", ".draft-1", "deep/junk"] { write_file(ballot_file("b", name), "junk") }
    kept = all_files().filter((path, _) => {
      path.split('/').get(3)?.to_int() is not some(1..=10) or path.contains("/decided/")
    })

    expect kept.keys().any(path => path.ends_with(".claim"))
    for _ in 0..2 {
      expect run_command("repair --prune a b c") == printed(pruned(10))
      expect all_files().keys().filter(path => not path.ends_with("/pruned/10")).sorted()
        == kept.keys().sorted()
    }

    box = files_in("/mirror/intact").sorted()[0].trim_suffix("/intact")
    main_host().run_function(
      () => expect io.Folder.open_to_read(".").list_names(box) == ["11", "intact", "pruned"]
    )
  })
}

test "no file changes on an empty list, without the option, or if a folder is absent or fails"
    with scenarios {
  with_group(() => {
    blank = all_files()
    _ = run_command("repair --prune a b c")
    expect run_command("repair --prune b c")
      == CommandResult { ..stopped(1, "folder 1 is absent"), stdout: up_to_date(0) }
    expect all_files() == blank

    _ = run_command("propose -c x a b c")
    if each(true, false) { empty("c") }
    files = all_files()
    for folders in ["a", "a b gone", "a b ./b"] {
      repaired = run_command("repair {folders}")
      expect repaired.exit_code != 0 and run_command("repair --prune {folders}") == repaired
    }

    expect run_command("repair --prune a b").exit_code == 1
    _ = run_command("repair a b c")
    expect all_files() == files
  })
}

test "each absent voter is named" with scenarios {
  with_tool(() => {
    _ = run_command("init a b c d e")
    _ = run_command("propose -c x a b c d e")
    expect run_command("repair --prune e c a") == CommandResult {
      ..stopped(1, "folder 2 is absent\nfolder 4 is absent"),
      stdout: up_to_date(1),
    }
  })
}

test "it needs a rebuilt folder, and not the one that was replaced" with scenarios {
  with_group(() => {
    _ = run_command("propose -c x a b c")
    _ = run_command("rebuild --into new a b")
    expect run_command("repair --prune a b").stderr == "agree: folder 3 is absent\n"
    _ = run_command("repair a b c new")  // This copies a record to c, and then names it.
    expect run_command("repair --prune a b c new") == run_command("repair a b c new")
    expect files_in("/pruned/").is_empty()
    expect run_command("repair --prune a b new") == printed(pruned(2))
    expect ballot_files().all(path => path.starts_with("c/"))
  })
}

test "a pruned group can be rebuilt" with scenarios {
  with_group(() => {
    _ = run_command("propose -c x a b c")
    _ = run_command("repair --prune a b c")
    empty("b")
    expect run_command("repair --prune a b c")
      == stopped(1, "b {is_emptied}\nnot every folder was repaired")
    expect run_command("rebuild --into b a c").exit_code == 0
    expect run_command("propose -c y b c") == printed("3 \"y\"\n")
    expect run_command("log a b") == printed("1 \"x\"\n2 rebuild of folder 2\n3 \"y\"\n")
  })
}

test "an offer that it settles is pruned too" with scenarios {
  with_group(() => {
    _ = run_command("propose -c x a b")
    remove_all("/decided/")
    remove_ballots("b", 1)
    copied = ["a", "b", "c"].map(folder => "Copied 1 record to {folder}.\n").join("")
    expect run_command("repair --prune a b c") == printed("Settled 1 \"x\".\n{copied}{pruned(1)}")
    expect ballot_files().is_empty() and run_command("log c b") == printed("1 \"x\"\n")
  })
}

test "a folder that fails during the removal is named, and a second run finishes" with scenarios {
  with_group(() => {
    _ = run_command("propose -c x -c y a b c")
    position = files_in("/mirror/2/").filter(path => path.starts_with("b/"))[0].cut_last('/').0
    main_host().edit_disk(disk => disk.denied = [copy position])
    result = run_command("repair --prune a b c")
    expect (result.exit_code, result.stdout) == (1, up_to_date(2))
    expect result.stderr.starts_with("agree: b failed: ")
      and result.stderr.ends_with("\nagree: not every folder was pruned\n")
    expect ballot_files().all(path => path.starts_with(position))

    main_host().edit_disk(disk => disk.denied = [])
    expect run_command("repair --prune a b c") == printed(pruned(2))
    expect ballot_files().is_empty()
  })
}
