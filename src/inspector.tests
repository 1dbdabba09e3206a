import server/scenarios { CommandResult, read_file, run_command, write_file }
import ./helpers {
  all_files, ballot_file, decided_in, empty, files_in, is_emptied, printed, remove_all,
  remove_ballots, stopped, with_group,
}
import ./seal { seal, unseal }

// Decides "x" in a and b, and returns the name of its ballot.
fn decide_x() -> Text {
  _ = run_command("propose -c x a b")
  name = files_in(".offer")[0].cut_last('/').1 else panic("a ballot file is in a folder")
  copy name.trim_suffix(".offer")
}

fn first_lines(count: Int, folders: Str) -> Text {
  run_command("inspect {folders}").stdout.lines().first_items(count).join("\n")
}

test "the report covers each position and each folder, and no file changes" with scenarios {
  with_group(() => {
    ballot = decide_x()
    empty("b")
    files = all_files()
    expect run_command("inspect a b c") == printed("""
      Position 1 is decided: "x"
        Its decision is on record in a.
        Ballot {ballot} was claimed in a.
        Ballot {ballot} offered "x" in a.
      Position 2 is open
        No ballot has begun in the 2 folders that can vote, which are a majority.
      Folders
        a votes as folder 1.
        b {is_emptied}.
        c votes as folder 3.
        Folder 2 is absent.

      """)
    expect all_files() == files
  })
}

test "without records, it reasons from the ballots" with scenarios {
  with_group(() => {
    ballot = decide_x()
    remove_all("/decided/")
    expect first_lines(2, "a b c") == """
      Position 1 is decided: "x"
        It has no record, but a majority (a, b) hold ballot {ballot}'s offer and no higher ballot.
      """
    expect first_lines(2, "a c") == """
      Position 1 is open
        The highest offer is "x", in ballot {ballot}, but it needs 2 of its 3 folders, and is in 1 of the 2 that can vote. A proposer that finds it will adopt it.
      """
    expect first_lines(2, "a") == """
      Position 1 is open
        It needs 2 of its 3 folders, and 1 can vote. The others may hold a decision.
      """
    remove_all(".offer")
    expect first_lines(2, "a c") == """
      Position 1 is open
        No ballot has made an offer in the 2 folders that can vote, which are a majority.
      """
  })
}

test "an offer in a majority is still open if a ballot above it is there, or may be"
    with scenarios {
  with_group(() => {
    ballot = decide_x()
    remove_all("/decided/")
    write_file(ballot_file("a", "2-7.claim"), "")
    expect first_lines(2, "a b") == """
      Position 1 is open
        The highest offer is "x", in ballot {ballot}, but ballot 2-7 has outbid it. A proposer that finds it will adopt it.
      """
    remove_all("2-7.claim")
    write_file(ballot_file("a", "2-7.offer"), "junk")
    expect first_lines(2, "a b") == """
      Position 1 is open
        It needs 2 of its 3 folders, and 1 can vote. The others may hold a decision.
      """
  })
}

test "an offer that's in a majority isn't said to be missing from one" with scenarios {
  with_group(() => {
    ballot = decide_x()
    remove_all("/decided/")
    write_file(ballot_file("a", "2-7.offer"), "junk")
    expect first_lines(4, "a b c") == """
      Position 1 is open
        The highest offer is "x", in ballot {ballot}, but it needs 2 of its 3 folders, and is in 1 of the 2 that can vote. A proposer that finds it will adopt it.
        Ballot {ballot} was claimed in a, b.
        Ballot {ballot} offered "x" in a, b.
      """
  })
}

test "an offer that a folder has just one copy of is shown, but doesn't count" with scenarios {
  with_group(() => {
    ballot = decide_x()
    remove_all("/decided/")
    remove_all(
      ballot_file("b", "{ballot}.offer").replace("/ballots/", each("/ballots/", "/mirror/"))
    )
    expect first_lines(4, "a b") == """
      Position 1 is open
        The highest offer is "x", in ballot {ballot}, but it needs 2 of its 3 folders, and is in 1 of the 2 that can vote. A proposer that finds it will adopt it.
        Ballot {ballot} was claimed in a, b.
        Ballot {ballot} offered "x" in a, b (one copy of two, which doesn't count).
      """
    expect run_command("repair b c").stdout.starts_with("Settled 1 \"x\".\n")
  })
}

type Holding = unnamed | nothing | offer | offer_and_damage

test "the numbers in a reason are those of the folders that can vote" with scenarios {
  set_time_limit(120s)
  folders = ["a", "b", "c"]
  holdings = folders.map(_ => each(Holding.all))
  if holdings.all(holding => holding is :unnamed) { return }
  with_group(() => {
    _ = run_command("propose -c x a b c")
    remove_all("/decided/")
    var named = List<Text>()
    for index, folder in folders {
      match holdings[index] {
        :unnamed => continue
        :nothing => remove_ballots(folder, 1)
        :offer => {}
        :offer_and_damage => write_file(ballot_file(folder, "2-7.offer"), "junk")
      }

      named.push(folder)
    }

    holders = holdings.count(holding => holding is :offer)
    voting = holders + holdings.count(holding => holding is :nothing)
    expected = if holders >= 2 {
      "Position 1 is decided"
    } else if voting < 2 {
      "It needs 2 of its 3 folders, and {voting} can vote."
    } else if holders == 0 {
      "No ballot has begun in the {voting} folders that can vote"
    } else {
      "it needs 2 of its 3 folders, and is in {holders} of the {voting} that can vote."
    }

    expect first_lines(2, named.join(" ")).contains(expected)
  })
}

test "it names damaged files, and goes on past a lost record" with scenarios {
  with_group(() => {
    ballot = decide_x()
    _ = run_command("propose -c y a b")
    for path in files_in("/decided/1") + files_in(ballot) { write_file(path, "junk") }
    expect first_lines(6, "a c") == """
      Position 1 has lost its record
        Position 2 has a record, so this one was decided, but these files don't prove how.
        Ballot {ballot} was claimed in a.
        The record in a is damaged.
        The ballot file "{ballot}.offer" in a is damaged, so a can't vote here.
      Position 2 is decided: "y"
      """
  })
}

test "after a lost record it trusts no ballots, since the voters may have changed" with scenarios {
  with_group(() => {
    _ = run_command("propose -c x -c y -c z a b")
    for folder in ["a", "b"] { remove_ballots(folder, 1) }
    remove_all("/decided/1")
    remove_all("/decided/2")
    report = run_command("inspect a b").stdout.lines().filter(line => line.starts_with("Position"))
    expect report == [
      "Position 1 has lost its record",
      "Position 2 has lost its record",
      "Position 3 is decided: \"z\"",
      "Position 4 is open",
    ]
  })
}

test "without any label it describes the folders, and fails" with scenarios {
  with_group(() => {
    empty("a")
    expect run_command("inspect a gone") == CommandResult {
      ..stopped(1, "none of the folders has a readable label"),
      stdout: "Folders\n  a {is_emptied}.\n  gone is missing.\n",
    }
  })
}

test "a replaced folder is told apart from its successor" with scenarios {
  with_group(() => {
    _ = run_command("rebuild --into new a b")
    expect run_command("inspect c new").stdout.ends_with("""
      Folders
        c can't vote, since it has been replaced or its rebuild isn't finished.
        new votes as folder 3.
        Folder 1 is absent.
        Folder 2 is absent.

      """)
  })
}

test "after a rebuild it judges the ballots by the new voters" with scenarios {
  with_group(() => {
    _ = run_command("propose -c x a b")
    _ = run_command("rebuild --into new a b")
    _ = run_command("propose -c y a new")
    remove_all("/decided/3")
    expect decided_in(run_command("inspect a new").stdout)
      == "1 \"x\"\n2 rebuild of folder 3\n3 \"y\"\n"
  })
}

test "forged records are reported, and stop the other commands" with scenarios {
  with_group(() => {
    _ = decide_x()
    path = files_in("/decided/1").sorted()[1]
    real = unseal<Decision>(read_file(path) else "") else panic("the record is whole")
    write_file(path, seal(json.decode<Decision>(json.encode(real).replace(`"x"`, `"forged"`))))
    expect first_lines(2, "a b") == """
      Position 1 is contradictory
        Its records differ: "x" in a; "forged" in b.
      """
    for command in ["inspect", "log", "repair", "propose -c y"] {
      expect run_command("{command} a b").exit_code == 1
    }
  })
}
