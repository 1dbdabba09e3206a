import server/scenarios { read_file, run_command, write_file }
import ./helpers { decided_in, files_in, printed, with_group }
import ./seal { unseal }

test "a key is 1 to 64 ASCII letters, digits or marks" {
  expect CommandKey.of(each("a", "azAZ09._:-", "..", "-x", "k".repeat(64))) is not none
  expect CommandKey.of(each("", "a b", "a/b", "é", "a\n", "a,b", "@", "k".repeat(65))) is none
}

// The entries that the releases without keys can read.
type EarlierEntry = command(Command) | rebuild(Rebuild)

data EarlierOffer is Json { entry: EarlierEntry }

test "an entry with a key is shown, adopted and copied whole, and no earlier release reads it"
    with scenarios {
  (entry, checksum, shown) = each(
    (`{"keyed":{"key":"v1","text":"vent"}}`, "f72595de", `"vent" key v1`),
    (`{"cancel":{"key":"v1"}}`, "9705c8ca", "cancel of key v1"),
  )

  offer = `{"position":1,"ballot":{"round":1,"proposer":7},"entry":` + entry + "}\n{checksum}\n"
  expect unseal<EarlierOffer>(offer) is none
  with_group(() => {
    for marker in files_in("/intact").filter(path => path.starts_with("a/")) {
      write_file(marker.replace("intact", "1/1-7.offer"), offer)
    }

    expect run_command("inspect a b").stdout.contains("Ballot 1-7 offered {shown} in a.")
    expect run_command("repair a b").stdout.starts_with("Settled 1 {shown}.\n")
    expect run_command("propose -c x b c") == printed("2 \"x\"\n")
    expect run_command("log a c") == printed("1 {shown}\n2 \"x\"\n")
    expect decided_in(run_command("inspect c").stdout) == "1 {shown}\n2 \"x\"\n"
    expect files_in("/decided/1").map(path => read_file(path)?.contains(entry))
      == [true, true, true]
  })
}
