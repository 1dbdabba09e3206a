import system { FakeDisk }
import ./entries { Command }

with Fs, Disk, FileInfo, FileControl = FakeDisk.new()

const label = Label { founders: [5, 6, 7], id: 5, has_mirror: true }

fn claim_by(proposer: Id) -> Slip { Slip { ballot: Ballot { round: 1, proposer } } }

fn decision(position: Position, text: Str) -> Decision {
  slot = "\{\"position\":{position},\"voters\":{json.encode(label.founders)}}"
  entry: Entry = :command(Command { id: 1, text })
  json.decode<Decision>("\{\"slot\":{slot},\"entry\":{json.encode(entry)}}")
}

fn exchange(position: Position, slip: Slip) -> List<Slip> {
  visit("a", store => store.exchange(position, slip)).1
}

fn record_at(position: Position) -> Record { visit("a", store => store.read_record(position)).1 }
fn record(decided: Decision) { _ = visit("a", store => store.write_record(decided)) }

test "an exchange shows every slip for its own position, and survives a power loss" {
  create("a", label)
  expect exchange(1, claim_by(8)) == [claim_by(8)]
  expect exchange(2, claim_by(3)) == [claim_by(3)]
  Disk.restart(each(0..9))
  expect exchange(1, claim_by(9)) == [claim_by(8), claim_by(9)]
  expect exchange(1, claim_by(9)) == [claim_by(8), claim_by(9)]
}

test "an offer reads back, and may be written twice" {
  create("a", label)
  offer = Slip { ..claim_by(8), offer: decision(1, "x").entry }
  for _ in 0..2 { expect exchange(1, offer) == [offer] }
}

test "a damaged or misplaced ballot file stops the folder from voting on that position" {
  create("a", label)
  name = each("1-8.offer", "0-8.claim", "1-8.claim~", "junk")
  misplaced = OfferFile { position: 2, ballot: claim_by(8).ballot, entry: decision(2, "x").entry }
  Fs.files["a/store-5/ballots/1/{name}"] = copy each("", "junk", seal(misplaced)).bytes
  expect exchange(1, claim_by(9)) fails Trouble.damaged("store-5/ballots/1/{name}")
  expect exchange(2, claim_by(9)) == [claim_by(9)]
}

test "a folder that's missing or has lost a part can't be visited" {
  expect record_at(1) fails Trouble.missing
  create("a", label)
  io.remove_tree("a/store-5/ballots")
  expect record_at(1) fails Trouble.damaged("store-5/ballots")
  io.remove("a/label")
  expect record_at(1) fails Trouble.unlabeled
}

test "a visit is void if the folder is emptied and labeled anew during it" {
  create("a", label)
  expect visit("a", _ => {
    io.remove("a/label")
    create("a", Label { ..label, id: 9 })
  }) fails Trouble.unlabeled
}

test "a visit is void if either box loses its marker during it" {
  create("a", label)
  marker = each("store-5/ballots/intact", "store-5/mirror/intact")
  expect visit("a", store => store.top.remove(marker)) fails Trouble.damaged(marker)
}

test "a claim or a damaged file counts in whichever box it is" {
  create("a", label)
  box = each("ballots", "mirror")
  Fs.files["a/store-5/{box}/1/1-9.claim"] = []
  expect observe(1) == Sight { record: :absent, slips: [claim_by(9)], damaged: [] }
  expect exchange(1, claim_by(8)).has(claim_by(9))
  Fs.files["a/store-5/{box}/1/junk"] = []
  expect observe(1).damaged == ["junk"]
  expect exchange(1, claim_by(8)) fails Trouble.damaged("store-5/{box}/1/junk")
}

test "a mark in either box hides the ballots up to its position, and no others" {
  create("a", label)
  for position in [9, 10, 11] { _ = exchange(position, claim_by(8)) }
  Fs.files["a/store-5/ballots/9/junk"] = []
  box = each("ballots", "mirror")
  for last in [2, 10] { Fs.files["a/store-5/{box}/pruned/{last}"] = [] }
  pruned = Sight { record: :absent, slips: [], damaged: [], is_pruned: true }
  expect observe(9) == pruned and observe(10) == pruned
  expect observe(11) == Sight { record: :absent, slips: [claim_by(8)], damaged: [] }
}

test "work on ballots is void if they're marked during it, even if it fails" {
  create("a", label)
  has_failed = each(false, true)
  expect visit("a", store => store.unless_pruned(1, () => {
    Fs.files["a/store-5/mirror/pruned/1"] = []
    if has_failed { fail Trouble.damaged("file") }
    true
  })).1 is none
}

fn mark(last: Position) -> Backlog { visit("a", store => store.mark_as_pruned(last)).1 }

test "marks survive a power loss, are never lowered, and don't pile up" {
  create("a", label)
  for last in [2, 10, 10, 9] { _ = mark(last) }
  Disk.restart(each(0..9))
  expect observe(10).is_pruned and not observe(11).is_pruned
  _ = mark(11)
  expect Fs.files.keys().filter(path => path.contains("/pruned/")).sorted()
    == ["a/store-5/ballots/pruned/11", "a/store-5/mirror/pruned/11"]
}

// This is how every earlier release reads a label, both before and after its work in a folder.
fn earlier_release_can_vote() -> Bool { unseal<Label>(Fs.files["a/label"]) is not none }

test "a mark shuts out earlier releases, but doesn't disturb a visit of this one" {
  create("a", label)
  expect earlier_release_can_vote()
  expect visit("a", _ => mark(1)).0 == label
  _ = mark(2)
  Disk.restart(each(0..9))
  expect not earlier_release_can_vote()
  expect Fs.files["a/label"] == concat([seal(label), "\0"])
}

test "a power cut while marking spoils no label, and loses no earlier mark" {
  create("a", label)
  had_mark = each(false, true)
  if had_mark { _ = mark(1) }
  Disk.garbles_torn_writes = true
  changes = each(0..=last_call)
  Disk.power_loss_after = changes
  _ = mark(2) catch io.Error(_) { expect changes < last_call }
  Disk.restart(each(0..9))
  if observe(1).is_pruned { expect not earlier_release_can_vote() } else { expect not had_mark }
}

test "marking doesn't bring back a label, or touch the one that took its place" {
  create("a", label)
  successor = each(none, some(Label { ..label, id: 9 }))
  expect visit("a", store => {
    io.remove("a/label")
    if successor is some(new) { create("a", new) }
    store.mark_as_pruned(1)
  }) fails _

  expect Fs.files.get("a/label")?.utf8_lossy() == successor.map(new => seal(new))
}

fn remove_ballots(backlog: Backlog, patience: Duration) -> Backlog {
  visit("a", store => store.remove_ballots(backlog, patience)).1
}

fn claim_files() -> List<Text> { Fs.files.keys().filter(path => path.ends_with(".claim")) }

test "a removal that's out of time still takes a file or a directory" {
  create("a", label)
  for position in [1, 1, 2] { _ = exchange(position, claim_by(claim_files().size)) }
  var backlog = mark(2)
  for files in [5, 4, 3, 2, 2, 1, 0] {
    backlog = remove_ballots(backlog, 0s)
    expect claim_files().size == files and not backlog.positions.is_empty()
  }

  expect remove_ballots(backlog, 0s).positions.is_empty()
}

test "a claim that comes just before its directory is removed only delays the removal" {
  create("a", label)
  io.make_folders("a/store-5/mirror/1")
  backlog = mark(1)

  // The first answer is for the other box. The library tries before and after emptying this one.
  FileControl.remove_in.answer_next(:failed(:missing))
  for _ in 0..2 { FileControl.remove_in.answer_next(:failed(:not_empty)) }
  expect remove_ballots(backlog, 1h).positions == [1]
  expect remove_ballots(backlog, 1h).positions.is_empty()
  expect not Fs.is_folder("a/store-5/mirror/1")
}

test "a record replaces a damaged one, but not a different one" {
  create("a", label)
  expect record_at(10) == :absent
  Fs.files["a/store-5/decided/10"] = copy "junk".bytes
  expect record_at(10) == :damaged
  record(decision(10, "x"))
  record(decision(9, "x"))
  expect record(decision(10, "y")) fails Trouble.damaged("store-5/decided/10")
  expect record_at(10) == :held(decision(10, "x"))
  expect visit("a", store => store.recorded_positions()).1 == [9, 10]
}

test "an offer and a record survive a power loss" {
  create("a", label)
  offer = Slip { ..claim_by(8), offer: decision(1, "x").entry }
  _ = exchange(1, offer)
  record(decision(1, "x"))
  Disk.restart(each(0..9))
  expect observe(1) == Sight { record: :held(decision(1, "x")), slips: [offer], damaged: [] }
}

test "a power cut during a write leaves an offer or a record whole or absent" {
  create("a", label)
  offer = Slip { ..claim_by(8), offer: decision(1, "x").entry }
  changes = each(0..=last_call)
  Disk.power_loss_after = changes
  {
    _ = exchange(1, offer)
    record(decision(1, "x"))
  } catch io.Error(_) {
    expect changes < last_call
  }

  Disk.restart(each(0..9))
  sight = observe(1)
  expect sight.damaged.is_empty() and sight.record is not :damaged
}

fn observe(position: Position) -> Sight { visit("a", store => store.observe(position)).1 }

// Rivals that each add a claim just before one of the listings, and freeze before they sync it.
type Rivals { before_listings: List<Int>, listings: Int = 0 }

Rivals is Fs {
  forward begin,
    read,
    write,
    list_with_stat,
    stat_path,
    prefetch,
    mkdir,
    mkdir_above,
    rename,
    remove

  fn list(edit self, at: system.At) -> Fs.list {
    @listings += 1
    if @before_listings.has(@listings) {
      _ = io.create_new("a/store-5/ballots/1/1-{@listings}.claim", replacing: none) catch _ {
        panic("the fake disk works")
      }
    }

    Fs.list(at)
  }
}

test "what a reader saw survives a power loss, whenever its writers froze" {
  create("a", label)
  _ = exchange(1, claim_by(0))
  before_listings = [1, 2, 3, 4, 5].filter(_ => each(false, true))
  seen = with Fs = Rivals { before_listings } { observe(1) }
  Disk.restart(0)
  expect seen.slips.has(claim_by(0))
  expect observe(1) == seen
}

test "an offer under another ballot's name is damage, and another tool's hidden file isn't" {
  create("a", label)
  offer = OfferFile { position: 1, ballot: claim_by(7).ballot, entry: decision(1, "x").entry }
  Fs.files["a/store-5/ballots/1/1-8.offer"] = copy seal(offer).bytes
  Fs.files["a/store-5/ballots/1/.nfs0001"] = []
  expect observe(1) == Sight { record: :absent, slips: [], damaged: ["1-8.offer"] }
}

test "a label is never replaced" {
  create("a", label)
  expect create("a", Label { ..label, id: 9 }) fails io.Error { reason: :exists, .. }
  expect visit("a", _ => true).0 == label
}

// This is more calls than any visit here makes.
const last_call = 80

test "a disk error is never taken for a missing label, ballot or record" {
  create("a", label)
  offer = Slip { ..claim_by(8), offer: decision(1, "x").entry }
  _ = exchange(1, offer)
  record(decision(1, "x"))
  call = each(0..=last_call)
  Disk.failing_calls = [call]
  if each(true, false) {
    sight = observe(1) catch io.Error(_) {
      expect call < last_call
      return
    }

    expect sight == Sight { record: :held(decision(1, "x")), slips: [offer], damaged: [] }
  } else {
    slips = exchange(1, claim_by(9)) catch io.Error(_) {
      expect call < last_call
      return
    }

    expect slips == [offer, claim_by(9)]
  }
}

test "a disk error is never taken for a missing mark" {
  create("a", label)
  Fs.files["a/store-5/{each("ballots", "mirror")}/pruned/1"] = []
  call = each(0..=last_call)
  Disk.failing_calls = [call]
  sight = observe(1) catch io.Error(_) {
    expect call < last_call
    return
  }

  expect sight.is_pruned
}

test "a write is durable even if it builds on one that stopped halfway" {
  create("a", label)
  slip = each(claim_by(8), Slip { ..claim_by(8), offer: decision(1, "x").entry })
  Disk.failing_changes = [each(0..last_call)]
  _ = exchange(1, slip) catch io.Error(_) {}
  record(decision(1, "x")) catch io.Error(_) {}
  Disk.failing_changes = []
  _ = exchange(1, slip)
  record(decision(1, "x"))
  Disk.restart(0)
  expect observe(1) == Sight { record: :held(decision(1, "x")), slips: [slip], damaged: [] }
}

// The first release wrote these. Every process that shares a folder has to write the same bytes.
test "the files keep their form" {
  id = 954591150099161
  founders: Voters = [id, 418671214985007, 824194306528029]
  voters = "[954591150099161,418671214985007,824194306528029]"
  label_start = `{"founders":` + voters + `,"id":954591150099161`
  var expected = List<(Text, Text)>()
  has_mirror = each(false, true)
  if has_mirror {
    create("a", Label { founders, id, has_mirror })
    expected.push(("a/label", label_start + `,"has_mirror":true}` + "\nd69eca44\n"))
  } else {
    for part in ["ballots", "decided"] { io.make_folders("a/store-{id}/{part}") }
    expected.push(("a/label", label_start + "}\nd4f74f7d\n"))
    io.save("a/label", expected[0].1)
  }

  ballot = Ballot { round: 1, proposer: 703086539944079 }
  entry: Entry = :command(Command { id: 492115343787323, text: `open "valve"` })
  _ = exchange(1, Slip { ballot })
  slips = exchange(1, Slip { ballot, offer: entry })
  witnesses = founders.map(folder => paxos.Reply { folder, slips })
  record(Decision.confirmed(entries.Slot.first(founders), ballot, entry, witnesses))

  command = `{"command":{"id":492115343787323,"text":"open \"valve\""}}`
  offer = `{"position":1,"ballot":{"round":1,"proposer":703086539944079},"entry":` + command
  for box in ["ballots", "mirror"].first_items(if has_mirror { 2 } else { 1 }) {
    if has_mirror { expected.push(("a/store-{id}/{box}/intact", "")) }
    expected.push(("a/store-{id}/{box}/1/1-703086539944079.claim", ""))
    expected.push(("a/store-{id}/{box}/1/1-703086539944079.offer", offer + "}\nbda1a035\n"))
  }

  decided = `{"slot":{"position":1,"voters":` + voters + `},"entry":` + command + "}\n7c25de5b\n"
  expected.push(("a/store-{id}/decided/1", decided))
  expect Fs.files.map((path, contents) => (copy path, contents.utf8_lossy())).sorted()
    == expected.sorted()
}
