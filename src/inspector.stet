// Explains from the surviving files why each position is decided or still open. It only reads.
import io
import json
import ./entries { Decision, Position, Slot }
import ./group { Answer, Failure, Group }
import ./history { replies_in }
import ./paxos { Ballot, Reply, Slip }
import ./store { Sight }
import ./verdict { Doubt, Verdict }

// What the folders that answered have for one position.
type Evidence { position: Position, sights: List<Answer<Sight>>, names: List<Text> }

fn Evidence.folders_where(self, matches: fn(Answer<Sight>) -> Bool) -> Text {
  @sights.filter(matches).map(sight => @names[sight.site]).join(", ")
}

fn Evidence.recorders_of(self, decision: Decision) -> Text {
  @folders_where(sight => sight.value.record == :held(decision))
}

// Returns the different records, of which there should be at most one.
fn Evidence.records(self) -> List<Decision> {
  var records = List<Decision>()
  for sight in @sights {
    if sight.value.record is :held(decision) { records.push_unique(decision) }
  }

  records
}

// Returns a line for each slip, from the lowest ballot up, and for each damaged file.
fn Evidence.details(self) -> List<Text> {
  var holders = Map<Slip, List<Text>>(), lines = List<Text>()
  for sight in @sights {
    for slip in sight.value.slips {
      name = @names[sight.site]
      holder = if sight.value.lone.has(slip) {
        "{name} (one copy of two, which doesn't count)"
      } else {
        copy name
      }

      holders.get_or_insert(slip, []).push(holder)
    }
  }

  var slips = holders.keys()
  slips.sort_by(slip => (slip.ballot.round, slip.ballot.proposer, slip.offer is not none))
  for slip in slips {
    action = if slip.offer is some(entry) { "offered {entry.describe()}" } else { "was claimed" }
    lines.push("Ballot {slip.ballot.name()} {action} in {holders[slip].join(", ")}.")
  }

  for sight in @sights {
    name = @names[sight.site]
    if sight.value.record is :damaged { lines.push("The record in {name} is damaged.") }
    for file in sight.value.damaged {
      lines.push(
        "The ballot file {json.quote(file)} in {name} is damaged, so {name} can't vote here."
      )
    }
  }

  lines
}

fn explain_doubt(doubt: Doubt, slot: Slot, replies: [Reply]) -> Text {
  voting = replies.size
  quorum = "{slot.quorum()} of its {slot.voters.size} folders"
  match doubt {
    :too_few_folders => "It needs {quorum}, and {voting} can vote. The others may hold a decision."
    :untouched => "No ballot has begun in the {voting} folders that can vote, which are a majority."
    :only_claimed =>
      "No ballot has made an offer in the {voting} folders that can vote, which are a majority."
    :minority(ballot, entry) => {
      holders = verdict.witnesses(replies, Slip { ballot, offer: entry }).size
      "The highest offer is {entry.describe()}, in ballot {ballot.name()}, but it needs {quorum}, and is in {holders} of the {voting} that can vote. A proposer that finds it will adopt it."
    }
    :outbid(ballot, entry, rival) => "The highest offer is {entry.describe()}, in ballot {ballot.name()}, but ballot {rival.name()} has outbid it. A proposer that finds it will adopt it."
  }
}

// Says what shows that the position was decided, in case its records and ballots don't.
fn Evidence.reason_it_is_lost(self, last: Int) -> Text? {
  sign = if @position < last {
    "Position {last} has a record, so this one"
  } else if @sights.any(sight => sight.value.is_pruned) {
    "Its ballots were pruned in {@folders_where(sight => sight.value.is_pruned)}, so it"
  } else {
    return none
  }

  "{sign} was decided, but these files don't prove how."
}

type Finding = decided(Decision) | open | lost | contradictory

// `slot` is none if an earlier position is unknown, since that one may have changed the voters.
// `last` is the highest position that has a record. The text is the reason for the finding.
fn Evidence.explain(self, slot: Slot?, last: Int) -> (Finding, Text) {
  claim before verdict.judge(voters, replies) {
    slot is some(known) and voters == known.voters and replies_in(known, @sights) returned replies
  }

  records = @records()
  if records.size > 1 {
    versions = records.map(record => "{record.entry.describe()} in {@recorders_of(record)}")
    return (:contradictory, "Its records differ: {versions.join("; ")}.")
  }

  if records.first() is some(record) {
    return (:decided(record), "Its decision is on record in {@recorders_of(record)}.")
  }

  lost = @reason_it_is_lost(last)
  known = slot else {
    if lost is some(reason) { return (:lost, reason) }
    return (:open, "Its voters depend on an earlier position, which isn't known.")
  }

  replies = replies_in(known, @sights)
  match verdict.judge(known.voters, replies) {
    :decided(ballot, entry) => {
      witnesses = verdict.witnesses(replies, Slip { ballot, offer: entry })
      majority = @folders_where(sight => witnesses.any(witness => witness.folder == sight.id))
      (
        :decided(Decision.confirmed(known, ballot, entry, witnesses)),
        "It has no record, but a majority ({majority}) hold ballot {ballot.name()}'s offer and no higher ballot.",
      )
    }
    :open(_) if lost is some(reason) => (:lost, reason)
    :open(doubt) => (:open, explain_doubt(doubt, known, replies))
  }
}

fn Finding.headline(self) -> Text {
  match self {
    :decided(decision) => "is decided: {decision.entry.describe()}"
    :open => "is open"
    :lost => "has lost its record"
    :contradictory => "is contradictory"
  }
}

// `slot` is the first open one, if it's known.
fn describe_folders(group: Group, slot: Slot?, print: fn(Str)) {
  print("Folders")
  for site in group.sites {
    standing = if site.trouble is some(trouble) {
      trouble.describe()
    } else if slot is some(open) and site.label is some(label) {
      if open.number_of(label.id) is some(number) {
        "votes as folder {number}"
      } else {
        store.Trouble.not_a_voter.describe()
      }
    } else {
      "answers"
    }

    print("  {site.folder.name} {standing}.")
  }

  open = slot else return
  for number in group.absent_voters(open) { print("  Folder {number} is absent.") }
}

// Prints a report, which ends with the first open position and then the folders. It fails at the
// end if the files contradict each other, or have no label.
pub fn inspect(edit group: Group, print: fn(Str)) {
  // It only reads. A sync makes sure that what it saw will last.
  claim never uses files except [files.read, io.Folder.open_to_edit, io.Folder.sync, print]

  var slot: Slot? = group.first_slot() catch e {
    describe_folders(group, none, print)
    fail e
  }

  last = group.last_records().first()?.slot.position else 0
  var position: Position = 1, is_contradictory = false
  loop {
    sights = history.observe(edit group, position, slot)
    evidence = Evidence { position, sights, names: group.sites.map(site => site.folder.name) }
    (finding, reason) = evidence.explain(slot, last)
    print("Position {position} {finding.headline()}")
    for line in [reason] + evidence.details() { print("  {line}") }
    match finding {
      :decided(decision) => slot = decision.next_slot()
      :open => break
      :lost | :contradictory => slot = none
    }

    if finding is :contradictory { is_contradictory = true }
    position += 1
  }

  describe_folders(group, slot, print)
  if is_contradictory {
    fail Failure.unavailable("the folders contradict each other")
  }
}
