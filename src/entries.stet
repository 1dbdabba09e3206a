// What the processes agree on: the entries of the list, and the folders that vote on each one.
//
// Other modules can't make up a Slot or a Decision. Apart from reading a record, they get one only
// from `Slot.first`, `Decision.confirmed` and `Decision.next_slot`.
import json { Json }
import ./paxos { Ballot, Reply, Slip }

// A random number that names a folder, a proposer or a proposal. It has at most 15 digits, which
// any JSON reader keeps exact.
pub const id_limit = 1_000_000_000_000_000
pub type Id = Int where 0 <= it < id_limit

pub fn new_id() -> Id { Random.below(id_limit) }

// The proofs assume that no id is drawn twice.
test "ids don't repeat" {
  expect Set.of(List.filled_by(10_000, _ => new_id())).size == 10_000
}

// An entry's number in the list.
pub type Position = Int where it >= 1

// The folders that vote on a position. Folder number 1 comes first.
pub type Voters = List<Id>
  where it.size >= 1 and every i in 0..it.size {
    every j in 0..i { it[i] != it[j] }
  }

// The id tells apart two proposals of the same text, so that each proposer knows its own.
pub data Command is Json { id: Id, text: Text }

// A voter's place among the voters. It stays the same when the folder is rebuilt.
pub type Number = Int where it >= 1

// From the next position on, `folder` votes in place of the voter that has this number.
pub data Rebuild is Json { number: Number, folder: Id }

// A caller's name for a command. No two entries have the same one.
pub type CommandKey = Text where 1 <= it.size <= 64 and it.bytes.all(byte => is_key_byte(byte))

fn is_key_byte(byte: u8) -> Bool {
  byte is 'a'..='z' | 'A'..='Z' | '0'..='9' | '.' | '_' | ':' | '-'
}

// It needs no id, since all tries with one key and text are the same proposal.
pub data Keyed is Json { key: CommandKey, text: Text }

pub data Cancel is Json { key: CommandKey }

// A key isn't a field of Command, because an earlier release would drop that from the entries that
// it copies or adopts. It takes a case that it doesn't know for damage, and leaves it alone.
pub type Entry = command(Command) | rebuild(Rebuild) | keyed(Keyed) | cancel(Cancel)

pub Entry is Json

pub fn Entry.key(self) -> CommandKey? {
  match self {
    :keyed(command) => command.key
    :cancel(cancel) => cancel.key
    :command(_) | :rebuild(_) => none
  }
}

// A place in the list, and the folders that vote on it.
pub type Slot { pub readonly position: Position, pub readonly voters: Voters }

pub Slot is Json

pub fn Slot.first(founders: Voters) -> Slot {
  claim result.position == 1 and result.voters == founders

  Slot { position: 1, voters: founders }
}

pub fn Slot.number_of(self, folder: Id) -> Number? { (try @voters.find(folder)) + 1 }

pub fn Slot.quorum(self) -> Int {
  claim 2 * (result - 1) <= @voters.size < 2 * result

  @voters.size / 2 + 1
}

pub fn Slot.quorum_needed(self) -> Text {
  "position {@position} needs {@quorum()} of its {@voters.size} folders"
}

pub type Decision { pub readonly slot: Slot, pub readonly entry: Entry }

pub Decision is Json { is_saved = true }

// `witnesses` have to be a majority of the slot's voters that hold the offer and no higher ballot.
pub fn Decision.confirmed(
  slot: Slot,
  ballot: Ballot,
  entry: Entry,
  witnesses: [Reply],
) -> Decision {
  proved require paxos.is_clear(slot.voters, ballot, witnesses)
  proved require every witness in witnesses { witness.holds(Slip { ballot, offer: entry }) }
  claim result.slot == slot and result.entry == entry

  Decision { slot: copy slot, entry }
}

// A rebuild entry puts its folder in the place that it names, unless that folder votes already.
pub spec fn Decision.leads_to(self, next: Slot) -> Bool {
  next.position == @slot.position + 1
    and next.voters.size == @slot.voters.size
    and every index, voter in next.voters {
      if @entry is :rebuild(rebuild)
          and rebuild.number == index + 1
          and not @slot.voters.has(rebuild.folder) {
        voter == rebuild.folder
      } else {
        voter == @slot.voters[index]
      }
    }
}

pub fn Decision.next_slot(self) -> Slot {
  claim @leads_to(result)
  claim result.position == @slot.position + 1 and result.voters.size == @slot.voters.size

  // Only a decided rebuild gives a folder a vote, or takes one away.
  claim every index, voter in result.voters {
    voter == @slot.voters[index]
      or (@entry is :rebuild(rebuild) and rebuild.folder == voter and rebuild.number == index + 1)
  }

  Slot { position: @slot.position + 1, voters: @slot.voters_after(@entry) }
}

// Returns who votes on the next position, if `entry` is decided at this one.
pub fn Slot.voters_after(self, entry: Entry) -> Voters {
  var voters: List<Id> = copy @voters
  if entry is :rebuild(rebuild)
      and rebuild.number <= voters.size
      and not voters.has(rebuild.folder) {
    voters[rebuild.number - 1] = rebuild.folder
  }

  voters
}

// A command is quoted as in JSON, so that any text takes one line.
pub fn Entry.describe(self) -> Text {
  match self {
    :command(command) => json.quote(command.text)
    :rebuild(rebuild) => "rebuild of folder {rebuild.number}"
    :keyed(command) => "{json.quote(command.text)} key {command.key}"
    :cancel(cancel) => "cancel of key {cancel.key}"
  }
}

pub fn Decision.line(self) -> Text { "{@slot.position} {@entry.describe()}" }
