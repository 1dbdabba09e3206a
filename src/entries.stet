// What the processes agree on: the entries of the list, and the folders that vote on each one.
import json { Json }

// A random number that names a folder, a proposer or a proposal. It has at most 15 digits, which
// any JSON reader keeps exact.
pub const id_limit = 1_000_000_000_000_000
pub type Id = Int where 0 <= it < id_limit

pub fn new_id() -> Id { Random.below(id_limit) }

// An entry's number in the list.
pub type Position = Int where it >= 1

// The folders that vote on a position. Folder number 1 comes first.
pub type Voters = List<Id>
  where it.size >= 1 and every i in 0..it.size {
    every j in 0..i { it[i] != it[j] }
  }

// The id tells apart two proposals of the same text, so that each proposer knows its own.
pub data Command is Json { id: Id, text: Text }

pub type Entry = command(Command)

pub Entry is Json

// A place in the list, and the folders that vote on it.
pub data Slot is Json { position: Position, voters: Voters }

pub fn Slot.quorum_needed(self) -> Text {
  "position {@position} needs {@voters.size / 2 + 1} of its {@voters.size} folders"
}

pub data Decision { slot: Slot, entry: Entry }

pub Decision is Json { is_saved = true }

pub fn Decision.next_slot(self) -> Slot {
  Slot { position: @slot.position + 1, voters: @slot.voters }
}

// A command is quoted as in JSON, so that any text takes one line.
pub fn Entry.describe(self) -> Text {
  match self {
    :command(command) => json.quote(command.text)
  }
}

pub fn Decision.line(self) -> Text { "{@slot.position} {@entry.describe()}" }
