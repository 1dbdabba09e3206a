// The keys of a whole page of the list, so that a search needn't read each of its records.
//
// A summary only repeats decisions, so everybody who makes one makes the same. Nothing follows from
// its absence, which only sends a search back to the records.
import json { Json }
import ./entries { CommandKey, Decision, Position, Slot }

pub const page_size = 256

// `keys` has an item for each of the entries just before `next`.
pub type Summary { pub readonly keys: List<CommandKey?>, pub readonly next: Slot }

pub Summary is Json { is_saved = true }

pub fn Summary.start(self) -> Int { @next.position - @keys.size }

// `keys` has an item for each of the entries just before position `next`.
pub type Summarizer { keys: List<CommandKey?> = [], next: Position = 1 }

pub fn Summarizer.new() -> Summarizer { Summarizer {} }

// Returns a summary if the decision ends a page, and all of that page was added in order.
pub fn Summarizer.add(edit self, decision: Decision) -> Summary? {
  position = decision.slot.position
  if position != @next { @keys.clear() }
  @keys.push(decision.entry.key())
  @next = position + 1
  if position % page_size != 0 { return none }
  keys = replace(edit @keys, [])
  if keys.size == page_size { Summary { keys, next: decision.next_slot() } } else { none }
}
