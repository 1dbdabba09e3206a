// The keys of a whole page of the list, so that a search needn't read each of its records.
//
// A summary only repeats decisions, so everybody who makes one makes the same. Nothing follows from
// its absence, which only sends a search back to the records.
import json { Json }
import ./entries { CommandKey, Decision, Position, Slot }

pub const page_size = 256

// The claims below hold of any list. `truth` has the key at each of its positions that has one.
pub type Truth = Map<Int, CommandKey>

pub spec fn is_in(truth: Truth, decision: Decision) -> Bool {
  truth.get(decision.slot.position) == decision.entry.key()
}

spec fn come_before(truth: Truth, keys: [CommandKey?], next: Int) -> Bool {
  every position in next - keys.size..next {
    truth.get(position) == keys[position - (next - keys.size)]
  }
}

// `keys` has an item for each of the entries just before `next`.
pub type Summary { pub readonly keys: List<CommandKey?>, pub readonly next: Slot }

pub Summary is Json { is_saved = true }

pub spec fn Summary.fits(self, truth: Truth) -> Bool { come_before(truth, @keys, @next.position) }

pub fn Summary.start(self) -> Int { @next.position - @keys.size }

// `keys` has an item for each of the entries just before position `next`.
pub type Summarizer { keys: List<CommandKey?> = [], next: Position = 1 }

pub spec fn Summarizer.fits(self, truth: Truth) -> Bool { come_before(truth, @keys, @next) }

pub fn Summarizer.new() -> Summarizer {
  claim every truth: Truth { result.fits(truth) }

  Summarizer {}
}

// Returns a summary if the decision ends a page, and all of that page was added in order.
pub fn Summarizer.add(edit self, decision: Decision) -> Summary? {
  claim every truth: Truth {
    if (old self).fits(truth) and is_in(truth, decision) {
      @fits(truth) and (result is not some(summary) or summary.fits(truth))
    }
  }

  claim if result is some(summary) { decision.leads_to(summary.next) }

  position = decision.slot.position
  if position != @next { @keys.clear() }
  @keys.push(decision.entry.key())
  @next = position + 1
  if position % page_size != 0 { return none }
  keys = replace(edit @keys, [])
  if keys.size == page_size { Summary { keys, next: decision.next_slot() } } else { none }
}
