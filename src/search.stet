// What a run knows about its keys, from the part of the list that it has passed. Nothing here
// touches a file.
import ./entries { CommandKey, Decision, Slot }
import ./summary { Summarizer, Summary, Truth, is_in }

// A key that's `free` has no entry before the search's next slot.
pub type KeyState = taken(Decision) | free | unknown(reason: Text)

pub type Search {
  pub readonly next: Slot,
  wanted: Set<CommandKey>,
  found: Map<CommandKey, Decision> = Map(),
  doubt: Text? = none,  // Why some entry is unknown.
  summarizer: Summarizer = Summarizer(),
  summaries: List<Summary> = [],
}
  claim every key, decision in @found { decision.entry.key() == key }

// Unless it's in doubt, it has passed no wanted key without finding it. Its summaries are true too.
// A search starts out so, and stays so for as long as all that it's told is true.
spec fn Search.fits(self, truth: Truth) -> Bool {
  @summarizer.fits(truth)
    and every summary in @summaries { summary.fits(truth) }
    and every position in 1..@next.position {
      if @doubt is none and truth.get(position) is some(key) and @wanted.has(key) {
        @found.has(key)
      }
    }
}

pub fn Search.new(first: Slot, keys: [CommandKey]) -> Search {
  proved require first.position == 1
  claim every truth: Truth { result.fits(truth) }

  Search { next: first, wanted: Set.of(keys) }
}

pub fn Search.state_of(self, key: CommandKey) -> KeyState {
  claim if result is :taken(decision) { decision.entry.key() == key }

  // A key is never called free if an earlier entry has it.
  claim every truth: Truth {
    if @fits(truth) and result is :free {
      every position in 1..@next.position { truth.get(position) != key }
    }
  }

  if @found.get(key) is some(decision) { return :taken(decision) }
  if @doubt is some(reason) { return :unknown(reason) }
  if not @wanted.has(key) { panic("a run asks only about its own keys") }
  :free
}

// From now on no key is free, though one can still be found.
pub fn Search.note_doubt(edit self, reason: Str) {
  claim every truth: Truth {
    if (old self).fits(truth) { @fits(truth) }
  }

  if @doubt is none { @doubt = reason }
}

fn Search.note_any_gap(edit self, position: Int) {
  if position != @next.position { @note_doubt("position {@next.position} has lost its record") }
}

// Goes on from `slot`, whether or not the entries before it have been noted.
pub fn Search.move_to(edit self, slot: Slot) {
  claim every truth: Truth {
    if (old self).fits(truth) { @fits(truth) }
  }

  @note_any_gap(slot.position)
  @next = slot
}

pub fn Search.note(edit self, decision: Decision) {
  claim every truth: Truth {
    if (old self).fits(truth) and is_in(truth, decision) { @fits(truth) }
  }

  claim decision.leads_to(@next)

  @note_any_gap(decision.slot.position)
  if decision.entry.key() is some(key) and @wanted.has(key) { @found[key] = decision }
  if @summarizer.add(decision) is some(summary) { @summaries.push(summary) }
  @next = decision.next_slot()
}

// Passes a whole page. It returns false if that has a wanted key, whose entry then has to be read.
pub fn Search.skip(edit self, summary: Summary) -> Bool {
  claim every truth: Truth {
    if (old self).fits(truth) and summary.fits(truth) { @fits(truth) }
  }

  if summary.keys.any(item => item is some(key) and @wanted.has(key)) { return false }
  @note_any_gap(summary.start())
  @next = summary.next
  true
}

// Returns the summaries of the pages that have been noted since the last call.
pub fn Search.take_summaries(edit self) -> List<Summary> {
  claim every truth: Truth {
    if (old self).fits(truth) {
      @fits(truth) and every summary in result { summary.fits(truth) }
    }
  }

  replace(edit @summaries, [])
}
