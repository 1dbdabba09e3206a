// Bringing folders up to date. Copying a decision's record is always safe, even without a majority.
import ./entries { Position, Slot }
import ./group { Answer, Group, Listing }
import ./history { Reader, decision_in }
import ./proposer { Proposer }
import ./summary { Summarizer }

// Copies the records that some folder lacks, newest first, going only by their names. So that a
// long absence can't hold up a proposal, it returns false once it has taken a whole timeout.
pub fn catch_up(edit group: Group, listed: [Listing]) -> Bool {
  var listings = listed.map(one => Answer { site: one.site, id: one.id, value: Set.of(one.value) })
  var lacking = Set<Position>()
  for listing in listings {
    for position in listing.value {
      if listings.any(other => not other.value.has(position)) { lacking.add(position) }
    }
  }

  deadline = Clock.monotonic() + group.timeout
  for position in reverse lacking.keys().sorted() {
    if listings.all(listing => listing.value.has(position)) { continue }
    if Clock.monotonic() > deadline { return false }
    holders = group.record(group.read_decision(position) else continue)
    listings.retain(listing => holders.has(listing.site))  // A full folder isn't tried again.
  }

  true
}

// `copied` counts the records that each folder lacked or had damaged, and now has.
pub data Repaired { next: Slot, copied: List<Int>, settled: List<entries.Decision> }

// Reads every record, replaces missing and damaged records and summaries, and finishes any ballot
// that stopped after its offer. It fails, after copying what it can, unless a majority shows where
// the list ends.
pub fn repair(edit group: Group) -> Repaired {
  frontier = group.frontier()
  var reader = Reader(), proposer = Proposer(), summarizer = Summarizer()
  var done = Repaired { next: group.first_slot(), copied: group.sites.map(_ => 0), settled: [] }
  loop {
    slot = done.next
    copies = reader.copies(edit group, slot.position)
    decision = decision_in(copies) else match history.look_closer(edit group, slot, frontier) {
      :decided(decision) => decision
      :vacant => return done
      :offered(_, _) => {
        settled = proposer.settle(edit group, slot, none) else return done
        done.settled.push(settled)
        settled
      }
    }

    lacking = copies.filter(answer => answer.value is not :held(_)).map(answer => answer.site)
    if not lacking.is_empty() {
      for site in group.record(decision) {
        if lacking.has(site) { done.copied[site] += 1 }
      }
    }

    if summarizer.add(decision) is some(summary) { group.save_summary(summary) }
    done.next = decision.next_slot()
  }
}
