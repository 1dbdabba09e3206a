// Looking for keys in the folders. It goes by the same evidence as `log`, but doesn't stop at a
// lost record, since a key may be found after it.
import ./entries { CommandKey, Position, Slot }
import ./group { Failure, Group }
import ./history { Reader, Standing, decision_in }
import ./proposer { Proposer }
import ./search { Search }

// Takes a search to the end of the list. `look` stands in for `history.look_closer`.
fn walk(
  edit group: Group,
  keys: [CommandKey],
  look: fn(edit Group, Slot, Slot) -> Standing fails Failure,
) -> Search {
  frontier = group.frontier()
  var search = Search(group.first_slot(), keys), reader = Reader(), position: Position = 1
  {
    loop {
      if position == frontier.position { search.move_to(frontier) }
      copies = reader.copies(edit group, position)
      if decision_in(copies) is some(decision) {
        search.note(decision)
      } else if position < frontier.position {
        // Ballots mean nothing without their voters, which depend on the entry before.
        if position == search.next.position {
          standing = look(edit group, search.next, frontier) catch :unavailable(_) { :vacant }
          if standing is :decided(decision) { search.note(decision) }
        }
      } else {
        match look(edit group, search.next, frontier) {
          :decided(decision) => search.note(decision)
          :vacant if copies.any(answer => answer.value is :damaged) =>
            fail history.lost_record(position)
          :vacant | :offered => break
        }
      }

      position += 1
    }
  } catch :unavailable(reason) {
    search.note_doubt(reason)
  }

  search
}

// Searches for a run that will go on to propose. What only the ballots show is put on record, so
// that the run leaves no gap behind it.
pub fn prepare(edit group: Group, keys: [CommandKey]) -> Search {
  walk(edit group, keys, (folders, slot, frontier) => {
    standing = history.look_closer(edit folders, slot, frontier)
    if standing is :decided(decision) { _ = folders.record(decision) }

    // The only record may be in an absent folder, if its writer froze before it wrote the others.
    if standing is :offered and slot.position < frontier.position {
      var proposer = Proposer()
      if proposer.settle(edit folders, slot, none) is some(decision) { return :decided(decision) }
    }

    standing
  })
}
