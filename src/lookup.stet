// Looking for keys in the folders. It goes by the same evidence as `log`, but doesn't stop at a
// lost record, since a key may be found after it.
import io
import ./entries { CommandKey, Entry, Id, Position, Slot }
import ./group { Answer, Failure, Group }
import ./history { Reader, Standing, decision_in }
import ./paxos
import ./proposer { Proposer }
import ./search { KeyState, Search }
import ./store { Sight }
import ./summary { Summary }

// Returns the summaries by where they start, and also those that some folder has no file for. It
// reads just one good copy of each.
fn read_summaries(edit group: Group) -> (Map<Int, Summary>, List<Summary>) {
  listings = group.ask(store => Set.of(store.summarized_pages()))
  var summaries = Map<Int, Summary>(), lacking = List<Summary>()
  for listing in listings {
    unread = listing.value.keys().filter(start => not summaries.has(start))
    for batch in unread.chunks(history.batch_size) {
      answers = group.ask(store => {
        if store.label.id != listing.id { return List<Summary>() }
        batch.filter_map(start => store.read_summary(start))
      })

      for answer in take answers {
        for summary in take answer.value {
          start = summary.start()
          if listings.any(other => not other.value.has(start)) { lacking.push(summary) }
          summaries[start] = summary
        }
      }
    }
  }

  (summaries, lacking)
}

// So that a slow folder can't hold up a proposal, this leaves to later runs what one timeout
// doesn't cover.
pub fn save_summaries(edit group: Group, summaries: [Summary]) {
  deadline = Clock.monotonic() + group.timeout
  for summary in summaries {
    if Clock.monotonic() > deadline { return }
    group.save_summary(summary)
  }
}

// Takes a search to the end of the list. `recorded` is the group's frontier from before the walk,
// and `look` stands in for `history.look_closer`.
fn walk(
  edit group: Group,
  take recorded: Slot,
  keys: [CommandKey],
  summaries: Map<Int, Summary>,
  look: fn(edit Group, Slot, Slot) -> Standing fails Failure,
) -> Search {
  var frontier = recorded
  var search = Search(group.first_slot(), keys), reader = Reader(), position: Position = 1
  {
    loop {
      if position == frontier.position { search.move_to(frontier) }
      if summaries.get(position) is some(summary) {
        if search.skip(summary) {
          position = summary.next.position
          continue
        }

        // The whole page was decided, even if its records are gone.
        if summary.next.position > frontier.position { frontier = summary.next }
      }

      copies = reader.copies(edit group, position)
      if decision_in(copies) is some(decision) {
        search.note(decision)
      } else if position < frontier.position {
        // Ballots mean nothing without their voters, which depend on the entry before.
        if position == search.next.position {
          standing = look(edit group, search.next, frontier) catch :unavailable(_) { :vacant }
          if standing is :decided(decision) { search.note(decision) }
        }
      } else {
        match look(edit group, search.next, frontier) {
          :decided(decision) => search.note(decision)
          :vacant if copies.any(answer => answer.value is :damaged) =>
            fail history.lost_record(position)
          :vacant | :offered(_, _) => break
        }
      }

      position += 1
    }
  } catch :unavailable(reason) {
    search.note_doubt(reason)
  }

  search
}

// Searches for a run that will go on to propose. What only the ballots show is put on record, so
// that the run leaves no gap behind it.
pub fn prepare(edit group: Group, recorded: Slot, keys: [CommandKey]) -> Search {
  (summaries, lacking) = read_summaries(edit group)
  var search = walk(edit group, recorded, keys, summaries, (folders, slot, frontier) => {
    standing = history.look_closer(edit folders, slot, frontier)
    if standing is :decided(decision) { _ = folders.record(decision) }

    // The only record may be in an absent folder, if its writer froze before it wrote the others.
    if standing is :offered(_, _) and slot.position < frontier.position {
      var proposer = Proposer()
      if proposer.settle(edit folders, slot, none) is some(decision) { return :decided(decision) }
    }

    standing
  })

  save_summaries(edit group, search.take_summaries() + lacking)
  search
}

// Returns what the list shows of a key, and whether it ends in an open offer with that key.
pub fn find(edit group: Group, key: CommandKey) -> (KeyState, Bool) {
  // It only reads. A sync makes sure that what it saw will last.
  claim never uses files except [files.read, io.Folder.open_to_edit, io.Folder.sync]

  var is_offered = false
  (summaries, _) = read_summaries(edit group)
  recorded = group.frontier()
  search = walk(edit group, recorded, [key], summaries, (folders, slot, frontier) => {
    standing = history.look_closer(edit folders, slot, frontier)
    if slot.position < frontier.position { return standing }
    :offered(highest, slips) = standing else return standing
    is_offered = slips.any(slip => slip.offer?.key() == key)
    if is_offered or is_last(edit folders, slot, highest) { return standing }

    // A rival may have finished this position meanwhile.
    :decided(decision) = history.look_closer(edit folders, slot, frontier)
      else fail Failure.unavailable(
        "position {slot.position} looks open, but the list may be longer"
      )
    :decided(decision)
  })

  (search.state_of(key), is_offered)
}

// A position that looks open may have been decided with a folder that's absent now, and so may
// later ones. If so it went to its highest offer, which tells who votes on the next.
fn is_last(edit group: Group, slot: Slot, highest: Entry) -> Bool {
  voters = slot.voters_after(highest)
  sights = group.ask_until(
    answers => has_majority(voters, answers),
    store => store.observe(slot.position + 1),
  )

  has_majority(voters, sights) and sights.all(sight => {
    sight.value.record is :absent and sight.value.slips.all(slip => slip.offer is none)
  })
}

fn has_majority(voters: [Id], sights: [Answer<Sight>]) -> Bool {
  whole = sights.filter(sight => sight.value.shows_every_ballot())
  paxos.is_majority(voters, whole.map(sight => sight.id))
}
