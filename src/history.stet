// Reading the list back from the folders, without changing them.
import io
import ./entries { Decision, Entry, Position, Slot }
import ./group { Answer, Failure, Group, agreed }
import ./paxos { Reply, Slip }
import ./store { Record, Sight, Store }
import ./verdict

pub const batch_size = 64

// Reads records a batch at a time, for a walk through the list.
pub type Reader { start: Position = 1, end: Position = 1, batch: List<Answer<List<Record>>> = [] }

pub fn Reader.new() -> Reader { Reader {} }

// Returns what each folder that answered has for a position.
pub fn Reader.copies(edit self, edit group: Group, position: Position) -> List<Answer<Record>> {
  if not (@start <= position < @end) {
    @start = position
    @end = position + batch_size
    @batch = group.ask(store => {
      // What it read will survive a power loss.
      claim if succeeds { Store.sync returned _ }
      claim before Store.read_record { Store.sync never called }

      records = List.filled_by(batch_size, i => store.read_record(position + i))
      store.sync()
      records
    })
  }

  @batch.map(answer => {
    Answer { site: answer.site, id: answer.id, value: answer.value[position - @start] }
  })
}

pub fn decision_in(copies: [Answer<Record>]) -> Decision? {
  agreed(copies.filter_map(answer => answer.value.decision()))
}

// Returns the slips of the folders that could vote on the slot.
pub fn replies_in(slot: Slot, sights: [Answer<Sight>]) -> List<Reply> {
  // A damaged or pruned file may be a higher ballot, so a folder that has one is no witness.
  claim every reply in result {
    slot.voters.has(reply.folder) and any sight in sights {
      sight.id == reply.folder
        and sight.value.slips == reply.slips
        and sight.value.lone == reply.lone
        and sight.value.damaged.size == 0
        and not sight.value.is_pruned
    }
  }

  // Every other voter is heard.
  claim every sight in sights {
    if slot.voters.has(sight.id) and sight.value.damaged.size == 0 and not sight.value.is_pruned {
      result.has(Reply { folder: sight.id, slips: sight.value.slips, lone: sight.value.lone })
    }
  }

  sights
    .filter(sight => slot.voters.has(sight.id) and sight.value.shows_every_ballot())
    .map(sight => Reply { folder: sight.id, slips: sight.value.slips, lone: sight.value.lone })
}

// Reads all that the folders have for a position. `slot` is none if its voters aren't known.
pub fn observe(edit group: Group, position: Position, slot: Slot?) -> List<Answer<Sight>> {
  group.ask_until(sights => can_tell(sights, slot), store => store.observe(position))
}

// True if there's a record to go by, or a majority's ballots.
fn can_tell(sights: [Answer<Sight>], slot: Slot?) -> Bool {
  if sights.any(sight => sight.value.record is :held(_)) { return true }
  slot is some(known)
    and paxos.is_majority(known.voters, paxos.folders_of(replies_in(known, sights)))
}

// `offered` means that a position is open, but has an offer that a ballot could finish.
pub type Standing = decided(Decision) | offered(highest: Entry, slips: List<Slip>) | vacant

// Reads the ballots of a slot that seems to have no record. `frontier` is from before the walk.
// This fails if the folders can't show whether the list ends here.
pub fn look_closer(edit group: Group, slot: Slot, frontier: Slot) -> Standing {
  claim before verdict.judge(voters, replies) {
    voters == slot.voters and replies_in(slot) returned replies
  }

  // The list is said to end here only if a majority show no offer, and nothing later is on record.
  claim if succeeds and result is :vacant {
    slot.position >= frontier.position
      and last verdict.judge returned :open(doubt)
      and doubt is :untouched | :only_claimed
  }

  position = slot.position
  sights = observe(edit group, position, slot)
  if agreed(sights.filter_map(sight => sight.value.record.decision())) is some(decision) {
    return :decided(decision)
  }

  replies = replies_in(slot, sights)
  match verdict.judge(slot.voters, replies) {
    :decided(ballot, entry) => {
      witnesses = verdict.witnesses(replies, Slip { ballot, offer: entry })
      :decided(Decision.confirmed(slot, ballot, entry, witnesses))
    }
    :open(:outbid(_, entry, _) | :minority(_, entry)) => :offered(entry, paxos.slips_of(replies))
    :open(_) if position < frontier.position or sights.any(sight => sight.value.is_pruned) =>
      fail lost_record(position)
    :open(:too_few_folders) =>
      fail Failure.unavailable("{slot.quorum_needed()}, so the list may be longer")
    :open(:untouched | :only_claimed) => :vacant
  }
}

pub fn lost_record(position: Position) -> Failure {
  :unavailable("position {position} has lost its record")
}

// Passes each decision to `handle`, in order. Returns the position after them if it has an offer.
pub fn each_decision(edit group: Group, handle: fn(Decision)) -> Position? {
  // It only reads. A sync makes sure that what it saw will last.
  claim never uses files except [files.read, io.Folder.open_to_edit, io.Folder.sync, handle]

  frontier = group.frontier()
  var slot = group.first_slot(), reader = Reader()
  loop {
    recorded = decision_in(reader.copies(edit group, slot.position))
    decision = recorded else match look_closer(edit group, slot, frontier) {
      :decided(decision) => decision
      :offered(_, _) if slot.position < frontier.position => fail lost_record(slot.position)
      :offered(_, _) => return slot.position
      :vacant => return none
    }

    handle(decision)
    slot = decision.next_slot()
  }
}
