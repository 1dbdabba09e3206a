// Reading the list back from the folders, without changing them.
import ./entries { Decision, Position, Slot }
import ./group { Answer, Failure, Group, agreed }
import ./paxos { Reply }
import ./store { Record, Sight }
import ./verdict { Verdict }

const batch_size = 64

// Reads records a batch at a time, for a walk through the list.
pub type Reader { start: Position = 1, end: Position = 1, batch: List<Answer<List<Record>>> = [] }

pub fn Reader.new() -> Reader { Reader {} }

// Returns what each folder that answered has for a position.
pub fn Reader.copies(edit self, edit group: Group, position: Position) -> List<Answer<Record>> {
  if not (@start <= position < @end) {
    @start = position
    @end = position + batch_size
    @batch = group.ask(store => List.filled_by(batch_size, i => store.read_record(position + i)))
  }

  @batch.map(answer => {
    Answer { site: answer.site, id: answer.id, value: answer.value[position - @start] }
  })
}

pub fn decision_in(copies: [Answer<Record>]) -> Decision? {
  agreed(copies.filter_map(answer => answer.value.decision()))
}

// Returns the slips of the folders that could vote on the slot.
pub fn replies_in(slot: Slot, sights: [Answer<Sight>]) -> List<Reply> {
  sights
    .filter(sight => slot.voters.has(sight.id) and sight.value.damaged.is_empty())
    .map(sight => Reply { folder: sight.id, slips: sight.value.slips })
}

// Passes each decision to `handle`, in order. Returns the first open position, and whether anything
// was offered there. It fails, after the last one that it can show, if there may be more.
pub fn each_decision(edit group: Group, handle: fn(Decision)) -> (Position, Bool) {
  frontier = group.frontier()
  var slot = group.first_slot(), reader = Reader()
  loop {
    position = slot.position
    decision = decision_in(reader.copies(edit group, position)) else {
      sights = group.ask(store => store.observe(position))
      agreed(sights.filter_map(sight => sight.value.record.decision())) else {
        match verdict.judge(slot.voters, replies_in(slot, sights)) {
          :decided(_, entry) => Decision { slot, entry }
          :open(_) if position < frontier.position =>
            fail Failure.unavailable("position {position} has lost its record")
          :open(:too_few_folders) =>
            fail Failure.unavailable("{slot.quorum_needed()}, so the list may be longer")
          :open(:untouched | :only_claimed) => return (position, false)
          :open(:outbid(_, _, _) | :minority(_, _)) => return (position, true)
        }
      }
    }

    handle(decision)
    slot = decision.next_slot()
  }
}
