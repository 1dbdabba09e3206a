// The proof that all processes learn one list, across any rebuilds, and whether they learn from
// ballots or from records. Unlike agreement.stet, it doesn't assume that they use the same voters
// for a position. Nothing here runs.
import ./agreement { Attempt, Confirmation, decides, follows_rules, is_lawful, offer_of }
import ./entries { Decision, Id, Rebuild, Slot, Voters }
import ./paxos { Ballot, Reply, Slip }

// An attempt, with the position and the voters that its proposer had in mind.
pub data Offer { slot: Slot, attempt: Attempt }

pub type Source = ballots(Confirmation) | record
pub data Lesson { decision: Decision, source: Source }

// All that a group's processes ever did. The lessons are in the order that they were learned.
pub data Events { founders: Voters, offers: List<Offer>, lessons: List<Lesson> }

// Ballot files are kept by position, so these attempts meet whichever voters they had in mind.
pub spec fn Events.attempts_at(self, position: Int) -> [Attempt] {
  @offers.filter(offer => offer.slot.position == position).map(offer => offer.attempt)
}

pub spec fn Events.has_learned(self, decision: Decision) -> Bool {
  any lesson in @lessons { lesson.decision == decision }
}

// A slot is the first one, or follows a decision that somebody learned.
pub spec fn Events.has_reached(self, slot: Slot) -> Bool {
  (slot.position == 1 and slot.voters == @founders)
    or any lesson in @lessons { lesson.decision.leads_to(slot) }
}

pub spec fn Events.confirms(self, decision: Decision, confirmation: Confirmation) -> Bool {
  @has_reached(decision.slot)
    and confirmation.attempt.entry == decision.entry
    and decides(decision.slot.voters, @attempts_at(decision.slot.position), confirmation)
}

// This is all that the proofs below assume. Each process goes by the voters of its own slot, and a
// record only repeats what somebody learned earlier.
pub spec fn Events.are_lawful(self) -> Bool {
  every offer in @offers {
    @has_reached(offer.slot)
      and is_lawful(offer.slot.voters, @attempts_at(offer.slot.position), offer.attempt)
  }
    and every index, lesson in @lessons {
      match lesson.source {
        :ballots(confirmation) => @confirms(lesson.decision, confirmation)
        :record => any earlier in 0..index { @lessons[earlier].decision == lesson.decision }
      }
    }
}

// No two processes ever learn different entries, or different voters, for one position.
pub proof fn lists_agree(events: Events, first: Decision, second: Decision) {
  require events.are_lawful(), events.has_learned(first), events.has_learned(second)
  require first.slot.position == second.slot.position
  decreases (first.slot.position, 1)

  claim first == second

  spec slot = first.slot
  spec attempts = events.attempts_at(slot.position)
  spec one = confirmation_of(events, first)
  spec other = confirmation_of(events, second)
  voters_agree(events, slot, second.slot)
  prove every offer in events.offers {
    if offer.slot.position == slot.position { offer.slot == slot }
  } by {
    voters_agree(events, slot, offer.slot)
  }

  agreement.decisions_agree(slot.voters, attempts, one, other)
}

// Everybody uses the same voters for a position, since they agree on the entry before it.
pub proof fn voters_agree(events: Events, first: Slot, second: Slot) {
  require events.are_lawful(), events.has_reached(first), events.has_reached(second)
  require first.position == second.position
  decreases (first.position, 0)

  claim first == second

  if events.lessons.first_where(lesson => lesson.decision.leads_to(first)) is some(one)
      and events.lessons.first_where(lesson => lesson.decision.leads_to(second)) is some(other) {
    lists_agree(events, one.decision, other.decision)
  }
}

// However often a record was copied, the first to learn its decision did so from the ballots.
pub spec fn confirmation_of(events: Events, decision: Decision) -> Confirmation {
  require events.are_lawful(), events.has_learned(decision)
  claim events.confirms(decision, result)

  first = events.lessons.first_where(lesson => lesson.decision == decision) else never
  :ballots(confirmation) = first.source else never
  confirmation
}

// A folder that isn't a founder votes only after its own rebuild has been decided.
pub proof fn voter_was_admitted(events: Events, slot: Slot, folder: Id) {
  require events.are_lawful(), events.has_reached(slot), slot.voters.has(folder)
  decreases slot.position

  claim events.founders.has(folder) or any lesson in events.lessons {
    lesson.decision.slot.position < slot.position
      and lesson.decision.entry is :rebuild(rebuild)
      and rebuild.folder == folder
  }

  if events.lessons.first_where(lesson => lesson.decision.leads_to(slot)) is some(previous)
      and previous.decision.slot.voters.has(folder) {
    spec _ = confirmation_of(events, previous.decision)
    voter_was_admitted(events, previous.decision.slot, folder)
  }
}

// The assumptions can be met. Here folder 7 decides that 8 replaces it, somebody reads the record
// of that, and then 8 decides the next entry.
pub proof fn can_outlive_its_founder(first: Decision, second: Decision) {
  require first.slot.position == 1, first.slot.voters == [7]
  require first.entry == :rebuild(Rebuild { number: 1, folder: 8 })
  require second.slot.position == 2, second.slot.voters == [8]

  spec ballot = Ballot { round: 1, proposer: 0 }
  spec slips = [Slip { ballot }]
  spec one = Attempt { ballot, found: [Reply { folder: 7, slips }], entry: first.entry }
  spec two = Attempt { ballot, found: [Reply { folder: 8, slips }], entry: second.entry }
  spec by_old = Confirmation {
    attempt: one,
    replies: [Reply { folder: 7, slips: slips + [offer_of(one)] }],
  }

  spec by_new = Confirmation {
    attempt: two,
    replies: [Reply { folder: 8, slips: slips + [offer_of(two)] }],
  }

  spec events = Events {
    founders: [7],
    offers: [Offer { slot: first.slot, attempt: one }, Offer { slot: second.slot, attempt: two }],
    lessons: [
      Lesson { decision: first, source: :ballots(by_old) },
      Lesson { decision: first, source: :record },
      Lesson { decision: second, source: :ballots(by_new) },
    ],
  }

  claim events.are_lawful()
}
