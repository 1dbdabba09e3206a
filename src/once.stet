// The proof that the list holds nothing that wasn't proposed, and no command or key twice.
// Nothing here runs.
import ./entries { CommandKey, Decision, Entry, Position }
import ./one_list { Events, Offer, confirmation_of, lists_agree }
import ./paxos { has_no_offer }

// A proposer that had found no offer there offered this entry as its own.
pub spec fn was_proposed(events: Events, entry: Entry, position: Position) -> Bool {
  any offer in events.offers {
    offer.slot.position == position
      and offer.attempt.entry == entry
      and has_no_offer(offer.attempt.found)
  }
}

// The entry was proposed at a later position only once each earlier try was known to have lost.
// `Proposer.append` claims this of its command, whose id nobody else has.
pub spec fn moves_on_after_losing(events: Events, entry: Entry) -> Bool {
  every earlier: Position {
    every later: Position {
      if earlier < later
          and was_proposed(events, entry, earlier)
          and was_proposed(events, entry, later) {
        any lesson in events.lessons {
          lesson.decision.slot.position == earlier and lesson.decision.entry != entry
        }
      }
    }
  }
}

// An entry is decided only at a position where it was proposed.
pub proof fn decision_was_proposed(events: Events, decision: Decision) {
  require events.are_lawful(), events.has_learned(decision)

  claim was_proposed(events, decision.entry, decision.slot.position)

  spec attempt = confirmation_of(events, decision).attempt
  prove every offer in events.offers {
    if offer.attempt == attempt { was_proposed(events, attempt.entry, offer.slot.position) }
  } by {
    offer_was_proposed(events, offer)
  }
}

// An offer that was adopted comes from a lower ballot, so following them back ends at a proposer.
proof fn offer_was_proposed(events: Events, offer: Offer) {
  require events.are_lawful(), events.offers.has(offer)
  decreases (offer.attempt.ballot.round, offer.attempt.ballot.proposer)

  claim was_proposed(events, offer.attempt.entry, offer.slot.position)

  prove every lower in events.offers {
    if offer.attempt.ballot.is_above(lower.attempt.ballot) {
      was_proposed(events, lower.attempt.entry, lower.slot.position)
    }
  } by {
    offer_was_proposed(events, lower)
  }
}

// A command has one position at most.
pub proof fn decided_once(events: Events, first: Decision, second: Decision) {
  require events.are_lawful(), events.has_learned(first), events.has_learned(second)
  require first.entry == second.entry, moves_on_after_losing(events, first.entry)

  claim first == second

  decision_was_proposed(events, first)
  decision_was_proposed(events, second)
  prove every lesson in events.lessons {
    if lesson.decision.slot.position == first.slot.position { lesson.decision == first }
  } by {
    lists_agree(events, lesson.decision, first)
  }

  prove every lesson in events.lessons {
    if lesson.decision.slot.position == second.slot.position { lesson.decision == second }
  } by {
    lists_agree(events, lesson.decision, second)
  }
}

// An entry with this key was proposed only where every earlier position was known to have another.
// `Proposer.append_keyed` claims this, by way of its search.
pub spec fn waits_until_free(events: Events, key: CommandKey) -> Bool {
  every offer in events.offers {
    if offer.attempt.entry.key() == key and has_no_offer(offer.attempt.found) {
      every earlier in 1..offer.slot.position {
        any lesson in events.lessons {
          lesson.decision.slot.position == earlier and lesson.decision.entry.key() != key
        }
      }
    }
  }
}

// A key has one entry at most. So a cancelled command is never decided, and everybody who learns a
// key's entry learns the same one.
pub proof fn key_has_one_entry(events: Events, key: CommandKey, first: Decision, second: Decision) {
  require events.are_lawful(), events.has_learned(first), events.has_learned(second)
  require first.entry.key() == key, second.entry.key() == key, waits_until_free(events, key)

  claim first == second

  decision_was_proposed(events, first)
  decision_was_proposed(events, second)
  prove every lesson in events.lessons {
    if lesson.decision.slot.position == first.slot.position { lesson.decision == first }
  } by {
    lists_agree(events, lesson.decision, first)
  }

  prove every lesson in events.lessons {
    if lesson.decision.slot.position == second.slot.position { lesson.decision == second }
  } by {
    lists_agree(events, lesson.decision, second)
  }
}
