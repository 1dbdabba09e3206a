// The proof that the rules in paxos.stet never decide two entries for one position. It holds for
// any number of folders and proposers, in any order, wherever each of them stops. Nothing here
// runs.
import ./entries { Entry, Id }
import ./paxos { Ballot, Reply, Slip, has_replied, is_clear, may_offer }

// A ballot that got as far as an offer. `found` is what its proposer read after writing its claim.
pub data Attempt { ballot: Ballot, found: List<Reply>, entry: Entry }

// What somebody read from the folders that already held an attempt's offer.
pub data Confirmation { attempt: Attempt, replies: List<Reply> }

pub spec fn is_from(attempts: [Attempt], slip: Slip) -> Bool {
  any attempt in attempts {
    attempt.ballot == slip.ballot and slip.offer == attempt.entry
  }
}

// Its proposer followed the rules, its ballot offered no other entry, and every offer that it read
// before making its own came from another of the position's `attempts`.
pub spec fn is_lawful(voters: [Id], attempts: [Attempt], attempt: Attempt) -> Bool {
  is_clear(voters, attempt.ballot, attempt.found)
    and may_offer(attempt.found, attempt.entry)
    and every other in attempts {
      other.ballot != attempt.ballot or other.entry == attempt.entry
    }
    and every reply in attempt.found {
      every slip in reply.slips {
        slip.offer is none or (slip.ballot != attempt.ballot and is_from(attempts, slip))
      }
    }
}

pub spec fn follows_rules(voters: [Id], attempts: [Attempt]) -> Bool {
  every attempt in attempts { is_lawful(voters, attempts, attempt) }
}

// This is all that's asked of a folder. If two slips are each written there and followed by a read,
// then at least one of the reads shows the other slip, since one of the writes came first.
pub spec fn one_sees_the_other(claimant: Attempt, confirmation: Confirmation) -> Bool {
  every after_claim in claimant.found {
    every after_offer in confirmation.replies {
      after_claim.folder != after_offer.folder
        or after_claim.slips.has(offer_of(confirmation.attempt))
        or after_offer.slips.has(Slip { ballot: claimant.ballot })
    }
  }
}

pub spec fn offer_of(attempt: Attempt) -> Slip {
  Slip { ballot: attempt.ballot, offer: attempt.entry }
}

pub spec fn decides(voters: [Id], attempts: [Attempt], confirmation: Confirmation) -> Bool {
  attempts.has(confirmation.attempt)
    and is_clear(voters, confirmation.attempt.ballot, confirmation.replies)
    and every attempt in attempts { one_sees_the_other(attempt, confirmation) }
}

// No two processes ever decide different entries for one position.
pub proof fn decisions_agree(
  voters: [Id],
  attempts: [Attempt],
  first: Confirmation,
  second: Confirmation,
) {
  require follows_rules(voters, attempts)
  require decides(voters, attempts, first), decides(voters, attempts, second)

  claim first.attempt.entry == second.attempt.entry

  if first.attempt.ballot.is_above(second.attempt.ballot) {
    later_offers_repeat(voters, attempts, second, first.attempt)
  } else {
    later_offers_repeat(voters, attempts, first, second.attempt)
  }
}

// Once an entry is decided, every ballot from there up offers it. Such a ballot read the decided
// offer, so it adopted one that's at least as high, and that one repeats the entry by induction.
proof fn later_offers_repeat(
  voters: [Id],
  attempts: [Attempt],
  decided: Confirmation,
  later: Attempt,
) {
  require follows_rules(voters, attempts), decides(voters, attempts, decided)
  require attempts.has(later), not decided.attempt.ballot.is_above(later.ballot)
  decreases (later.ballot.round, later.ballot.proposer)

  claim later.entry == decided.attempt.entry

  if later.ballot == decided.attempt.ballot { return }
  reads_decided_offer(voters, decided, later)
  prove every earlier in attempts {
    if later.ballot.is_above(earlier.ballot)
        and not decided.attempt.ballot.is_above(earlier.ballot) {
      earlier.entry == decided.attempt.entry
    }
  } by {
    later_offers_repeat(voters, attempts, decided, earlier)
  }
}

// Two majorities share a folder. The decision didn't see the later claim there, so the claim's
// proposer saw the offer.
proof fn reads_decided_offer(voters: [Id], decided: Confirmation, later: Attempt) {
  require is_clear(voters, decided.attempt.ballot, decided.replies)
  require is_clear(voters, later.ballot, later.found)
  require one_sees_the_other(later, decided), later.ballot.is_above(decided.attempt.ballot)

  claim paxos.was_read(later.found, offer_of(decided.attempt))

  counts_overlap(
    voters,
    voter => has_replied(decided.replies, voter),
    voter => has_replied(later.found, voter),
  )
}

// The assumptions above can be met. Here a second proposer adopts an offer, and both decide.
pub proof fn both_can_decide(entry: Entry) {
  spec early = Ballot { round: 1, proposer: 0 }
  spec late = Ballot { round: 2, proposer: 0 }
  spec slips = [Slip { ballot: early }, Slip { ballot: early, offer: entry }, Slip { ballot: late }]
  spec first = Attempt { ballot: early, found: [Reply { folder: 7, slips: slips[..1] }], entry }
  spec second = Attempt { ballot: late, found: [Reply { folder: 7, slips }], entry }
  spec first_read = Reply { folder: 7, slips: slips[..2] }
  spec second_read = Reply { folder: 7, slips: slips + [offer_of(second)] }

  claim follows_rules([7], [first, second])
  claim decides([7], [first, second], Confirmation { attempt: first, replies: [first_read] })
  claim decides([7], [first, second], Confirmation { attempt: second, replies: [second_read] })
}
