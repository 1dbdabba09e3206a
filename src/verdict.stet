// What a position's ballot files show to somebody who only reads them.
import ./entries { Entry, Id }
import ./paxos {
  Ballot, Reply, Slip, folders_of, has_replied, is_clear, is_majority, slips_of, was_read,
}

pub type Verdict = decided(Ballot, Entry) | open(Doubt)

// Why the files don't show a decision. `outbid` and `minority` are about the highest offer.
pub type Doubt =
  | too_few_folders
  | untouched
  | only_claimed
  | outbid(offer: Ballot, entry: Entry, by: Ballot)
  | minority(offer: Ballot, entry: Entry)

// The folder was seen to hold this slip and no higher ballot.
pub spec fn is_witness(replies: [Reply], folder: Id, slip: Slip) -> Bool {
  any reply in replies {
    reply.folder == folder
      and reply.slips.has(slip)
      and not reply.lone.has(slip)
      and every other in reply.slips { not other.ballot.is_above(slip.ballot) }
  }
}

pub spec fn is_confirmed(voters: [Id], replies: [Reply], slip: Slip) -> Bool {
  slip.offer is not none
    and 2 * voters.count(voter => is_witness(replies, voter, slip)) > voters.size
}

// What each reason for an open position says about the files.
spec fn is_true(doubt: Doubt, voters: [Id], replies: [Reply]) -> Bool {
  has_majority = 2 * voters.count(voter => has_replied(replies, voter)) > voters.size
  match doubt {
    :too_few_folders => not has_majority
    :untouched => has_majority and every reply in replies { reply.slips.size == 0 }
    :only_claimed => has_majority
      and any reply in replies { reply.slips.size > 0 }
      and every reply in replies {
        every slip in reply.slips { slip.offer is none }
      }
    :minority(ballot, entry) => has_majority
      and is_highest_offer(replies, ballot, entry)
      and every reply in replies {
        every slip in reply.slips { not slip.ballot.is_above(ballot) }
      }
    :outbid(ballot, entry, rival) => has_majority
      and is_highest_offer(replies, ballot, entry)
      and rival.is_above(ballot)
      and any reply in replies {
        any slip in reply.slips { slip.ballot == rival }
      }
  }
}

spec fn is_highest_offer(replies: [Reply], ballot: Ballot, entry: Entry) -> Bool {
  was_read(replies, Slip { ballot, offer: entry }) and every reply in replies {
    every slip in reply.slips { slip.offer is none or not slip.ballot.is_above(ballot) }
  }
}

// Returns the replies that hold this slip and no higher ballot.
pub fn witnesses(replies: [Reply], slip: Slip) -> List<Reply> {
  claim every witness in result { replies.has(witness) and witness.holds(slip) }
  claim every witness in result {
    every other in witness.slips { not other.ballot.is_above(slip.ballot) }
  }

  claim every folder: Id {
    has_replied(result, folder) == is_witness(replies, folder, slip)
  }

  replies.filter(reply => {
    reply.holds(slip) and reply.slips.all(other => not other.ballot.is_above(slip.ballot))
  })
}

// Each reply has to have been read after all of its slips were durable.
pub fn judge(voters: [Id], replies: [Reply]) -> Verdict {
  // It asks for the same evidence as a proposer does. An offer in a majority isn't enough, since a
  // higher ballot may have read one of those folders before the offer got there.
  claim if result is :decided(ballot, entry) {
    is_clear(voters, ballot, witnesses(replies, Slip { ballot, offer: entry }))
  }

  // A position is decided exactly when an offer has a majority of witnesses.
  claim if result is :decided(ballot, entry) {
    is_confirmed(voters, replies, Slip { ballot, offer: entry })
  }

  claim if result is :open(_) {
    every reply in replies {
      every slip in reply.slips { not is_confirmed(voters, replies, slip) }
    }
  }

  claim if result is :open(doubt) { is_true(doubt, voters, replies) }

  slips = slips_of(replies)
  for index, slip in slips {
    invariant every earlier in slips[..index] { not is_confirmed(voters, replies, earlier) }

    entry = slip.offer else continue
    if paxos.obstacle(voters, slip.ballot, witnesses(replies, slip)) is none {
      return :decided(slip.ballot, entry)
    }
  }

  spec folders = folders_of(replies)
  proof count_same(voters, voter => folders.has(voter), voter => has_replied(replies, voter))
  if not is_majority(voters, folders_of(replies)) { return :open(:too_few_folders) }
  top = paxos.highest(slips) else return :open(:untouched)
  some(Slip { ballot, offer: some(entry) }) =
    paxos.highest_offer(replies) else return :open(:only_claimed)

  :open(
    if top.ballot == ballot { :minority(ballot, entry) } else { :outbid(ballot, entry, top.ballot) }
  )
}
