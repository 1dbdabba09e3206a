// What a position's ballot files show to somebody who only reads them.
import ./entries { Entry, Id }
import ./paxos { Ballot, Reply, Slip, folders_of, is_clear, is_majority, slips_of }

pub type Verdict = decided(Ballot, Entry) | open(Doubt)

// Why the files don't show a decision. `outbid` and `minority` are about the highest offer.
pub type Doubt =
  | too_few_folders
  | untouched
  | only_claimed
  | outbid(offer: Ballot, entry: Entry, by: Ballot)
  | minority(offer: Ballot, entry: Entry)

// Returns the replies that hold this slip and no higher ballot.
pub fn witnesses(replies: [Reply], slip: Slip) -> List<Reply> {
  claim every witness in result { replies.has(witness) and witness.slips.has(slip) }

  replies.filter(reply => {
    reply.slips.has(slip) and reply.slips.all(other => not other.ballot.is_above(slip.ballot))
  })
}

// Each reply has to have been read after all of its slips were durable.
pub fn judge(voters: [Id], replies: [Reply]) -> Verdict {
  // It asks for the same evidence as a proposer does. An offer in a majority isn't enough, since a
  // higher ballot may have read one of those folders before the offer got there.
  claim if result is :decided(ballot, entry) {
    is_clear(voters, ballot, witnesses(replies, Slip { ballot, offer: entry }))
  }

  slips = slips_of(replies)
  for slip in slips {
    entry = slip.offer else continue
    if paxos.obstacle(voters, slip.ballot, witnesses(replies, slip)) is none {
      return :decided(slip.ballot, entry)
    }
  }

  if not is_majority(voters, folders_of(replies)) { return :open(:too_few_folders) }
  top = paxos.highest(slips) else return :open(:untouched)
  some(Slip { ballot, offer: some(entry) }) =
    paxos.highest_offer(replies) else return :open(:only_claimed)

  :open(
    if top.ballot == ballot { :minority(ballot, entry) } else { :outbid(ballot, entry, top.ballot) }
  )
}
