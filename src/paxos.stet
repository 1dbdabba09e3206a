// The rules of Disk Paxos for one position. Nothing here touches a file.
//
// A ballot has two phases. In each, its proposer adds a slip to every folder that it can reach, and
// then reads all the slips there. The first slip is a claim, which stops lower ballots. The second
// is an offer of an entry. That entry is decided once a majority of the folders have been seen to
// hold the offer and no higher ballot.
import json { Json }
import ./entries { Entry, Id }

pub type Round = Int where it >= 1

// Ballots are ordered by round, and then by proposer, so two proposers never share one.
pub data Ballot is Json { round: Round, proposer: Id }

pub fn Ballot.is_above(self, other: Ballot) -> Bool {
  claim result == ((@round, @proposer) > (other.round, other.proposer))

  @round > other.round or (@round == other.round and @proposer > other.proposer)
}

pub fn Ballot.name(self) -> Text { "{@round}-{@proposer}" }

pub fn Ballot.from_name(name: Str) -> Ballot? {
  (round, some(proposer)) = name.cut('-') else return none
  Ballot { round: try Round.of(try round.to_int()), proposer: try Id.of(try proposer.to_int()) }
}

// What one ballot file says. A claim has no offer.
pub data Slip { ballot: Ballot, offer: Entry? = none }

// The slips that were read from one folder. `lone` has the offers among them that a reader found
// in only one of the folder's two boxes. A removal could take such an offer unnoticed, so it's
// adopted like any other, but it confirms nothing.
pub data Reply { folder: Id, slips: List<Slip>, lone: List<Slip> = [] }

pub fn Reply.holds(self, slip: Slip) -> Bool { @slips.has(slip) and not @lone.has(slip) }

// A folder counts once however often it replies, and one that isn't a voter doesn't count.
pub fn is_majority(voters: [Id], folders: [Id]) -> Bool {
  claim result == (2 * voters.count(voter => folders.has(voter)) > voters.size)

  voters.count(voter => folders.has(voter)) > voters.size / 2
}

pub fn folders_of(replies: [Reply]) -> List<Id> { replies.map(reply => reply.folder) }

pub spec fn was_read(replies: [Reply], slip: Slip) -> Bool {
  any reply in replies { reply.slips.has(slip) }
}

// Returns each slip once for every folder that holds it.
pub fn slips_of(replies: [Reply]) -> List<Slip> {
  claim every slip in result { was_read(replies, slip) }
  claim every reply in replies {
    every slip in reply.slips { result.has(slip) }
  }

  replies.flat_map(reply => reply.slips)
}

pub fn highest(slips: [Slip]) -> Slip? {
  claim (result is none) == slips.is_empty()
  claim if result is some(top) {
    slips.has(top) and every slip in slips { not slip.ballot.is_above(top.ballot) }
  }

  slips.max_by(slip => (slip.ballot.round, slip.ballot.proposer))
}

pub type Obstacle = no_majority | outbid(Ballot)

pub spec fn has_replied(replies: [Reply], folder: Id) -> Bool {
  any reply in replies { reply.folder == folder }
}

// A majority of the voters replied, and no reply shows a higher ballot.
pub spec fn is_clear(voters: [Id], ballot: Ballot, replies: [Reply]) -> Bool {
  2 * voters.count(voter => has_replied(replies, voter)) > voters.size and every reply in replies {
    every slip in reply.slips { not slip.ballot.is_above(ballot) }
  }
}

// Says what stops a ballot from going on, given what its proposer read after writing a slip.
pub fn obstacle(voters: [Id], ballot: Ballot, replies: [Reply]) -> Obstacle? {
  claim (result is none) == is_clear(voters, ballot, replies)
  claim if result is some(:outbid(rival)) { rival.is_above(ballot) }

  spec folders = folders_of(replies)
  proof count_same(voters, voter => folders.has(voter), voter => has_replied(replies, voter))
  if not is_majority(voters, folders_of(replies)) { return :no_majority }
  top = try highest(slips_of(replies))
  if top.ballot.is_above(ballot) { :outbid(top.ballot) } else { none }
}

pub fn highest_offer(replies: [Reply]) -> Slip? {
  claim if result is some(top) { top.offer is not none and was_read(replies, top) }
  claim every reply in replies {
    every slip in reply.slips {
      slip.offer is none or (result is some(top) and not slip.ballot.is_above(top.ballot))
    }
  }

  highest(slips_of(replies).filter(slip => slip.offer is not none))
}

pub spec fn has_no_offer(replies: [Reply]) -> Bool {
  every reply in replies {
    every slip in reply.slips { slip.offer is none }
  }
}

// Every offer that was read is matched or outranked by an offer of `entry` that was read.
pub spec fn may_offer(replies: [Reply], entry: Entry) -> Bool {
  every reply in replies {
    every slip in reply.slips {
      slip.offer is none or has_offer_from(replies, entry, slip.ballot)
    }
  }
}

pub spec fn has_offer_from(replies: [Reply], entry: Entry, lowest: Ballot) -> Bool {
  any reply in replies {
    any slip in reply.slips { slip.offer == entry and not lowest.is_above(slip.ballot) }
  }
}

// Chooses what to offer, given what was read after a claim.
pub fn entry_to_offer(replies: [Reply], own: Entry?) -> Entry? {
  // A proposer adopts the highest-ballot value that it finds before offering its own.
  claim result == if highest_offer(replies) is some(found) { found.offer } else { own }
  claim if result is some(entry) { may_offer(replies, entry) }

  highest_offer(replies)?.offer else own
}
