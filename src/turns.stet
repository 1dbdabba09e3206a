// How a proposer shares the list with its rivals. Agreement depends on none of this.
//
// The entry that has lost the most positions bids highest, and a proposer that wins beside rivals
// rests before its next command. The length of a wait is settled before it begins, and no rival has
// to do anything to end it, so a frozen one holds up nobody.
import ./paxos { Round }

// A rest is long enough for two rivals' ballots, or for a rival to start its next run.
const ballots_per_rest = 4
const shortest_rest = 4ms
const longest_rest = 500ms  // A ballot may have seemed slow only because its process was frozen.

// There are several, so that a rival that's between two runs isn't taken for gone.
const rests_per_meeting = 3

pub type Turns {
  rest: Duration = shortest_rest,
  rests_left: Size = 0,
  pause: Duration = 0s,  // The limit on the last pause at this position.
  losses: Size = 0,      // The positions that have gone to others since this proposer last won.
}

pub fn Turns.new() -> Turns { Turns {} }

pub fn Turns.first_round(self) -> Round { @losses + 1 }

// Waits are measured in ballots, so that they suit the disks and the crowd.
pub fn Turns.note_ballot(edit self, length: Duration) {
  @rest = min(max(length * ballots_per_rest, shortest_rest), longest_rest)
}

pub fn Turns.note_decision(edit self, is_own: Bool) {
  @pause = 0s
  @losses = if is_own { 0 } else { @losses + 1 }
  if not is_own { @rests_left = rests_per_meeting }
}

// Returns how long to pause after being outbid, so that the higher ballot can finish. It's random,
// and doubles each time at one position, so that rivals don't go on outbidding each other.
pub fn Turns.take_pause(edit self, longest: Duration) -> Duration {
  @rests_left = rests_per_meeting
  @pause = min(max(@pause * 2, @rest), longest)
  @pause * (500 + Random.below(500)) / 1000
}

// Returns how long to rest before a command.
pub fn Turns.take_rest(edit self) -> Duration {
  if @rests_left == 0 { return 0s }
  @rests_left -= 1
  @rest
}
