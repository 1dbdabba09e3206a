// Runs ballots on real folders, by the rules in paxos.stet.
import tasks
import ./entries { Decision, Entry, Id, Slot, new_id }
import ./group { Failure, Group, agreed }
import ./paxos { Ballot, Reply, Round, Slip }
import ./search { Search }
import ./store { Store, Trouble }
import ./turns { Turns }

// A folder that has the decision's record gives that, and takes no more ballots.
type Response = record(Decision) | slips(List<Slip>)

// Writes a slip to each voter and reads the others'. It also returns any decision that's on record.
fn exchange(edit group: Group, slot: Slot, slip: Slip) -> (Decision?, List<Reply>) {
  // This very slip goes to the slot's voters, and to no other folder.
  claim before Store.exchange(store, position, written) {
    position == slot.position and written == slip and slot.voters.has(store.label.id)
  }

  claim if succeeds {
    every reply in result.1 { reply.slips.has(slip) }
  }

  claim if succeeds and result.0 is some(decision) { decision.slot.position == slot.position }

  answers = group.ask(store => {
    // A folder votes only if it had no mark for the position after its slips were read.
    claim if succeeds and result is :slips(slips) {
      Store.exchange returned slips
        and after Store.exchange returned _ { Store.has_pruned(_, slot.position) returned false }
    }

    if store.read_record(slot.position) is :held(decision) { return Response.record(decision) }
    if not slot.voters.has(store.label.id) { fail Trouble.not_a_voter }
    if store.unless_pruned(slot.position, () => store.exchange(slot.position, slip))
        is some(slips) {
      return Response.slips(slips)
    }

    // The record came before the pruning, so it's there now unless it's lost.
    :held(decision) = store.read_record(slot.position) else fail store.record_damage(slot.position)
    Response.record(decision)
  })

  var records = List<Decision>(), replies = List<Reply>()
  for answer in take answers {
    match take answer.value {
      :record(decision) if decision.slot.position == slot.position => records.push(decision)
      :slips(slips) if slips.has(slip) => replies.push(Reply { folder: answer.id, slips })
      :record(_) | :slips(_) => panic("a folder answers the question that it was asked")
    }
  }

  (agreed(records), replies)
}

type Outcome =
  | decided(Decision)
  | vacant  // Nothing was found, and the proposer has nothing of its own.
  | stopped(obstacle: paxos.Obstacle, offered: Entry?)

fn run_ballot(edit group: Group, slot: Slot, ballot: Ballot, own: Entry?) -> Outcome {
  // These are the steps that agreement.stet assumes. An offer follows this ballot's claim, if a
  // majority showed nothing higher, and it repeats the highest offer that was found.
  claim exchange.calls.size <= 2
  claim before exchange(_, at, slip) {
    at == slot
      and slip.ballot == ballot
      and (slip.offer is not some(entry)
        or (last exchange(_, _, first) returned seen
          and first.offer is none
          and paxos.is_clear(slot.voters, ballot, seen.1)
          and paxos.may_offer(seen.1, entry)
          and (own == entry or not paxos.has_no_offer(seen.1))))
  }

  // A decision was on record already, or else a majority took its offer and showed nothing higher.
  claim if succeeds and result is :decided(decision) {
    last exchange(_, _, slip) returned seen
      and (seen.0 == decision
        or (decision.slot == slot
          and slip.offer == decision.entry
          and paxos.is_clear(slot.voters, ballot, seen.1)))
  }

  claim if succeeds and result is :decided(decision) { decision.slot.position == slot.position }
  claim if succeeds and result is :vacant { own is none }

  // A ballot that stops owns up to what it offered.
  claim if succeeds and result is :stopped(_, offered) {
    every exchange(_, _, slip) returned _ { slip.offer is none or slip.offer == offered }
  }

  claim if succeeds and result is :stopped(:outbid(rival), _) { rival.is_above(ballot) }

  (known, found) = exchange(edit group, slot, Slip { ballot })
  if known is some(decision) { return :decided(decision) }
  if paxos.obstacle(slot.voters, ballot, found) is some(obstacle) {
    return :stopped(obstacle, none)
  }

  entry = paxos.entry_to_offer(found, own) else return :vacant
  (known_since, replies) = exchange(edit group, slot, Slip { ballot, offer: entry })
  if known_since is some(decision) { return :decided(decision) }
  if paxos.obstacle(slot.voters, ballot, replies) is some(obstacle) {
    return :stopped(obstacle, entry)
  }

  :decided(Decision.confirmed(slot, ballot, entry, replies))
}

spec fn has_offered(entry: Entry?) -> Bool {
  any run_ballot returned :stopped(_, offered) { offered == entry }
}

pub type Proposer { turns: Turns = Turns() }

pub fn Proposer.new() -> Proposer { Proposer {} }

// Runs ballots until the slot is decided, and records the decision. With no entry of its own, it
// returns none if nothing was offered there.
pub fn Proposer.settle(edit self, edit group: Group, slot: Slot, own: Entry?) -> Decision? {
  claim if succeeds and own is not none { result is not none }
  claim if succeeds and result is some(decision) {
    decision.slot.position == slot.position and last run_ballot returned :decided(decision)
  }

  // No ballot is used twice, so none can offer two entries.
  claim before run_ballot(_, at, ballot, entry) {
    at == slot
      and entry == own
      and new_id returned ballot.proposer
      and every run_ballot(_, _, earlier, _) returned _ { earlier.round < ballot.round }
  }

  claim before Group.record(_, decision) { last run_ballot returned :decided(decision) }

  // A proposal that was offered is left in doubt, and is never said to have failed.
  claim if fails and run_ballot never failed and own is not none and has_offered(own) {
    fails Failure.in_doubt(_)
  }

  // A new id keeps these ballots apart from all others, even those of this process.
  proposer = new_id()
  var round: Round = @turns.first_round(), has_offered_own = false
  loop {
    invariant has_offered_own or own is none or not has_offered(own)

    start = Clock.monotonic()
    outcome = run_ballot(edit group, slot, Ballot { round, proposer }, own)
    @turns.note_ballot(Clock.monotonic() - start)
    match outcome {
      :decided(decision) => {
        _ = group.record(decision)  // The ballots hold the decision, even if this fails.
        @turns.note_decision(is_own: decision.entry == own)
        return decision
      }
      :vacant => return none
      :stopped(obstacle, offered) => {
        if offered is not none and offered == own { has_offered_own = true }
        :outbid(rival) = obstacle else fail lost_majority(slot, own, has_offered_own)
        round = rival.round + 1
      }
    }

    _ = tasks.sleep(@turns.take_pause(longest: group.timeout * 2))
  }
}

fn lost_majority(slot: Slot, own: Entry?, has_offered_own: Bool) -> Failure {
  problem = slot.quorum_needed()
  entry = own else return :unavailable(problem)
  if has_offered_own {
    return :in_doubt("{problem}; the proposal was offered there, and may yet be decided")
  }

  if entry.key() is some(key) {
    return :unavailable(
      "{problem}; this try didn't offer it there, but another with key {key} may have"
    )
  }

  :unavailable("{problem}; the proposal won't be decided")
}

// Returns the slot's decision, which is `own` unless another entry got there first.
pub fn Proposer.compete(edit self, edit group: Group, slot: Slot, own: Entry) -> Decision {
  claim before Proposer.settle(_, _, at, entry) { at == slot and entry == own }
  claim if succeeds {
    result.slot.position == slot.position
      and last Proposer.settle returned some(decision)
      and decision == result
  }

  @settle(edit group, slot, own) else panic("a proposer with an entry always has one to offer")
}

// Offers a command at each slot from `start` on, until it's decided. It moves on only once it knows
// that a slot went to something else, so the command can't be decided twice.
pub fn Proposer.append(edit self, edit group: Group, start: Slot, text: Str) -> Decision {
  claim before Proposer.compete(_, _, slot, own) {
    own is :command(command)
      and command.text == text
      and new_id returned command.id
      and every Proposer.compete(_, _, earlier, entry) returned decision {
        entry == own
          and decision.entry != own
          and decision.slot.position == earlier.position
          and earlier.position < slot.position
      }
  }

  // What it reports is a decision for this very command, and not for another with the same text.
  claim if succeeds {
    last Proposer.compete(_, _, _, own) returned decision
      and decision == result
      and result.entry == own
  }

  _ = tasks.sleep(@turns.take_rest())
  own: Entry = :command(entries.Command { id: new_id(), text })
  var slot = start
  loop {
    decision = @compete(edit group, slot, own)
    if decision.entry == own { return decision }
    slot = decision.next_slot()
  }
}

// Returns the entry that has `own`'s key, after offering `own` for as long as the key is free. That
// takes knowing every earlier entry, so no two entries get one key.
pub fn Proposer.append_keyed(
  edit self,
  edit group: Group,
  edit search: Search,
  own: Entry,
) -> Decision {
  // The entry is offered only at the slot where its key was just found to be free.
  claim before Proposer.compete(_, _, slot, entry) {
    entry == own
      and last Search.state_of(asked, asked_key) returned :free
      and asked_key == own.key()
      and asked.next == slot
  }

  claim before Search.note(_, decision) { last Proposer.compete returned decision }
  claim if succeeds { result.entry.key() == own.key() }

  key = own.key() else panic("the entry has a key")
  if search.state_of(key) is :free { _ = tasks.sleep(@turns.take_rest()) }
  loop {
    match search.state_of(key) {
      :taken(decision) => return decision
      :unknown(reason) => fail unknown_key(key, reason)
      :free => search.note(@compete(edit group, search.next, own))
    }
  }
}

pub fn unknown_key(key: Str, reason: Str) -> Failure {
  :unavailable("{reason}; it isn't known whether key {key} is free")
}
