const three: List<Id> = [1, 2, 3]

fn ballot(round: Round, proposer: Id) -> Ballot { Ballot { round, proposer } }
fn command(text: Str) -> Entry { :command(entries.Command { id: 0, text }) }
fn claimed(round: Round, proposer: Id) -> Slip { Slip { ballot: ballot(round, proposer) } }

fn offered(round: Round, proposer: Id, text: Str) -> Slip {
  Slip { ballot: ballot(round, proposer), offer: command(text) }
}

fn reply(folder: Id, take slips: List<Slip>) -> Reply { Reply { folder, slips } }

test "a majority is more than half of the voters" {
  expect is_majority(three, [3, 1])
  expect is_majority([1], [1])
  expect not is_majority(three, [2])
  expect not is_majority([1, 2, 3, 4], [1, 2])
}

test "a repeated folder or a stranger adds nothing to a majority" {
  expect not is_majority(three, [2, 2])
  expect not is_majority(three, [2, 9])
}

test "a ballot is stopped by the highest one above it, even in a single folder" {
  replies = [reply(1, [claimed(2, 5)]), reply(2, [claimed(2, 7), offered(2, 6, "x")])]
  expect obstacle(three, ballot(2, 5), replies) == :outbid(ballot(2, 7))
  expect obstacle(three, ballot(2, 7), replies) is none
  expect obstacle(three, ballot(3, 0), replies) is none
  expect obstacle(three, ballot(3, 0), replies[..1]) == :no_majority
}

test "the highest offer is adopted, and not the commonest or the last" {
  replies = [
    reply(1, [offered(1, 9, "old"), claimed(5, 1)]),
    reply(2, [offered(2, 4, "new"), offered(2, 3, "tied round")]),
    reply(3, [offered(1, 9, "old")]),
  ]
  expect entry_to_offer(replies, command("own")) == command("new")
  expect entry_to_offer(replies, none) == command("new")
}

test "a proposer offers its own entry only where nothing was offered" {
  replies = [reply(1, [claimed(1, 9)]), reply(2, [])]
  expect entry_to_offer(replies, command("own")) == command("own")
  expect entry_to_offer(replies, none) is none
}

test "a ballot's name reads back" (named: Ballot) { expect Ballot.from_name(named.name()) == named }
