const entry: Entry = :command(entries.Command { id: 0, text: "x" })
const low = Ballot { round: 1, proposer: 9 }
const high = Ballot { round: 2, proposer: 1 }
const claimed: List<Slip> = [Slip { ballot: low }]
const offered: List<Slip> = [Slip { ballot: low }, Slip { ballot: low, offer: entry }]
const overtaken: List<Slip> = offered + [Slip { ballot: high }]

// Judges what was read from the first few of three voters.
fn verdict_on(folders: List<List<Slip>>) -> Verdict {
  judge([0, 1, 2], List.filled_by(folders.size, folder => Reply { folder, slips: folders[folder] }))
}

test "an offer that a majority holds unchallenged is decided" {
  expect verdict_on([offered, offered]) == :decided(low, entry)
  expect verdict_on([offered, overtaken, offered]) == :decided(low, entry)
}

test "a lone offer confirms nothing, and still counts as the highest" {
  replies = [
    Reply { folder: 0, slips: offered },
    Reply { folder: 1, slips: offered, lone: offered[1..] },
  ]
  expect judge([0, 1, 2], replies) == :open(:minority(low, entry))
  expect judge([1], replies[1..]) == :open(:minority(low, entry))
}

test "each open position has its reason" {
  expect verdict_on([]) == :open(:too_few_folders)
  expect verdict_on([offered]) == :open(:too_few_folders)
  expect verdict_on([[], []]) == :open(:untouched)
  expect verdict_on([claimed, []]) == :open(:only_claimed)
  expect verdict_on([offered, claimed, claimed]) == :open(:minority(low, entry))
  expect verdict_on([offered, overtaken, claimed]) == :open(:outbid(low, entry, high))
}
