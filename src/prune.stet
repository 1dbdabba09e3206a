// Removing the ballot files of positions that every voter has on record, while the group works on.
import ./entries { Position, Voters }
import ./group { Group }
import ./store { Trouble }

// A visit has to end within the timeout, so it spends only a part of that on removals.
const parts_per_timeout = 4

// The group's folders have to be the `voters`, with durable records up to `last`. One that fails is
// left with a trouble, and the others go on.
pub fn prune(edit group: Group, last: Position, voters: Voters) {
  size = group.sites.size
  marked = group.ask_until(
    answers => answers.size == size,
    store => {
      if not voters.has(store.label.id) { fail Trouble.was_away }
      store.mark_as_pruned(last)
    },
  )

  patience = group.timeout / parts_per_timeout
  var backlogs = marked.map(answer => answer.value)
  while backlogs.any(backlog => not backlog.positions.is_empty()) {
    visits = group.ask_until(
      answers => answers.size == size,
      store => {
        backlog = try backlogs.first_where(one => one.folder == store.label.id)
        some(store.remove_ballots(backlog, patience))
      },
    )

    backlogs = visits.filter_map(answer => answer.value)
  }
}
