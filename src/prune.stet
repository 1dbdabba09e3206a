// Removing the ballot files of positions that every voter has on record, while the group works on.
import ./entries { Position, Voters }
import ./group { Group }
import ./store { Trouble }

// A visit has to end within the timeout, so it gives each box only a part of that.
const parts_per_timeout = 8

// The group's folders have to be the `voters`, with durable records up to `last`. One that fails is
// left with a trouble, and the others go on.
pub fn prune(edit group: Group, last: Position, voters: Voters) {
  size = group.sites.size
  marked = group.ask_until(
    answers => answers.size == size,
    store => {
      if not voters.has(store.label.id) { fail Trouble.was_away }
      store.mark_as_pruned(last)
    },
  )

  patience = group.timeout / parts_per_timeout
  var unfinished = marked.map(answer => answer.value)
  while not unfinished.is_empty() {
    visits = group.ask_until(
      answers => answers.size == size,
      store => {
        mark = try unfinished.first_where(one => one.folder == store.label.id)
        if store.remove_ballots(mark, patience) { none } else { some(mark) }
      },
    )

    unfinished = visits.filter_map(answer => answer.value)
  }
}
