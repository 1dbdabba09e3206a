// Removing the ballot files of positions that every voter has on record, while the group works on.
import ./entries { Position, Voters }
import ./group { Group }
import ./store { Store, Trouble }

// A visit has to end within the timeout, so it spends only a part of that on removals.
const parts_per_timeout = 4

// The group has to have just been repaired up to `last`. A folder that fails is left with a
// trouble, and the others go on.
pub fn prune(edit group: Group, last: Position, voters: Voters) {
  // Every voter took part in all of that repair.
  proved require every site in group.sites { site.trouble is none }
  proved require every voter in voters {
    any site in group.sites { site.label?.id == voter }
  }

  claim before Store.mark_as_pruned(store, up_to) { up_to == last and voters.has(store.label.id) }

  size = group.sites.size
  marked = group.ask_until(
    answers => answers.size == size,
    store => {
      if not voters.has(store.label.id) { fail Trouble.was_away }
      store.mark_as_pruned(last)
    },
  )

  patience = group.timeout / parts_per_timeout
  var backlogs = marked.map(answer => answer.value)
  while backlogs.any(backlog => not backlog.positions.is_empty()) {
    visits = group.ask_until(
      answers => answers.size == size,
      store => {
        backlog = try backlogs.first_where(one => one.folder == store.label.id)
        some(store.remove_ballots(backlog, patience))
      },
    )

    backlogs = visits.filter_map(answer => answer.value)
  }
}
