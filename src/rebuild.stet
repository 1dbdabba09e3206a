// Putting a blank folder in the place of a lost or emptied one.
//
// The lost folder's ballots can't be restored, since a frozen proposer may still be counting on one
// that no other folder has. So the new folder gets a new id, and the change is itself an entry in
// the list. The new folder votes only on the positions after it, and the old one, should it turn up
// again, only on those up to it. Each position thus keeps one fixed set of voters.
import ./entries { Entry, Id, Number, Rebuild, Slot, new_id }
import ./group { Failure, Group }
import ./proposer { Proposer }
import ./repair
import ./store { Label }

// Picks the voter to replace, which has to be one that isn't among those `present`.
fn lost_number(voters: [Id], present: [Id], asked: Number?) -> Number {
  claim if succeeds {
    result <= voters.size and not present.has(voters[result - 1])
  }

  claim if succeeds { asked is none or asked == result }

  if asked is some(number) {
    voter = voters.get(number - 1) else fail Failure.refused("there's no folder {number}")
    if present.has(voter) { fail Failure.refused("folder {number} isn't lost") }
    return number
  }

  index = voters.find_where(voter => not present.has(voter))
    else fail Failure.refused("no folder is lost")

  if voters.count(voter => not present.has(voter)) > 1 {
    fail Failure.refused("several folders are absent, so choose one with --number")
  }

  index + 1
}

// Returns the target's id, or none if it's blank.
fn id_of(group: Group) -> Id? {
  site = group.target()
  match site.trouble {
    none => site.label?.id
    some(:missing | :unlabeled) => none
    some(:damaged(_) | :foreign) =>
      fail Failure.refused("{site.folder.name} has to be emptied first")
    some(:silent | :was_away | :failed(_) | :not_a_voter) => fail unusable(group)
  }
}

fn unusable(group: Group) -> Failure {
  :unavailable("{group.target().folder.name} couldn't be brought up to date")
}

fn check_is_current(group: Group) {
  if group.target().trouble is not none { fail unusable(group) }
}

// Labels a blank folder, and returns its id.
fn label_anew(group: Group) -> Id {
  // The folder never gets an old id back. It gets one that has just been drawn at random.
  claim before store.create(_, label) { new_id returned label.id }

  label = Label { founders: group.first_slot().voters, id: new_id(), has_mirror: true }
  folder = group.target().folder
  folder.run(group.timeout, () => store.create(folder.path, label))
  label.id
}

// Makes the group's target a voter that holds every record, and returns its number. If it's
// interrupted, running it again finishes the work.
pub fn rebuild(edit group: Group, asked: Number?) -> Number {
  // Without a majority this fails, before the target has been given a label.
  var slot = repair.repair(edit group).next
  known_id = id_of(group)
  if known_id is some(id) and slot.number_of(id) is some(number) { return number }

  number = lost_number(slot.voters, group.ask(_ => true).map(answer => answer.id), asked)
  lost = slot.voters[number - 1]
  id = known_id else label_anew(group)
  if known_id is none {
    group.drop_other_names_of_target()  // A link that led nowhere may lead there now.
    group.forget_blank_folders()
    slot = repair.repair(edit group).next
  }

  own: Entry = :rebuild(Rebuild { number, folder: id })
  var proposer = Proposer()
  loop {
    check_is_current(group)
    if slot.number_of(id) is some(taken) { return taken }
    if slot.number_of(lost) != number {
      fail Failure.refused("another process has rebuilt folder {number}")
    }

    slot = proposer.compete(edit group, slot, own).next_slot()
  }
}
