// The folders that a command was given, and how to ask them all at once.
import io
import tasks
import ./entries { Decision, Id, Position, Slot, Voters }
import ./store { Label, Store, Trouble }
import ./summary { Summary }

pub type Failure =
  | refused(Text)      // The folders that were named don't suit the command.
  | unavailable(Text)  // Too many of them have failed.
  | in_doubt(Text)     // The same, but an entry was offered, and may yet be decided.
  | key_taken(Text)    // A command's key belongs to another entry.

// `name` is the path as it's shown in messages.
pub data Folder { path: Path, name: Text }

// Does work that can't go on without this folder.
pub fn Folder.run<R: Owned>(
  self,
  timeout: Duration,
  work: concurrent fn() -> R fails Trouble | io.Error,
) -> R {
  store.in_time(timeout, work) catch trouble {
    fail Failure.unavailable("{@name} {trouble.describe()}")
  }
}

// A folder, and how its visits went. One that has no trouble has done all that it was asked to.
pub type Site {
  pub readonly folder: Folder,
  pub readonly label: Label? = none,
  pub readonly trouble: Trouble? = none,
  lapse: Trouble? = none,  // Why it has missed some work. This stays even if it answers again.
  silences: Int = 0,       // The number of timeouts in a row.
}

fn Site.note_answer(edit self, label: Label) {
  // This isn't the folder that did the earlier work.
  if @label is some(earlier) and earlier != label { @lapse = @lapse else :was_away }
  @label = label
  @trouble = @lapse
  @silences = 0
}

fn Site.note_missed_work(edit self) {
  match @trouble {
    some(:not_a_voter) => {}  // A ballot isn't its work.
    some(:damaged(_) | :failed(_)) => @lapse = @trouble
    else => @lapse = @lapse else :was_away
  }
}

// A folder that hangs or fails here stays in the run, which names it. It isn't waited for twice.
fn Site.is_same_folder(self, other: Site, timeout: Duration) -> Bool {
  if @silences > 0 or other.silences > 0 { return false }
  store.in_time(timeout, () => store.is_same_folder(@folder.path, other.folder.path)) catch _ {
    false
  }
}

// `site` is the folder's index in its Group, and `id` is from the label that it had at the time.
pub data Answer<R> { site: Size, id: Id, value: R }

type Visit<R> = answered(Label, R) | troubled(Trouble) | skipped

pub type Group {
  pub readonly sites: List<Site>,
  pub readonly timeout: Duration,
  founders: Voters? = none,  // This stays none if `open` found no label.
}

// Reads the labels, and refuses folders of different groups, or two with the same id. A rebuild's
// `target` comes last, and any other name for its directory is left out.
pub fn Group.open(folders: [Folder], timeout: Duration, target: Folder? = none) -> Group {
  claim never uses files except [files.read, io.Folder.open_to_edit, io.Folder.sync]

  var sites = folders.map(folder => Site { folder })
  if target is some(folder) { sites.push(Site { folder }) }
  size = sites.size
  var group = Group { sites, timeout }

  // This run will build on what it finds, so that has to survive a power loss.
  _ = group.ask_all(answers => answers.size > size / 2, store => store.sync())
  if target is not none { group.drop_other_names_of_target() }

  labeled = group.sites.filter_map(site => (copy site.folder.name, copy try site.label))
  for index, (name, label) in labeled {
    for (earlier_name, earlier) in labeled[..index] {
      both = "{earlier_name} and {name}"
      if earlier.founders != label.founders {
        fail Failure.refused("{both} belong to different groups")
      }

      if earlier.id == label.id {
        fail Failure.refused("{both} are the same folder, or copies")
      }
    }
  }

  group.founders = labeled.first()?.1.founders
  group
}

// This is only for a group that was opened with a target.
pub fn Group.target(self) -> read Site { @sites[@sites.size - 1] }

pub fn Group.drop_other_names_of_target(edit self) {
  target = @target()
  others = tasks.map(@sites[..@sites.size - 1], site => {
    if site.is_same_folder(target, @timeout) { none } else { site }
  })

  @sites = others.filter_map(site => site) + [target]
}

pub fn Group.name_of(self, site: Size) -> Str { @sites[site].folder.name }

pub fn Group.first_slot(self) -> Slot {
  claim if succeeds { result.position == 1 and result.voters == @founders }

  Slot.first(@founders else fail Failure.unavailable("none of the folders has a readable label"))
}

// Visits the group's folders side by side, and returns the answers in the folders' order.
pub fn Group.ask<R: Owned>(
  edit self,
  work: concurrent fn(Store) -> R fails Trouble | io.Error,
) -> List<Answer<R>> {
  size = @founders?.size else 0
  @ask_until(answers => answers.size > size / 2, work)
}

// The same, where a majority of answers may not be enough, since not every folder's answer counts.
pub fn Group.ask_until<R: Owned>(
  edit self,
  are_enough: fn([Answer<R>]) -> Bool,
  work: concurrent fn(Store) -> R fails Trouble | io.Error,
) -> List<Answer<R>> {
  // If no folder showed a label at the start, those that turn up later may be of several groups.
  if @founders is none { return [] }
  @ask_all(are_enough, work)
}

// A folder that has timed out is left alone, so that it delays a run only once. But if too few
// answer it gets a second chance, since it may have been this process that was frozen.
fn Group.ask_all<R: Owned>(
  edit self,
  are_enough: fn([Answer<R>]) -> Bool,
  work: concurrent fn(Store) -> R fails Trouble | io.Error,
) -> List<Answer<R>> {
  var answers = @ask_sites(silences: 0, work)
  if not are_enough(answers) {
    answers.append(@ask_sites(silences: 1, work))
    answers.sort_by(answer => answer.site)
  }

  for index, edit site in @sites {
    if not answers.any(answer => answer.site == index) { site.note_missed_work() }
  }

  answers
}

fn Group.ask_sites<R: Owned>(
  edit self,
  silences: Int,
  work: concurrent fn(Store) -> R fails Trouble | io.Error,
) -> List<Answer<R>> {
  visits = tasks.map(@sites, site => {
    if site.silences == silences { @visit(site.folder.path, work) } else { :skipped }
  })

  var answers = List<Answer<R>>()
  for index, visit in take visits {
    edit site = @sites[index]
    match take visit {
      :answered(label, value) => {
        answers.push(Answer { site: index, id: label.id, value })
        site.note_answer(label)
      }
      :troubled(trouble) => {
        site.silences = if trouble is :silent { silences + 1 } else { 0 }
        site.trouble = trouble
      }
      :skipped => {}
    }
  }

  answers
}

fn Group.visit<R: Owned>(
  self,
  path: Path,
  work: concurrent fn(Store) -> R fails Trouble | io.Error,
) -> Visit<R> {
  (label, value) = store.in_time(@timeout, () => store.visit(path, store => {
    if @founders is some(ours) and store.label.founders != ours { fail Trouble.foreign }
    work(store)
  })) catch trouble {
    return :troubled(trouble)
  }

  :answered(label, value)
}

// Forgets what the blank folders have missed. The caller then has to copy every record to them.
pub fn Group.forget_blank_folders(edit self) {
  for edit site in @sites {
    if site.trouble is some(:missing | :unlabeled) { site = Site { folder: site.folder } }
  }
}

// Gives a trouble to each folder that answers, but has no vote at the slot where a run ends.
pub fn Group.note_non_voters(edit self, slot: Slot) {
  for edit site in @sites {
    if site.trouble is none and site.label is some(label) and not slot.voters.has(label.id) {
      site.trouble = :not_a_voter
    }
  }
}

// Returns the numbers of the slot's voters that none of the folders has been seen to be.
pub fn Group.absent_voters(self, slot: Slot) -> List<Int> {
  claim result.is_empty() == every voter in slot.voters {
    any site in @sites { site.label?.id == voter }
  }

  var numbers = List<Int>()
  for index, voter in slot.voters {
    if not @sites.any(site => site.label?.id == voter) { numbers.push(index + 1) }
  }

  numbers
}

pub fn Group.troubles(self) -> List<Text> {
  @sites.filter_map(site => "{site.folder.name} {(try site.trouble).describe()}")
}

// Returns the decision that some records show. They can differ only if files were tampered with.
pub fn agreed(records: [Decision]) -> Decision? {
  first = try records.first()
  if records.any(record => record != first) {
    fail Failure.unavailable("the records of position {first.slot.position} contradict each other")
  }

  first
}

fn Group.read_records(edit self, position: Position) -> List<Decision> {
  @ask(store => store.read_record(position)).filter_map(answer => answer.value.decision())
}

pub fn Group.read_decision(edit self, position: Position) -> Decision? {
  agreed(@read_records(position))
}

// Returns the folders that now hold the record.
pub fn Group.record(edit self, decision: Decision) -> List<Size> {
  // It writes only to folders that have this group's label.
  claim before Store.write_record(store, _) { store.label.founders == old @founders }

  @ask(store => store.write_record(decision)).map(answer => answer.site)
}

pub fn Group.save_summary(edit self, summary: Summary) {
  _ = @ask(store => store.write_summary(summary))
}

// The positions that a folder has record files for.
pub type Listing = Answer<List<Position>>

pub fn Group.list_records(edit self) -> List<Listing> { @ask(store => store.recorded_positions()) }

// Returns the records of the last position that has a readable one.
pub fn Group.last_records(edit self) -> List<Decision> { @last_records_in(@list_records()) }

fn Group.last_records_in(edit self, listings: [Listing]) -> List<Decision> {
  var positions = listings.flat_map(listing => listing.value)
  positions.sort()
  positions.dedup()
  for position in reverse positions {
    records = @read_records(position)
    if not records.is_empty() { return records }
  }

  []
}

// Returns the slot after the last decision that's on record.
pub fn Group.frontier(edit self) -> Slot { @frontier_in(@list_records()) }

pub fn Group.frontier_in(edit self, listings: [Listing]) -> Slot {
  agreed(@last_records_in(listings))?.next_slot() else @first_slot()
}
