// The files in one folder. No call here waits for a lock.
//
//     label                             the folder's group, and its own id
//     store-ID/ballots/intact           an empty file that's made with the label, and never again
//     store-ID/ballots/7/2-123.claim    proposer 123's claim for round 2 of position 7
//     store-ID/ballots/7/2-123.offer    its offer in that round
//     store-ID/ballots/pruned/5         an empty file: the ballots up to position 5 may be gone
//     store-ID/mirror/...               a second box, with the same files as ballots/
//     store-ID/decided/7                the record of position 7's decision
//     store-ID/summaries/257            the keys of the page of the list that starts there
//
// A ballot file is written once, by its own proposer, and is never replaced. Anybody who knows a
// decision may write its record, and they all write the same bytes. So it is with summaries.
//
// A ballot file is removed only after both boxes have a mark in pruned/ that covers it. So whoever
// reads a position's ballots, and finds no such mark afterward, has missed none.
//
// A removal such as `rm -rf` finishes one box before it starts the other. So as long as both still
// have `intact`, one of them has lost nothing. Nobody can tell which, so everybody uses both.
//
// An id is never used again once its label is lost. So what a slow process writes to an emptied
// folder can't pass for the work of the folder that's rebuilt in its place.
import cores
import io
import json { Json }
import tasks
import ./entries { Decision, Entry, Id, Position, Voters }
import ./paxos { Ballot, Slip }
import ./seal { seal, unseal }
import ./summary { Summary, page_size }

// A group is known by its founders, which are the folders that vote on position 1. A folder that
// an earlier release labeled has no mirror and no `intact`.
pub data Label { founders: Voters, id: Id, has_mirror: Bool = false }

pub Label is Json { is_saved = true }

// Why a folder gave no answer. `was_away` is for one that answers again.
pub type Trouble =
  | missing
  | unlabeled
  | foreign
  | not_a_voter
  | damaged(file: Text)
  | silent
  | was_away
  | failed(Text)

pub fn Trouble.describe(self) -> Text {
  match self {
    :missing => "is missing"
    :unlabeled => "is empty or has lost its label, so it can't vote until it's rebuilt"
    :foreign => "belongs to another group"
    :not_a_voter => "can't vote, since it has been replaced or its rebuild isn't finished"
    :damaged(file) => "has a damaged file, {file}"
    :silent => "didn't answer in time"
    :was_away => "was away for part of this run"
    :failed(message) => "failed: {message}"
  }
}

const label_file = "label"
const intact_file = "intact"
const marks_directory = "pruned"

// Returns the path of something in the store.
fn Label.path_of(self, part: Str) -> Text { "store-{@id}/{part}" }

fn Label.box_paths(self) -> List<Text> {
  if @has_mirror { [@path_of("ballots"), @path_of("mirror")] } else { [@path_of("ballots")] }
}

// Does some work on a folder, and gives up if the folder hangs. A call that's abandoned may still
// take effect later, which is harmless since no file ever changes its meaning.
pub fn in_time<R: Owned>(
  timeout: Duration,
  work: concurrent fn() -> R fails Trouble | io.Error,
) -> R fails Trouble {
  tasks.limit_waits(timeout, () => cores.without_blocking(work)) catch e {
    fail match e {
      Trouble(trouble) => trouble
      io.Error(error) => Trouble.failed(error.unquoted())
      cores.Interrupted(_) => Trouble.silent
    }
  }
}

fn open(path: Path) -> io.Folder {
  io.Folder.open_to_edit(path) catch io.Error { reason: :missing, .. } { fail Trouble.missing }
}

// The label of a folder that has been pruned ends in a zero byte.
fn sealed_part(label: [u8]) -> [u8] { label.strip_suffix("\0") else label }

fn parse_label(file: [u8]) -> Label {
  unseal<Label>(sealed_part(file)) else fail Trouble.damaged(label_file)
}

fn read_label(folder: io.Folder) -> Label {
  file = folder.read(label_file) catch io.Error { reason: :missing, .. } { fail Trouble.unlabeled }
  parse_label(file)
}

// True if the folder may be given a label. One with a damaged label has to be emptied first.
pub fn is_blank(path: Path) -> Bool {
  folder = open(path) catch Trouble(_) { return true }
  not folder.exists(label_file)
}

// True if both paths lead to one directory, or will once it has been made.
pub fn is_same_folder(first: Path, second: Path) -> Bool {
  if io.exists(first) { return io.is_same_file(first, second) }

  // This compares where their labels would go, since a missing path can't end in a dot.
  one: Path = "{first}/{label_file}"
  other: Path = "{second}/{label_file}"
  io.is_within(one, other) and io.is_within(other, one)
}

// Fails if the folder has a label already. The label comes last, so a crash leaves the folder
// blank.
pub fn create(path: Path, label: Label) {
  proved require label.has_mirror

  folder = io.Folder.open_or_create(path)
  for box in label.box_paths() {
    folder.make_folders(box)
    _ = folder.create_new("{box}/{intact_file}", replacing: none)
    folder.sync_all(["{box}/{intact_file}", copy box])
  }

  folder.make_folders(label.path_of("decided"))
  folder.stage(label_file, seal(label), at: label.path_of(label_file))
  folder.rename_new(label.path_of(label_file), label_file)
}

// One copy of a folder's ballot files. `path` is for messages.
program_only type BallotBox { path: Text, ballots: io.Folder }

// A labeled folder, for the length of one visit.
pub program_only type Store {
  pub readonly label: Label,
  top: io.Folder,
  boxes: List<BallotBox>,
  decided: io.Folder,
}

fn open_part(folder: io.Folder, path: Str) -> io.Folder {
  folder.subfolder(path) catch io.Error { reason: :missing, .. } { fail Trouble.damaged(path) }
}

fn BallotBox.damage(self, file: Str) -> Trouble { :damaged("{@path}/{file}") }

// Does some work on a labeled folder, and returns its label and the work's result.
pub fn visit<R: Owned>(path: Path, work: fn(Store) -> R fails Trouble | io.Error) -> (Label, R) {
  // A folder answers only if its label can be read twice, and is the same both times.
  claim if succeeds {
    read_label.calls.size == 2 and every read_label returned label { label == result.0 }
  }

  folder = open(path)
  label = read_label(folder)
  boxes = label.box_paths().map(box => BallotBox { path: box, ballots: open_part(folder, box) })
  decided = open_part(folder, label.path_of("decided"))
  store = Store { label, top: folder, boxes, decided }
  value = work(store)

  // If the folder was emptied meanwhile, the work may have missed files that used to be there.
  if read_label(store.top) != label { fail Trouble.unlabeled }
  for box in store.boxes {
    if label.has_mirror and not box.ballots.exists(intact_file) { fail box.damage(intact_file) }
  }

  (label, value)
}

// Makes the label and the records durable. One that can be read may not be, if its writer was
// killed.
pub fn Store.sync(self) {
  @top.sync()
  @decided.sync()
}

// Writes the next contents of `path` to a hidden file, and returns its name. The library's own
// saves lock their drafts, which a random name makes needless.
fn write_draft(folder: io.Folder, path: Str, contents: Str) -> Text {
  // The draft is durable, and has these contents.
  claim if succeeds {
    last io.Folder.stage(data: written, at: draft, durable: true) returned _
      and written == contents.bytes
      and draft == result
  }

  draft = ".draft-{entries.new_id()}"
  folder.stage(path, contents, at: draft)
  draft
}

data OfferFile { position: Position, ballot: Ballot, entry: Entry }

OfferFile is Json { is_saved = true }

// A claim is an empty file, so that one listing shows them all however many rivals there are.
fn BallotBox.write_slip(self, position: Position, slip: Slip) {
  // An offer is durable before it gets its name.
  claim before io.Folder.rename_new(_, from) { last write_draft returned draft and draft == from }

  // A claim's file is synced once it's made, and then the name of either file is.
  claim if succeeds {
    after io.Folder.create_new(_, path) returned _ { io.Folder.sync(_, path) returned _ }
      and after io.Folder.create_new(_, path) failed _ { io.Folder.sync(_, path) returned _ }
  }

  claim if succeeds {
    last io.Folder.sync(_, path) returned _ and path == "{position}"
  }

  @ballots.make_folders("{position}")
  stem = "{position}/{slip.ballot.name()}"

  // The file can only exist if an earlier try of this very call timed out.
  if slip.offer is some(entry) {
    path = "{stem}.offer"
    draft = write_draft(@ballots, path, seal(OfferFile { position, ballot: slip.ballot, entry }))

    // The draft is durable already, and the new name is synced below.
    @ballots.rename_new(draft, path, durable: false) catch io.Error { reason: :exists, .. } {
      @ballots.remove(draft)
    }
  } else {
    path = "{stem}.claim"
    _ = @ballots.create_new(path, replacing: none) catch io.Error { reason: :exists, .. } {}
    @ballots.sync(path)
  }

  @ballots.sync("{position}")
}

fn BallotBox.ballot_names(self, position: Position) -> List<Text> {
  names = @ballots.list_names("{position}") catch io.Error { reason: :missing, .. } { return [] }
  names.filter(name => not name.starts_with("."))  // Hidden files belong to other tools.
}

// Returns none if the file is damaged.
fn BallotBox.read_slip(self, position: Position, name: Str) -> Slip? {
  (stem, kind) = name.cut('.')
  ballot = try Ballot.from_name(stem)
  if kind == "claim" { return Slip { ballot } }
  if kind != "offer" { return none }

  file = try unseal<OfferFile>(@ballots.read("{position}/{name}"))
  if file.position != position or file.ballot != ballot { return none }
  Slip { ballot, offer: file.entry }
}

// Makes the slip durable, and only then reads every slip for the position.
fn BallotBox.exchange(self, position: Position, slip: Slip) -> List<Slip> {
  claim before BallotBox.ballot_names(_, listed) {
    BallotBox.write_slip(_, listed, slip) returned _
  }

  claim if succeeds { result.has(slip) }

  // No file is passed over.
  claim if succeeds {
    last BallotBox.ballot_names(_, position) returned names and result.size == names.size
  }

  @write_slip(position, slip)
  slips = @ballot_names(position).map(name => {
    // A damaged file may have been the highest ballot, so it costs the folder its vote here.
    @read_slip(position, name) else fail @damage("{position}/{name}")
  })

  if not slips.has(slip) { fail @damage("{position}") }
  slips
}

// Returns the items of all the lists, each one once.
fn union<T: Key + Copy + Owned>(lists: [List<T>]) -> List<T> {
  claim every list in lists {
    every item in list { result.has(item) }
  }

  claim every item in result {
    any list in lists { list.has(item) }
  }

  var items = Set<T>()
  for list in lists { items.extend(list) }
  items.keys()
}

// One phase of a ballot: adds the slip to each box, and returns the slips that any of them showed.
pub fn Store.exchange(self, position: Position, slip: Slip) -> List<Slip> {
  claim before BallotBox.exchange(_, at, written) { at == position and written == slip }
  claim if succeeds {
    every box in @boxes {
      any BallotBox.exchange(used) returned slips {
        used.path == box.path and every seen in slips { result.has(seen) }
      }
    }
  }

  var lists = List<List<Slip>>()
  for index, box in @boxes {
    invariant lists.size == index and every done in 0..index {
      any BallotBox.exchange(used) returned slips {
        used.path == @boxes[done].path and slips == lists[done]
      }
    }

    lists.push(box.exchange(position, slip))
  }

  union(lists)
}

fn BallotBox.marks(self) -> List<Position> {
  names = @ballots.list_names(marks_directory) catch io.Error { reason: :missing, .. } { return [] }
  positions_named(names)
}

// An earlier release looks for no marks, but it takes a longer label for damage, even in the middle
// of a visit. The file grows in place, since a new one could land in a folder that was emptied.
fn Store.shut_out_earlier_releases(self) {
  file = @top.open_to_write(label_file, create: false)
  contents = file.read_all()
  if parse_label(contents) != @label { fail Trouble.unlabeled }
  file.resize(sealed_part(contents).size + 1)
  file.sync()
}

// A mark is never replaced, so a slow process can't lower it.
fn BallotBox.add_mark(self, last: Position) {
  claim if succeeds {
    last io.Folder.sync(_, path) returned _ and path == marks_directory
  }

  claim before io.Folder.create_new(_, path) { path == "{marks_directory}/{last}" }
  claim before io.Folder.remove(_, _) { io.Folder.sync(_, marks_directory) returned _ }

  @ballots.make_folders(marks_directory)
  path = "{marks_directory}/{last}"
  _ = @ballots.create_new(path, replacing: none) catch io.Error { reason: :exists, .. } {}
  @ballots.sync(path)
  @ballots.sync(marks_directory)
  for earlier in @marks() {
    if earlier < last {
      @ballots.remove("{marks_directory}/{earlier}", durable: false)
    }
  }
}

// Positions that a folder will never again vote on, and still has ballots of.
pub type Backlog { pub readonly folder: Id, pub readonly positions: List<Position> }

// Every voter has to have durable records of the positions up to `last`.
pub fn Store.mark_as_pruned(self, last: Position) -> Backlog {
  // Earlier releases are shut out first, and then every box gets a mark that covers the backlog.
  claim before BallotBox.add_mark(_, _) { Store.shut_out_earlier_releases returned _ }
  claim if succeeds {
    result.folder == @label.id
      and every position in result.positions { position <= last }
      and every box in @boxes {
        any BallotBox.add_mark(used, marked) returned _ { used.path == box.path and marked == last }
      }
  }

  @shut_out_earlier_releases()
  for box in @boxes { box.add_mark(last) }
  positions = union(@boxes.map(box => positions_named(box.ballots.list_names())))
  Backlog { folder: @label.id, positions: positions.filter(position => position <= last) }
}

// Returns false if it stopped early, since an outage can leave a position with more files than one
// visit has time for.
fn BallotBox.remove_ballots(self, position: Position, deadline: MonotonicTime) -> Bool {
  claim before io.Folder.remove_tree(_, path) {
    path == "{position}"
      or any BallotBox.ballot_names returned names {
        any name in names { path == "{position}/{name}" }
      }
  }

  for name in @ballot_names(position) {
    @ballots.remove_tree("{position}/{name}", durable: false)
    if Clock.monotonic() >= deadline { return false }
  }

  @ballots.remove_tree("{position}", durable: false) catch io.Error { reason: :not_empty, .. } {
    return false  // A late proposer has just added a file.
  }

  true
}

// Works on the backlog for about as long as `patience`, and returns what's left of it.
pub fn Store.remove_ballots(self, backlog: Backlog, patience: Duration) -> Backlog {
  proved require backlog.folder == @label.id
  claim before BallotBox.remove_ballots(_, position, _) { backlog.positions.has(position) }
  claim if succeeds {
    result.folder == backlog.folder
      and every position in result.positions { backlog.positions.has(position) }
  }

  deadline = Clock.monotonic() + patience
  var done = 0
  for position in backlog.positions {
    if not @boxes.all(box => box.remove_ballots(position, deadline)) { break }
    done += 1
    if Clock.monotonic() >= deadline { break }
  }

  for box in @boxes { box.ballots.sync() }
  Backlog { folder: backlog.folder, positions: copy backlog.positions[done..] }
}

fn Store.has_pruned(self, position: Position) -> Bool {
  claim if succeeds and not result {
    every box in @boxes {
      any BallotBox.marks(used) returned marks {
        used.path == box.path and every mark in marks { mark < position }
      }
    }
  }

  @boxes.any(box => box.marks().any(last => position <= last))
}

// Does some work on a position's ballots. It returns none if they're pruned by the time that it
// ends, since it may then have missed some, or failed for want of them.
pub fn Store.unless_pruned<R: Owned>(
  self,
  position: Position,
  work: fn() -> R fails Trouble | io.Error,
) -> R? {
  value = work() catch e {
    if @has_pruned(position) { return none }
    fail e
  }

  if @has_pruned(position) { none } else { value }
}

// What a folder has for a position's decision.
pub type Record = held(Decision) | absent | damaged

pub fn Record.decision(self) -> Decision? {
  if self is :held(decision) { decision } else { none }
}

pub fn Store.read_record(self, position: Position) -> Record {
  claim if succeeds and result is :held(decision) { decision.slot.position == position }

  file = @decided.read("{position}") catch io.Error { reason: :missing, .. } { return :absent }
  if unseal<Decision>(file) is some(decision) and decision.slot.position == position {
    :held(decision)
  } else {
    :damaged
  }
}

pub fn Store.record_damage(self, position: Position) -> Trouble {
  :damaged(@label.path_of("decided/{position}"))
}

// Makes the record durable. It replaces a damaged one, but never one that says something else.
pub fn Store.write_record(self, decision: Decision) {
  // The record is durable before it gets its name.
  claim before io.Folder.rename(_, from) { last write_draft returned draft and draft == from }

  name = "{decision.slot.position}"
  match @read_record(decision.slot.position) {
    :held(held) if held == decision => @decided.sync()
    :held(_) => fail @record_damage(decision.slot.position)
    :absent | :damaged => @decided.rename(write_draft(@decided, name, seal(decision)), name)
  }
}

// Returns the positions that have a record file, in order. The files may be damaged.
pub fn Store.recorded_positions(self) -> List<Position> { positions_named(@decided.list_names()) }

fn positions_named(names: [Text]) -> List<Position> {
  names.filter_map(name => Position.of(try name.to_int())).sorted()
}

// Returns where each page starts that has a summary file. The files may be damaged.
pub fn Store.summarized_pages(self) -> List<Position> {
  path = @label.path_of("summaries")
  positions_named(@top.list_names(path) catch io.Error { reason: :missing, .. } { return [] })
}

// Returns none if the summary is missing or damaged.
pub fn Store.read_summary(self, start: Int) -> Summary? {
  path = @label.path_of("summaries/{start}")
  file = @top.read(path) catch io.Error { reason: :missing, .. } { return none }
  summary = try unseal<Summary>(file)
  if summary.start() == start and summary.keys.size == page_size { summary } else { none }
}

// The first summary makes the directory, but never a store that has been removed.
pub fn Store.write_summary(self, summary: Summary) {
  if @read_summary(summary.start()) == summary { return }
  open_part(@top, "store-{@label.id}").make_folders("summaries")
  summaries = open_part(@top, @label.path_of("summaries"))
  name = "{summary.start()}"
  summaries.rename(write_draft(summaries, name, seal(summary)), name)
}

// All that a folder has for a position. `damaged` names the ballot files that can't be read.
// `lone` has those of the offers that are in one box and not in the other. A position that
// `is_pruned` was decided, and shows no ballot files.
pub data Sight {
  record: Record,
  slips: List<Slip>,
  damaged: List<Text>,
  lone: List<Slip> = [],
  is_pruned: Bool = false,
}

// A ballot file that's damaged or pruned may have been the highest, or an offer.
pub fn Sight.shows_every_ballot(self) -> Bool { @damaged.is_empty() and not @is_pruned }

data BoxSight { slips: List<Slip>, damaged: List<Text> }

// Returns a listing that began after every file in it was durable, or none if one came meanwhile.
fn BallotBox.durable_names(self, position: Position) -> List<Text>? {
  // The same names were listed before a sync, and again after it.
  claim before io.Folder.sync(_, path) {
    path == "{position}" and BallotBox.ballot_names returned _
  }

  claim if succeeds and result is some(names) {
    io.Folder.sync returned _
      and every BallotBox.ballot_names(_, at) returned listed { at == position and listed == names }
  }

  claim after io.Folder.sync returned _ { BallotBox.ballot_names called }

  names = @ballot_names(position)
  @ballots.sync("{position}")
  if @ballot_names(position) == names { names } else { none }
}

fn BallotBox.read_sight(self, position: Position, names: [Text]) -> BoxSight {
  // No file is passed over. Each is either a slip or damage.
  claim if succeeds {
    every name in names {
      any BallotBox.read_slip(_, at, file) returned slip {
        at == position
          and file == name
          and if slip is some(whole) { result.slips.has(whole) } else { result.damaged.has(name) }
      }
    }
  }

  var sight = BoxSight { slips: [], damaged: [] }
  for name in names {
    if @read_slip(position, name) is some(slip) {
      sight.slips.push(slip)
    } else {
      sight.damaged.push(name)
    }
  }

  sight
}

// The slips are as good as those that their proposers read, since they come from a listing that
// began after every one of them was durable.
fn BallotBox.observe(self, position: Position) -> BoxSight {
  claim if succeeds {
    last BallotBox.durable_names(_, position) returned some(names)
      and BallotBox.read_sight(_, position, names) returned result
  }

  loop {
    if @durable_names(position) is some(names) { return @read_sight(position, names) }
  }
}

fn merge(record: Record, sights: [BoxSight]) -> Sight {
  // It has all that each box showed, and no other slip.
  claim every sight in sights {
    every slip in sight.slips { result.slips.has(slip) }
      and every name in sight.damaged { result.damaged.has(name) }
  }

  claim every slip in result.slips {
    any sight in sights { sight.slips.has(slip) }
  }

  // An offer is lone exactly when some box lacks it.
  claim every slip in result.slips {
    result.lone.has(slip)
      == (slip.offer is not none and any sight in sights { not sight.slips.has(slip) })
  }

  slips = union(sights.map(sight => sight.slips))
  lone = slips.filter(slip => {
    slip.offer is not none and sights.any(sight => not sight.slips.has(slip))
  })

  Sight { record, slips, damaged: union(sights.map(sight => sight.damaged)), lone }
}

// The sights are those of the first few boxes.
spec fn Store.has_observed(self, position: Position, sights: [BoxSight]) -> Bool {
  every index, sight in sights {
    any BallotBox.observe(box, at) returned seen {
      box.path == @boxes.get(index)?.path and at == position and seen == sight
    }
  }
}

fn Store.observe_boxes(self, position: Position) -> Sight {
  // It merges what each box showed for this position.
  claim if succeeds {
    last merge(_, sights) returned sight
      and sight == result
      and @has_observed(position, sights)
      and sights.size == @boxes.size
  }

  var sights = List<BoxSight>()
  for index, box in @boxes {
    invariant sights.size == index and @has_observed(position, sights)

    sights.push(box.observe(position))
  }

  merge(@read_record(position), sights)
}

// Reads a position without changing it.
pub fn Store.observe(self, position: Position) -> Sight {
  // It shows ballots only if it found no mark after reading them.
  claim if succeeds and not result.is_pruned {
    Store.observe_boxes(_, position) returned result
      and after Store.observe_boxes returned _ { Store.has_pruned(_, position) returned false }
  }

  claim if succeeds and Store.has_pruned never returned true {
    Store.observe_boxes(_, position) returned result
  }

  @unless_pruned(position, () => @observe_boxes(position))
    else Sight { record: @read_record(position), slips: [], damaged: [], is_pruned: true }
}
