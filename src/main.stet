// The command line: it reads the arguments, runs one command and prints how that went.
import cli
import io
import printf
import system
import ./entries { Cancel, CommandKey, Entry, Keyed, Position, Slot }
import ./group { Failure, Folder, Group, Listing }
import ./history
import ./inspector
import ./lookup
import ./proposer { Proposer }
import ./prune
import ./rebuild
import ./repair
import ./seal
import ./search { Search }
import ./setup
import ./store { Store }

// No command gets round the functions that the claims are about.
claim never uses entries.Slot.first except [Group.first_slot]

claim never uses entries.Decision.confirmed except [
  proposer.run_ballot,
  history.look_closer,
  inspector.Evidence.explain,
]

claim never uses seal.unseal except [
  store.parse_label,
  store.BallotBox.read_slip,
  Store.read_record,
  Store.read_summary,
]

claim never uses Store.write_record except [Group.record]
claim never uses Store.write_summary except [Group.save_summary]
claim never uses store.BallotBox.write_slip except [store.BallotBox.exchange]
claim never uses store.BallotBox.exchange except [Store.exchange]
claim never uses Store.exchange except [proposer.exchange]
claim never uses proposer.exchange except [proposer.run_ballot]
claim never uses proposer.run_ballot except [Proposer.settle]
claim never uses Proposer.compete except [Proposer.append, Proposer.append_keyed, rebuild.rebuild]
claim never uses store.create except [setup.init, rebuild.label_anew]
claim never uses Store.mark_as_pruned except [prune.prune]
claim never uses Store.remove_ballots except [prune.prune]
claim never uses store.BallotBox.remove_ballots except [Store.remove_ballots]
claim never uses prune.prune except [repair_and_prune]

claim never uses files except [
  files.read,
  io.Folder.open_to_edit,
  io.Folder.sync,
  io.make_folders,
  store.create,
  store.BallotBox.write_slip,
  Store.write_record,
  Store.write_summary,
  Store.mark_as_pruned,
  Store.remove_ballots,
]

// Agrees with other processes on one list of commands, through a majority of storage folders.
data Options {
  timeout: Timeout = 2s,  // how long to wait for a folder that hangs
  action: Action,
}

type Action =
  | init(folders: Folders)               // make a new group of blank folders
  | propose(folders: Folders, Propose)   // add commands to the list
  | cancel(folders: Folders, KeyOption)  // see to it that a key's command is never added
  | find(folders: Folders, KeyOption)    // print a key's entry
  | log(folders: Folders)                // print the list
  | inspect(folders: Folders)            // explain why each position is decided or open
  | repair(folders: Folders, Repair)     // bring folders up to date, and finish a stopped ballot
  | rebuild(folders: Folders, Rebuild)   // put a blank folder in a lost one's place

data Propose {
  commands: Commands,       // the command to add; repeat it to add several in order
  keys: List<cli.AnyText>,  // a key for each command, so that it's added only once
}

data KeyOption {
  keys: OneKey,  // the command's key
}

data Repair {
  should_prune: Bool,  // then remove the ballot files of the decided entries
}

data Rebuild {
  into: cli.File,           // the emptied or new folder
  number: entries.Number?,  // which folder it replaces, if several are absent
}

type Commands = List<Text> where it.size > 0, "is required"
type Folders = List<cli.File> where it.size > 0

// It's a list, since a single option would let a second key silently replace the first.
type OneKey = List<cli.AnyText> where it.size == 1, "has to be given once"

type Timeout = Duration where it > 0s, "must be more than 0s"

Options is cli.Cli { timeout as "-t --timeout DURATION", action as "COMMAND" }
Propose is cli.Cli { commands as "-c --command TEXT", keys as "-k --key KEY" }
KeyOption is cli.Cli { keys as "-k --key KEY" }
Repair is cli.Cli { should_prune as "--prune" }
Rebuild is cli.Cli { into as "--into FOLDER", number as "--number N" }

fn folder_of(file: cli.File) -> Folder {
  Folder { path: file.path(), name: printf.replace_control_chars(file.text()) }
}

// Undoes the escapes that the runtime puts in an argument, so that the list gets what was typed.
fn exact_texts(arguments: [Text]) -> List<Text> {
  List.filled_by(arguments.size, index => {
    system.encode_file_name(arguments[index])?.into_text()
      else fail Failure.refused("command {index + 1} isn't UTF-8 text")
  })
}

fn key_of(argument: cli.AnyText) -> CommandKey {
  CommandKey.of(argument.text())
    else fail Failure.refused("a key has to be 1 to 64 ASCII letters, digits or ._:-")
}

fn pair_keys(keys: [cli.AnyText], texts: [Text]) -> List<Keyed> {
  if keys.size != texts.size {
    fail Failure.refused("give one key for each command, or none")
  }

  commands = List.filled_by(keys.size, i => Keyed { key: key_of(keys[i]), text: texts[i] })
  var seen = Set<CommandKey>()
  for command in commands {
    if seen.has(command.key) { fail Failure.refused("key {command.key} is given twice") }
    seen.add(command.key)
  }

  commands
}

fn warn(message: Str) { io.print_error("agree: {message}") }

// Runs a command on the group, and then names the folders that have failed, however it ended.
fn with_group<R: Owned>(
  files: [cli.File],
  timeout: Duration,
  target: Folder? = none,
  work: fn(edit Group) -> R fails Failure,
) -> R {
  var group = Group.open(files.map(folder_of), timeout, target)
  value = work(edit group) catch e {
    warn_of_troubles(group)
    fail e
  }

  warn_of_troubles(group)
  value
}

fn warn_of_troubles(group: Group) {
  for trouble in group.troubles() { warn(trouble) }
}

// Returns what the folders had beforehand.
fn catch_up(edit group: Group) -> List<Listing> {
  listings = group.list_records()
  if not repair.catch_up(edit group, listings) {
    warn("some folders are still behind, so run repair")
  }

  listings
}

// It lists the records just once, so that a short run with keys starts as soon as one without.
fn start_keyed_run(edit group: Group, keys: [CommandKey]) -> Search {
  listings = catch_up(edit group)
  recorded = group.frontier_in(listings)
  lookup.prepare(edit group, recorded, keys)
}

fn propose(edit group: Group, commands: [Text]) {
  // It prints only what was decided for its own commands, and has a line for each.
  claim before Proposer.append(_, _, _, text) { commands.get(Proposer.append.calls.size) == text }
  claim before Console.print(line) {
    last Proposer.append returned decision and line == decision.line()
  }

  claim if succeeds {
    Proposer.append.calls.size == commands.size and Console.print.calls.size == commands.size
  }

  _ = catch_up(edit group)
  var slot = group.frontier(), proposer = Proposer()
  for text in commands {
    decision = proposer.append(edit group, slot, text)
    Console.print(decision.line())
    slot = decision.next_slot()
  }

  group.note_non_voters(slot)
}

fn propose_keyed(edit group: Group, commands: [Keyed]) {
  // It prints only an entry with the very key and text, and has a line for each command.
  claim before Proposer.append_keyed(_, _, _, own) {
    own is :keyed(command) and commands.get(Proposer.append_keyed.calls.size) == command
  }

  claim before Console.print(line) {
    last Proposer.append_keyed(_, _, _, own) returned decision
      and decision.entry == own
      and line == decision.line()
  }

  claim if succeeds { Console.print.calls.size == commands.size }

  var search = start_keyed_run(edit group, commands.map(command => command.key))
  var proposer = Proposer()
  for command in commands {
    own: Entry = :keyed(command)
    decision = proposer.append_keyed(edit group, edit search, own)
    if decision.entry != own {
      holder = if decision.entry is :cancel(_) { "a cancel" } else { "another command" }
      fail Failure.key_taken(
        "key {command.key} belongs to {holder}, at position {decision.slot.position}"
      )
    }

    Console.print(decision.line())
    lookup.save_summaries(edit group, search.take_summaries())
  }

  group.note_non_voters(search.next)
}

// Returns the exit code.
fn cancel(edit group: Group, key: CommandKey) -> u8 {
  // It reports success only if the key's entry is a cancel.
  claim if succeeds {
    last Proposer.append_keyed returned decision
      and decision.entry.key() == key
      and (result == 0) == (decision.entry is :cancel(_))
  }

  var search = start_keyed_run(edit group, [key]), proposer = Proposer()
  decision = proposer.append_keyed(edit group, edit search, :cancel(Cancel { key }))
  Console.print(decision.line())
  lookup.save_summaries(edit group, search.take_summaries())
  group.note_non_voters(search.next)
  if decision.entry is :cancel(_) { 0 } else { 4 }
}

// Returns the exit code.
fn find(edit group: Group, key: CommandKey) -> u8 {
  match lookup.find(edit group, key) {
    (:taken(decision), _) => {
      Console.print(decision.line())
      0
    }
    (_, true) => 3
    (:unknown(reason), false) => fail proposer.unknown_key(key, reason)
    (:free, false) => 4
  }
}

fn print_log(edit group: Group) {
  claim never uses files except [history.each_decision]

  open = history.each_decision(edit group, decision => Console.print(decision.line()))
  if open is some(position) { warn("position {position} has an offer, and is still open") }
}

// Returns the slot after the entries that it counted.
fn repair_all(edit group: Group) -> Slot {
  claim if succeeds { last repair.repair returned done and done.next == result }
  claim if succeeds {
    every site in group.sites { site.trouble is none }
  }

  done = repair.repair(edit group)
  for decision in done.settled { Console.print("Settled {decision.line()}.") }
  for site, count in done.copied {
    if count > 0 {
      Console.print("Copied {count.with_noun("record", "records")} to {group.name_of(site)}.")
    }
  }

  group.note_non_voters(done.next)
  if not group.troubles().is_empty() { fail Failure.unavailable("not every folder was repaired") }
  Console.print(
    "Every folder is up to date, with {(done.next.position - 1).with_noun("entry", "entries")}."
  )

  done.next
}

// Returns the exit code.
fn repair_and_prune(edit group: Group) -> u8 {
  // It prunes just the entries that a successful repair counted, and needs those who vote next.
  claim before prune.prune(_, up_to, voters) {
    last repair_all returned next and up_to == next.position - 1 and voters == next.voters
  }

  next = repair_all(edit group)
  absent = group.absent_voters(next)
  for number in absent { warn("folder {number} is absent") }
  if not absent.is_empty() { return 1 }

  last = Position.of(next.position - 1) else return 0
  prune.prune(edit group, last, next.voters)
  if not group.troubles().is_empty() { fail Failure.unavailable("not every folder was pruned") }
  Console.print("Pruned the ballots up to position {last}.")
  0
}

fn rebuild_folder(files: [cli.File], request: Rebuild, timeout: Duration) {
  // The group drops the target's other names, but it can't compare folders that hang.
  others = files.filter(file => file.text() != request.into.text())
  with_group(others, timeout, folder_of(request.into), group => {
    number = rebuild.rebuild(edit group, request.number)
    Console.print("{group.target().folder.name} is up to date, and votes as folder {number}.")
  })
}

// Returns the exit code.
fn run(options: Options) -> u8 {
  claim before repair_and_prune(_) {
    options.action is :repair(_, request) and request.should_prune
  }

  match options.action {
    :init(files) => {
      setup.init(files.map(folder_of), options.timeout)
      Console.print("Made a group of {files.size.with_noun("folder", "folders")}.")
    }
    :propose(files, proposal) => {
      texts = exact_texts(proposal.commands)
      if proposal.keys.is_empty() {
        with_group(files, options.timeout, group => propose(edit group, texts))
      } else {
        commands = pair_keys(proposal.keys, texts)
        with_group(files, options.timeout, group => propose_keyed(edit group, commands))
      }
    }
    :cancel(files, option) => {
      key = key_of(option.keys[0])
      return with_group(files, options.timeout, group => cancel(edit group, key))
    }
    :find(files, option) => {
      key = key_of(option.keys[0])
      return with_group(files, options.timeout, group => find(edit group, key))
    }
    :log(files) => with_group(files, options.timeout, group => print_log(edit group))
    :inspect(files) => {
      var group = Group.open(files.map(folder_of), options.timeout)
      inspector.inspect(edit group, line => Console.print(line))
    }
    :repair(files, request) if request.should_prune =>
      return with_group(files, options.timeout, group => repair_and_prune(edit group))
    :repair(files, _) => _ = with_group(files, options.timeout, group => repair_all(edit group))
    :rebuild(files, request) => rebuild_folder(files, request, options.timeout)
  }

  0
}

fn stop(exit_code: u8, message: Str) -> u8 {
  io.report(exit_code, "agree: {system.unquoted_line(message)}")
}

fn main() -> u8 {
  options = cli.read<Options>("agree") catch e { return cli.report(e) }
  run(options) catch failure {
    match failure {
      :unavailable(message) => stop(1, message)
      :refused(message) => stop(2, message)
      :in_doubt(message) => stop(3, message)
      :key_taken(message) => stop(4, message)
    }
  }
}
