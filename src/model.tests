// Compares any series of commands and losses with a model that's written from the spec: a list that
// grows only when two of the three folders are both present and intact, and has each key once.
import server/scenarios { power_loss, run_command }
import ./helpers { ballot_files, decided_in, empty, with_group }

type Unit = a | b | c

type Name = k | l
type Request = vent | seal | cancel | find

type Step =
  | propose(away: Unit?)
  | keyed(request: Request, key: Name, away: Unit?)
  | repair(away: Unit?)
  | prune(away: Unit?)
  | lose(Unit)
  | rebuild(Unit)
  | cut_power

type Model { list: List<Text> = [], emptied: Set<Unit> = Set() }

fn present(away: Unit?) -> List<Unit> { Unit.all.filter(unit => away != unit) }
fn names(away: Unit?) -> Text { present(away).map(unit => unit.name).join(" ") }

fn Model.has_majority(self, away: Unit?) -> Bool {
  present(away).count(unit => not @emptied.has(unit)) >= 2
}

// Returns the entry's line.
fn Model.add(edit self, entry: Str) -> Text {
  line = "{@list.size + 1} {entry}\n"
  @list.push(line)
  line
}

// Returns the exit code and the output of a request that goes by this list, and may add to it.
fn Model.answer(edit self, request: Request, key: Str, has_majority: Bool) -> (Int, Text) {
  own = if request is :cancel { "cancel of key {key}" } else { "\"{request.name}\" key {key}" }
  if @list.first_where(line => line.ends_with(" key {key}\n")) is some(line) {
    if request is :find or line.ends_with(" {own}\n") { return (0, line) }
    return (4, if request is :cancel { copy line } else { "" })
  }

  if not has_majority { return (1, "") }
  if request is :find { (4, "") } else { (0, @add(own)) }
}

fn Model.run(edit self, step: Step) {
  match step {
    :propose(away) => {
      text = "command{@list.size}"
      result = run_command("propose -c {text} {names(away)}")
      expected = if @has_majority(away) { (0, @add("\"{text}\"")) } else { (1, "") }
      expect (result.exit_code, result.stdout) == expected
    }
    :keyed(request, key, away) => {
      command = if request is :vent | :seal {
        "propose -c {request.name}"
      } else {
        copy request.name
      }

      result = run_command("{command} -k {key.name} {names(away)}")
      if @has_majority(away) {
        expect (result.exit_code, result.stdout) == @answer(request, key.name, true)
      } else {
        // A minority goes by what it can show.
        shown = run_command("log {names(away)}").stdout
        var part = Model { list: @list[..shown.lines().size] }
        expect (result.exit_code, result.stdout) == part.answer(request, key.name, false)
      }
    }
    :repair(away) => {
      is_whole = present(away).all(unit => not @emptied.has(unit))
      expect run_command("repair {names(away)}").exit_code == if is_whole { 0 } else { 1 }
    }
    :prune(away) => {
      before = ballot_files()
      result = run_command("repair --prune {names(away)}")
      is_whole = away is none and @emptied.is_empty()
      expect result.exit_code == if is_whole { 0 } else { 1 }
      expect result.stdout.ends_with("Pruned the ballots up to position {@list.size}.\n")
        == (is_whole and not @list.is_empty())
      if is_whole {
        expect ballot_files().all(path => path.contains("/{@list.size + 1}/"))
      } else {
        expect Set.of(ballot_files()).has_all(Set.of(before))
      }
    }
    :lose(unit) => {
      empty(unit.name)
      @emptied.add(unit)
    }
    :rebuild(unit) => {
      result = run_command("rebuild --into {unit.name} a b c")
      expect result.exit_code == if @has_majority(none) { 0 } else { 1 }
      if @has_majority(none) and @emptied.swap_remove(unit) {
        _ = @add("rebuild of folder {Int(unit) + 1}")
      }
    }
    :cut_power => power_loss()
  }
}

type Steps = List<Step> where it.size <= 12

test "every majority shows the model's list" (steps: Steps) with scenarios {
  set_time_limit(120s)
  with_group(() => {
    var model = Model {}
    for step in steps {
      model.run(step)
      for away in Unit.all {
        log = run_command("log {names(away)}")
        if model.has_majority(away) {
          expect (log.exit_code, log.stdout) == (0, model.list.join(""))
        } else {
          expect log.exit_code == 1 and model.list.join("").starts_with(log.stdout)
        }

        expect decided_in(run_command("inspect {names(away)}").stdout) == log.stdout
      }
    }
  })
}
