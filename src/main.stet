// The command line. README.md describes the commands.
import cli
import io
import json
import system
import ./docket { Docket }
import ./grid
import ./journal
import ./notices
import ./registry
import ./reviewer { Reviewer }
import ./worker

// Rule 4. No command changes the registry except by a verdict on the docket.
claim never uses registry.Registry.apply except [Docket.decide]

// Processes filings that split, merge and restrict parcels of land.
data Parcels { command: Command }

type Command =
  | init(registry: cli.File, map: cli.File)  // start a registry from a map
  | work(registry: cli.File, Work)           // process the filings on standard input
  | map(registry: cli.File)                  // draw the current parcels
  | show(registry: cli.File, Show)           // list current parcels, with their restrictions
  | pending(registry: cli.File)              // list the open filings, and what each waits for
  | history(registry: cli.File)              // list all that has happened to the filings

data Work {
  reviewer: cli.Setting,  // the program that accepts or rejects a filing
  jobs: Jobs = 8,         // how many reviews to run at once
  timeout: Timeout?,      // how long one review may take
}

type Jobs = Int where 1 <= it <= 1000
type Timeout = Duration where it > 0s, "must be more than 0"

data Show {
  parcel: Text?,  // show only this one
}

Parcels is cli.Cli { command as "COMMAND" }

Work is cli.Cli {
  reviewer as "--reviewer PROGRAM", timeout as "--timeout DURATION"
}

Show is cli.Cli { parcel as "PARCEL" }

data NotCurrent { reason: Text }

fn work(path: Path, options: Work) -> u8 {
  outside = Reviewer { program: options.reviewer.setting(), timeout: options.timeout else forever }
  finished = worker.run(path, outside, options.jobs)
  refused = finished.refused_lines
  unreviewed = finished.state.cases.count(case => case.status is :queued)
  waiting = finished.state.cases.count(case => case.status is :waiting)
  if refused > 0 { Log.line("parcels: lines refused: {refused}") }
  if unreviewed > 0 {
    Log.line("parcels: filings whose review failed: {unreviewed}")
  }

  if waiting > 0 { Log.line("parcels: filings still parked or held: {waiting}") }
  if refused > 0 or unreviewed > 0 { 1 } else { 0 }
}

fn load(path: Path) -> Docket {
  journal.read(path, (_, _) => {})
}

fn show(state: Docket, only: Text?) {
  if only is some(name) and not state.registry.is_current(name) {
    link = state.registry.retired.get(name)
      else fail NotCurrent { reason: "there's no parcel {name}" }
    fail NotCurrent { reason: registry.describe_retirement(name, link) }
  }

  names: List<Text> = if only is some(name) {
    [name]
  } else {
    state.registry.land.parcels.keys().sorted()
  }

  io.with_stdout(add => for name in names { add("{json.encode(state.registry.parcel(name))}\n") })
}

fn list_pending(state: Docket) {
  io.with_stdout(
    add => for number, case in state.cases {
      if case.status.is_open() { add(notices.status_of(state, number).to_line()) }
    }
  )
}

fn list_history(path: Path) {
  io.with_stdout(add => {
    _ = journal.read(path, (state, changed) => add(notices.report_changes(state, changed)))
  })
}

fn run(command: Command) -> u8 {
  match command {
    :init(file, map) => journal.create(file.path(), io.read_text(map.path()))
    :work(file, options) => return work(file.path(), options)
    :map(file) => io.write_stdout(grid.draw(load(file.path()).registry.land.owners))
    :show(file, options) => show(load(file.path()), options.parcel)
    :pending(file) => list_pending(load(file.path()))
    :history(file) => list_history(file.path())
  }

  0
}

fn report(exit_code: u8, message: Str) -> u8 {
  io.report(exit_code, "parcels: {system.unquoted_line(message)}")
}

fn main() -> u8 {
  parcels = cli.read<Parcels>("parcels") catch e { return cli.report(e) }
  run(parcels.command) catch e {
    match e {
      NotCurrent(problem) => report(1, problem.reason)
      grid.BadMap(problem) => report(2, "the map can't be used: {problem.reason}")
      reviewer.CannotRun(problem) => report(2, "the reviewer can't be run: {problem.reason}")
      journal.Damaged(at) => report(2, "the registry is damaged at line {at.line_number}")
      journal.InUse(_) => report(2, "another worker is using this registry")
      io.Error(problem) => report(2, "{problem}")
    }
  }
}
