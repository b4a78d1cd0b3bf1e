// The outside review. It's a program that reads one filing on its standard input, and prints
// `accept`, or `reject` and a reason.
import exec
import json { Json }
import system
import ./docket { Verdict }
import ./filings { Filing }
import ./registry { Parcel }

// How long to go on reading after a reviewer exits, in case a helper is passing its output on.
const helper_patience = 1s

pub data Reviewer { program: Setting, timeout: Duration }

// A filing, and the parcels that it would change, as they are now.
pub data Brief { filing: Filing, parcels: List<Parcel> }

pub Brief is Json

// A reviewer that breaks hasn't rejected anything.
pub type Answer = verdict(Verdict) | no_verdict(problem: Text)

pub data CannotRun { reason: Text }

pub fn Reviewer.check(self) {
  exec.check_exists("{@program}") catch e { fail CannotRun { reason: "{@program}: {e}" } }
}

pub fn Reviewer.ask(self, brief: Brief) -> Answer {
  // Rule 4. A filing is accepted only by a reviewer that ran, printed just that, and exited with 0.
  claim if result is :verdict(:accept) {
    (any exec.run returned run { is_acceptance(run) }) or any exec.run failed problem {
      problem.reason is :output_incomplete and is_acceptance(problem.result)
    }
  }

  options = exec.Start {
    error: :inherit,
    // A review that's stopped takes whatever it started with it. One that finishes may leave a
    // helper running, such as a shared connection.
    group: :tree_until_exit,
    input_permit: exec.any_input(),
  }

  input = "{json.encode(brief)}\n"
  stop = exec.StopOptions { read_after: helper_patience }
  run = exec.run("{@program}", options, timeout: @timeout, input: input.bytes, stop: stop) catch e {
    if e.reason is not :output_incomplete { return :no_verdict("{e.reason}") }
    e.result  // It has exited, so all that it printed is here. A helper has the output open.
  }

  match run.status {
    :exited(0) => parse_answer(run.unchecked_output)
    else => :no_verdict("it exited with code {run.code()}")
  }
}

spec fn is_acceptance(run: exec.RunResult) -> Bool {
  run.status is :exited(0) and says_accept(run.unchecked_output)
}

spec fn says_accept(output: [u8]) -> Bool { output.utf8_lossy().trim() == "accept" }

fn parse_answer(output: [u8]) -> Answer {
  claim if result is :verdict(:accept) { says_accept(output) }

  text = output.utf8_lossy()
  answer = text.trim()
  if answer == "accept" { return :verdict(:accept) }
  if answer == "reject" { return :verdict(:reject("no reason was given")) }
  if answer.words().first() == "reject" {
    return :verdict(:reject(answer.trim_prefix("reject").trim()))
  }

  :no_verdict("it printed neither accept nor reject")
}
