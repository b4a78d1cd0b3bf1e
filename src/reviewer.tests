import exec { FakeExec, FakeStreams, Script, Scripts }
import ./samples { restrict }

with Exec, Scripts = FakeExec.new(), Net = FakeStreams.new()

fn answer_of(script: Script) -> Answer {
  Exec.register("review", script)
  parcel = Parcel { name: "A", from: none, squares: [(0, 0)], restrictions: [] }
  Reviewer { program: "review", timeout: 1m }.ask(Brief {
    filing: restrict("R", "A"),
    parcels: [parcel],
  })
}

fn printing(text: Str) -> Script { Script { steps: [:read_to_end, :stdout(text)] } }

test "the reviewer is given the filing and its parcels" {
  expect answer_of(printing("accept\n")) == :verdict(:accept)
  expect Exec.stdin_of(0).trim()
    == `{"filing":{"type":"restrict","id":"R","parcel":"A","restriction":"terms of R"},"parcels":[{"name":"A","squares":[[0,0]],"restrictions":[]}]}`
}

test "a rejection has a reason" {
  expect answer_of(printing("reject  no road\n")) == :verdict(:reject("no road"))
  expect answer_of(printing("reject\n")) == :verdict(:reject("no reason was given"))
}

test "anything else isn't a verdict" {
  unclear = each("", "accepted", "accept\nreject", "rejected", "ACCEPT")
  expect answer_of(printing(unclear)) == :no_verdict("it printed neither accept nor reject")
}

test "a reviewer that fails or hangs has given no verdict, whatever it printed" {
  expect answer_of(Script { ..printing("accept"), code: 3 }) == :no_verdict("it exited with code 3")
  expect answer_of(Script { steps: [:stdout("accept"), :sleep(1h)] }) == :no_verdict("it timed out")
  expect answer_of(Script { runnable: false }) is :no_verdict(_)
}
