import ./filings
import ./grid
import ./samples { merge, restrict, split }

fn receive(edit state: Docket, filing: filings.Filing) -> Text {
  changed = state.receive(filing)
  report_changes(state, changed).trim()
}

fn decide(edit state: Docket, number: Number, verdict: docket.Verdict) -> List<Text> {
  changed = state.decide(number, verdict)
  report_changes(state, changed).lines().map(line => Text(line))
}

test "each change has its notice" {
  var state = Docket.new(grid.parse("A B"))
  expect receive(edit state, restrict("R", "A")) == `{"id":"R","event":"queued"}`
  expect receive(edit state, merge("M", "A B", "C")) == `{"id":"M","event":"held","behind":["R"]}`
  expect receive(edit state, split("S", "C", [("W", "0"), ("E", "1")]))
    == `{"id":"S","event":"parked","missing":["C"],"behind":["M"]}`
  expect receive(edit state, restrict("RW", "W")).contains("parked")

  expect decide(edit state, 0, :accept)
    == [`{"id":"R","event":"accepted"}`, `{"id":"M","event":"queued"}`]
  expect decide(edit state, 1, :accept)[0]
    == `{"id":"M","event":"accepted","created":[{"name":"C","from":{"filing":"M","parcels":["A","B"]},"squares":[[0,0],[1,0]],"restrictions":[{"filing":"R","restriction":"terms of R","only_on":[[0,0]]}]}]}`
  expect decide(edit state, 2, :reject("no road")) == [
    `{"id":"S","event":"rejected","reason":"no road"}`,
    `{"id":"RW","event":"returned","cause":"S","reason":"parcel W was never created, because filing S was rejected: no road"}`,
  ]
}
