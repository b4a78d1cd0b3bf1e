import ./grid
import ./samples { merge, restrict, split }

fn docket_with(received: [Filing]) -> Docket {
  var docket = Docket.new(grid.parse("A A B B C"))
  for filing in received { _ = docket.receive(filing) }
  docket
}

fn split_a(id: Str) -> Filing { split(id, "A", [("W", "0"), ("E", "1")]) }

fn Docket.number(self, id: Str) -> Number { @find(id) else panic("{id} wasn't received") }
fn Docket.status(self, id: Str) -> Status { @cases[@number(id)].status }
fn Docket.accept(edit self, id: Str) { _ = @decide(@number(id), :accept) }
fn Docket.reject(edit self, id: Str) { _ = @decide(@number(id), :reject("no road")) }

fn Docket.queued(self) -> Text {
  @cases.filter(case => case.status is :queued).map(case => Text(case.filing.id())).join(" ")
}

fn Docket.why_returned(self, id: Str) -> Text? {
  if @status(id) is :returned(found) { found.reason } else { none }
}

test "unrelated filings are reviewed together, and related ones in turn" {
  var docket = docket_with([restrict("R1", "A"), restrict("R2", "A"), restrict("R3", "B")])
  expect docket.queued() == "R1 R3"
  expect docket.wait_of(1) == Wait { missing: [], behind: [0] }
  docket.reject("R1")
  expect docket.queued() == "R2 R3"
}

test "a split makes its pieces unrelated, and a merger relates them" {
  var docket = docket_with([
    split_a("S"),
    restrict("RW", "W"),
    restrict("RE", "E"),
    restrict("RB", "B"),
    merge("M", "E B", "N"),
    restrict("RN", "N"),
  ])
  expect docket.queued() == "S RB"
  expect docket.wait_of(4) == Wait { missing: ["E"], behind: [2, 3] }
  docket.accept("S")
  expect docket.queued() == "RW RE RB"
  docket.accept("RE")
  expect docket.queued() == "RW RB"
  docket.accept("RB")
  expect docket.queued() == "RW M"
  docket.accept("M")
  expect docket.queued() == "RW RN"
}

test "a rejected split returns all that depended on it, and frees what they held" {
  var docket = docket_with([
    split_a("S"),
    restrict("R1", "B"),
    merge("M", "E B", "N"),
    restrict("RN", "N"),
    restrict("R2", "B"),
    restrict("RA", "A"),
  ])
  expect docket.decide(0, :reject("no road")) == [0, 2, 3, 5]
  expect docket.why_returned("M")
    == "parcel E was never created, because filing S was rejected: no road"
  expect docket.why_returned("RN")
    == "parcel N was never created, because filing M was returned after filing S was rejected: no road"
  expect docket.wait_of(4).behind == [1]

  _ = docket.receive(restrict("Late", "W"))
  expect docket.why_returned("Late")
    == "parcel W was never created, because filing S was rejected: no road"
}

test "a second try at a split goes ahead only if the first is rejected" {
  filed = [split_a("S1"), restrict("R1", "W"), split_a("S2"), restrict("R2", "W")]
  var rejected = docket_with(filed), accepted = docket_with(filed)
  rejected.reject("S1")
  rejected.accept("S2")
  expect rejected.status("R1") is :returned(_) and rejected.queued() == "R2"

  accepted.accept("S1")
  expect accepted.why_returned("S2") == "parcel A no longer exists: filing S1 replaced it with W, E"
  expect accepted.queued() == "R1"
}

test "a filing that comes before its parcel's split is parked, and then follows it" {
  var docket = docket_with([restrict("R1", "W"), restrict("R2", "W")])
  expect docket.queued() == "" and docket.wait_of(0) == Wait { missing: ["W"], behind: [] }
  _ = docket.receive(split_a("S"))
  _ = docket.receive(restrict("R3", "W"))
  for id in ["S", "R1", "R2", "R3"] {
    expect docket.queued() == id
    docket.accept(id)
  }
}

test "a parked merger keeps its place on the parcel that does exist" {
  var docket = docket_with([merge("M", "W B", "N"), restrict("R", "B"), split_a("S")])
  expect docket.queued() == "S"
  docket.accept("S")
  expect docket.queued() == "M"
}

test "a defective split returns the filings that were parked for it" {
  docket = docket_with([restrict("R", "W"), split("S", "A", [("W", "01")])])
  expect docket.why_returned("R")
    == "parcel W was never created, because filing S was returned: a split needs at least two pieces"
}

test "a parked filing is returned if the one that it needs would wait for it" {
  docket = docket_with([restrict("R", "W"), merge("M", "W A", "N"), split_a("S")])
  expect docket.why_returned("M")
    == "it needs a parcel from filing S, which came later and has to wait for it"
  expect docket.queued() == "S" and docket.status("R") is :waiting
}

test "filings that each need the other's parcel are both returned" {
  docket = docket_with([merge("M1", "X A", "Y"), merge("M2", "Y B", "X")])
  expect docket.cases.all(case => case.status is :returned(_))
}
