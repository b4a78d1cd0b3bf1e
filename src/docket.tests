import random
import ./grid
import ./model { Model, Planned }
import ./samples { merge, restrict, split }

fn docket_with(received: [Filing]) -> Docket {
  var docket = Docket.new(grid.parse("A A B B C"))
  for filing in received { _ = docket.receive(filing) }
  docket
}

fn split_a(id: Str) -> Filing { split(id, "A", [("W", "0"), ("E", "1")]) }

fn Docket.number(self, id: Str) -> Number { @find(id) else panic("{id} wasn't received") }
fn Docket.status(self, id: Str) -> Status { @cases[@number(id)].status }
fn Docket.accept(edit self, id: Str) { _ = @decide(@number(id), :accept) }
fn Docket.reject(edit self, id: Str) { _ = @decide(@number(id), :reject("no road")) }

fn Docket.queued(self) -> Text {
  @cases.filter(case => case.status is :queued).map(case => Text(case.filing.id())).join(" ")
}

fn Docket.why_returned(self, id: Str) -> Text? {
  if @status(id) is :returned(found) { found.reason } else { none }
}

test "unrelated filings are reviewed together, and related ones in turn" {
  var docket = docket_with([restrict("R1", "A"), restrict("R2", "A"), restrict("R3", "B")])
  expect docket.queued() == "R1 R3"
  expect docket.wait_of(1) == Wait { missing: [], behind: [0] }
  docket.reject("R1")
  expect docket.queued() == "R2 R3"
}

test "a split makes its pieces unrelated, and a merger relates them" {
  var docket = docket_with([
    split_a("S"),
    restrict("RW", "W"),
    restrict("RE", "E"),
    restrict("RB", "B"),
    merge("M", "E B", "N"),
    restrict("RN", "N"),
  ])
  expect docket.queued() == "S RB"
  expect docket.wait_of(4) == Wait { missing: ["E"], behind: [2, 3] }
  docket.accept("S")
  expect docket.queued() == "RW RE RB"
  docket.accept("RE")
  expect docket.queued() == "RW RB"
  docket.accept("RB")
  expect docket.queued() == "RW M"
  docket.accept("M")
  expect docket.queued() == "RW RN"
}

test "a rejected split returns all that depended on it, and frees what they held" {
  var docket = docket_with([
    split_a("S"),
    restrict("R1", "B"),
    merge("M", "E B", "N"),
    restrict("RN", "N"),
    restrict("R2", "B"),
    restrict("RA", "A"),
  ])
  expect docket.decide(0, :reject("no road")) == [0, 2, 3, 5]
  expect docket.why_returned("M")
    == "parcel E was never created, because filing S was rejected: no road"
  expect docket.why_returned("RN")
    == "parcel N was never created, because filing M was returned after filing S was rejected: no road"
  expect docket.wait_of(4).behind == [1]

  _ = docket.receive(restrict("Late", "W"))
  expect docket.why_returned("Late")
    == "parcel W was never created, because filing S was rejected: no road"
}

test "a second try at a split goes ahead only if the first is rejected" {
  filed = [split_a("S1"), restrict("R1", "W"), split_a("S2"), restrict("R2", "W")]
  var rejected = docket_with(filed), accepted = docket_with(filed)
  rejected.reject("S1")
  rejected.accept("S2")
  expect rejected.status("R1") is :returned(_) and rejected.queued() == "R2"

  accepted.accept("S1")
  expect accepted.why_returned("S2") == "parcel A no longer exists: filing S1 replaced it with W, E"
  expect accepted.queued() == "R1"
}

test "a filing that comes before its parcel's split is parked, and then follows it" {
  var docket = docket_with([restrict("R1", "W"), restrict("R2", "W")])
  expect docket.queued() == "" and docket.wait_of(0) == Wait { missing: ["W"], behind: [] }
  _ = docket.receive(split_a("S"))
  _ = docket.receive(restrict("R3", "W"))
  for id in ["S", "R1", "R2", "R3"] {
    expect docket.queued() == id
    docket.accept(id)
  }
}

test "a parked merger keeps its place on the parcel that does exist" {
  var docket = docket_with([merge("M", "W B", "N"), restrict("R", "B"), split_a("S")])
  expect docket.queued() == "S"
  docket.accept("S")
  expect docket.queued() == "M"
}

test "a defective split returns the filings that were parked for it" {
  docket = docket_with([restrict("R", "W"), split("S", "A", [("W", "01")])])
  expect docket.why_returned("R")
    == "parcel W was never created, because filing S was returned: a split needs at least two pieces"
}

test "a parked filing is returned if the one that it needs would wait for it" {
  docket = docket_with([restrict("R", "W"), merge("M", "W A", "N"), split_a("S")])
  expect docket.why_returned("M")
    == "it needs a parcel from filing S, which came later and has to wait for it"
  expect docket.queued() == "S" and docket.status("R") is :waiting
}

// NOTES.md asks the owner about this.
test "a circle is broken when it forms, even if a verdict would have opened it" {
  filed = [split_a("S1"), merge("Early", "X C", "N"), merge("M", "C B E", "K")]
  late = split("S2", "B", [("X", "2"), ("Y", "3")])
  var quick = docket_with(filed), slow = docket_with(filed + [late])
  quick.reject("S1")
  _ = quick.receive(late)
  slow.reject("S1")
  expect quick.queued() == "S2" and quick.status("Early") is :waiting
  expect slow.queued() == "S2" and slow.status("Early") is :returned(_)
}

test "filings that each need the other's parcel are both returned" {
  docket = docket_with([merge("M1", "X A", "Y"), merge("M2", "Y B", "X")])
  expect docket.cases.all(case => case.status is :returned(_))
}

test "a withdrawal frees the ground that a filing held, and returns what depended on it" {
  var docket = docket_with([merge("M", "Typo B", "N"), restrict("RB", "B"), restrict("RN", "N")])
  expect docket.queued() == ""
  expect docket.withdraw(0) == [0, 1, 2]
  expect docket.queued() == "RB"
  expect docket.why_returned("RN") == "parcel N was never created, because filing M was withdrawn"
}

test "a withdrawal from the middle of a line doesn't let anyone pass" {
  var docket = docket_with([restrict("R1", "A"), restrict("R2", "A"), restrict("R3", "A")])
  expect docket.withdraw(1) == [1]
  expect docket.queued() == "R1" and docket.wait_of(2).behind == [0]
}

// Receives the filings in order, with verdicts at random moments between them. After every step, it
// checks the docket against a model that gets the same filings as they take effect. Returns the
// docket, and the number and the ground of each filing that took effect, in that order.
fn play(edit rng: random.Rng, planned: [Planned]) -> (Docket, List<(Number, List<Square>)>) {
  var docket = Docket.new(grid.parse(model.map_text)), expected = Model.new()
  var effects = List<(Number, List<Square>)>()
  eagerness = rng.below(10)
  loop {
    before = docket.cases
    queued = numbers_where(docket, status => status is :queued)
    is_all_received = before.size == planned.size
    if is_all_received and queued.is_empty() { return (docket, effects) }

    changed = if not is_all_received and (queued.is_empty() or rng.below(10) >= eagerness) {
      docket.receive(planned[before.size].filing)
    } else {
      number = queued[rng.below(queued.size)]
      Planned { filing, is_approved } = planned[number]
      if is_approved { effects.push((number, expected.apply(filing))) }
      docket.decide(number, if is_approved { :accept } else { :reject("no") })
    }

    for number, case in docket.cases {
      expect changed.count(other => other == number)
        == if before.get(number) == case { 0 } else { 1 }
      if before.get(number) is some(was) and not was.status.is_open() { expect case == was }
    }

    check_against(docket, expected)
  }
}

fn numbers_where(docket: Docket, is_wanted: fn(Status) -> Bool) -> List<Number> {
  var numbers = List<Number>()
  for number, case in docket.cases {
    if is_wanted(case.status) { numbers.push(number) }
  }

  numbers
}

fn check_against(docket: Docket, expected: Model) {
  expect docket.registry.land.parcels.values().sum(squares => squares.size) == expected.plots.size
  for column, plot in expected.plots {
    parcel = docket.registry.parcel(plot.parcel)
    expect parcel.squares == expected.ground(plot.parcel)
    here = parcel.restrictions.filter(found => (found.only_on else parcel.squares).has((column, 0)))
    expect here.map(found => found.filing) == plot.restrictions
  }

  var in_review = Set<Square>()
  for number in numbers_where(docket, status => status is :queued) {
    var trial = copy expected
    for square in trial.apply(docket.cases[number].filing) { expect in_review.add(square) }
  }

  // A filing waits only for a parcel that doesn't exist, or for an earlier one with a name in
  // common or the one that first proposed such a name.
  for number in numbers_where(docket, status => status is :waiting) {
    filing = docket.cases[number].filing
    expect filing.needs().any(name => expected.ground(name).is_empty())
      or numbers_where(docket, status => status.is_open()).any(other => {
        rival = docket.cases[other].filing
        shared = if other < number { rival.names() } else { rival.creates() }
        other != number and shared.any(name => filing.names().has(name))
      })
  }
}

test "whatever the timing, the outcome is that of one filing at a time" (seed: u64) {
  var rng = random.new(seed)
  planned = model.plan(edit rng, 30)
  (docket, effects) = play(edit rng, planned)

  var serial = Model.new()
  for number, Planned { filing, is_approved } in planned {
    status = docket.cases[number].status
    if not serial.allows(filing) {
      expect status is :returned(_)
    } else if is_approved {
      expect status is :accepted
      _ = serial.apply(filing)
    } else {
      expect status is :rejected(_)
    }
  }

  check_against(docket, serial)
  for at, (number, ground) in effects {
    for (earlier, other) in effects[..at] {
      if ground.any(square => other.has(square)) { expect earlier < number }
    }
  }
}

test "filings that come early keep all the order that they can, and never deadlock" (seed: u64) {
  var rng = random.new(seed)
  var planned = model.plan(edit rng, 20)
  for _ in 0..1 + rng.below(10) { planned.swap(rng.below(20), rng.below(20)) }
  planned.truncate(15 + rng.below(6))  // So some parcels are never proposed.
  (docket, effects) = play(edit rng, planned)

  // A filing is passed only by the ones that made its parcels, and those received before them.
  var latest_ancestor = Map<Text, Number>()
  for at, (number, ground) in effects {
    filing = planned[number].filing
    var latest = number
    for name in filing.needs() { latest = max(latest, latest_ancestor.get(name) else 0) }
    for name in filing.creates() { latest_ancestor[name] = latest }
    for (passer, other) in effects[..at] {
      if ground.any(square => other.has(square)) { expect passer <= latest }
    }
  }

  // Whatever still waits can be traced to a parcel that no filing has proposed.
  known = Model.new().used_names + planned.flat_map(each_one => each_one.filing.creates())
  var stuck = numbers_where(docket, status => status.is_open())
  while stuck.find_where(number => docket.wait_of(number).behind.all(n => not stuck.has(n)))
      is some(at) {
    wait = docket.wait_of(stuck.remove(at))
    expect not wait.behind.is_empty() or wait.missing.any(name => not known.has(name))
  }

  expect stuck.is_empty()
}
