import random
import ./grid
import ./model { Model, Planned }
import ./samples { merge, restrict }

fn desk_with(max_reviews: Size, received: [Filing]) -> Desk {
  var desk = Desk.new(Docket.new(grid.parse("A B C")), max_reviews)
  for filing in received { _ = desk.reply_to(json.encode(filing)) }
  desk
}

fn Desk.reply_to(edit self, line: Str) -> Text {
  _ = @take_batch()
  @handle_line(7, line.bytes)
  @batch.output.trim()
}

fn Desk.start_all(edit self) -> List<Number> {
  var started = List<Number>()
  while @start_review(Clock.monotonic()) is some(assignment) { started.push(assignment.number) }
  started
}

fn withdrawal(id: Str) -> Text { `{"type":"withdraw","id":` + json.quote(id) + "}" }

test "reviews start oldest first, as reviewers come free" {
  var desk =
    desk_with(2, [restrict("0", "A"), restrict("1", "A"), restrict("2", "B"), restrict("3", "C")])
  desk.end_input()
  expect desk.start_all() == [0, 2]
  desk.end_review(0, :verdict(:accept), Clock.monotonic())
  expect desk.start_all() == [1]
  desk.end_review(2, :verdict(:reject("no")), Clock.monotonic())
  expect desk.start_all() == [3]
  desk.end_review(1, :verdict(:accept), Clock.monotonic())
  expect not desk.is_finished()
  desk.end_review(3, :verdict(:accept), Clock.monotonic())
  expect desk.is_finished()
}

test "a merger's reviewer is shown all of its parcels, as the earlier filings left them" {
  var desk = desk_with(2, [restrict("RA", "A"), restrict("RC", "C"), merge("M", "B C A", "N")])
  for number in desk.start_all() {
    desk.end_review(number, :verdict(:accept), Clock.monotonic())
  }

  assignment = desk.start_review(Clock.monotonic()) else panic("the merger has its turn")
  expect assignment.brief.filing == merge("M", "B C A", "N")
  shown = assignment.brief.parcels
  expect shown.map(parcel => parcel.name) == ["B", "C", "A"]
  expect shown.map(parcel => parcel.squares) == [[(1, 0)], [(2, 0)], [(0, 0)]]
  expect shown.map(parcel => parcel.restrictions.map(found => found.filing)) == [[], ["RC"], ["RA"]]
}

test "a filing that's sent again changes nothing, and its id can't be reused" {
  var desk = desk_with(1, [restrict("R", "A")])
  expect desk.reply_to(json.encode(restrict("R", "A")))
    == `{"id":"R","event":"duplicate","status":"queued"}`
  expect desk.refused_lines == 0
  expect desk.reply_to(json.encode(restrict("R", "B")))
    == `{"id":"R","line":7,"event":"refused","reason":"a different filing already has this id"}`
  expect desk.state.cases.size == 1 and desk.refused_lines == 1
}

test "a line that isn't a filing is refused, and a blank one is skipped" {
  var desk = desk_with(1, [])
  expect desk.reply_to(" ") == ""
  expect desk.reply_to(each("nonsense", "[]", `{"type":"sell","id":"X"}`))
    .starts_with(`{"line":7,"event":"refused","reason":`)
  expect desk.take_batch().entries.is_empty()
}

test "a filing can be withdrawn until its review starts" {
  var desk = desk_with(1, [restrict("0", "A"), restrict("1", "B")])
  expect desk.start_all() == [0]
  expect desk.reply_to(withdrawal("0")).contains("can't be withdrawn during its review")
  expect desk.reply_to(withdrawal("1")) == `{"id":"1","event":"withdrawn"}`
  expect desk.reply_to(withdrawal("1")) == `{"id":"1","event":"duplicate","status":"withdrawn"}`
  expect desk.reply_to(withdrawal("2")).contains("no such filing")
  desk.end_review(0, :verdict(:accept), Clock.monotonic())
  expect desk.reply_to(withdrawal("0")).contains("too late")
  expect desk.start_all().is_empty()
}

test "a filing that waits for another try keeps its ground, but not its reviewer" {
  var desk = desk_with(1, [restrict("0", "A"), restrict("1", "A"), restrict("2", "B")])
  expect desk.start_all() == [0]
  desk.end_review(0, :no_verdict("it crashed"), Clock.monotonic())
  expect desk.take_batch().warnings == ["the review of 0 failed: it crashed; trying again in 1s"]
  expect desk.start_all() == [2]
  desk.end_review(2, :verdict(:accept), Clock.monotonic())
  expect desk.start_all().is_empty()

  _ = desk.reply_to(withdrawal("0"))
  expect desk.next_retry() is none and desk.start_all() == [1]
}

test "a damaged line gets one notice, and never a panic" (position: u16, new_byte: u8?) {
  var line = copy `{"id":"S","type":"split","parcel":"A","into":{"W":[[0,0]],"E":[[1,0]]}}`.bytes
  index = 1 + Int(position) % (line.size - 1)
  if new_byte is some(byte) { line[index] = byte } else { line.truncate(index) }
  var desk = desk_with(1, [])
  desk.handle_line(1, line)
  expect desk.take_batch().output.lines().size == 1
}

// A desk at work, and all that the world outside it has seen.
type Office {
  desk: Desk,
  now: MonotonicTime,
  land: Model = Model.new(),  // with each acceptance applied as it's given
  reviews: List<Assignment> = [],
  saved: List<Entry> = [],
  printed: Text = "",
}

fn empty_docket() -> Docket {
  Docket.new(grid.parse(model.map_text) catch _ { panic("it's a map") })
}

// Starts every review that can start, and then saves and prints, as the worker does.
fn Office.catch_up(edit self) {
  while @desk.start_review(@now) is some(assignment) { @reviews.push(assignment) }
  batch = @desk.take_batch()
  @saved += batch.entries
  @printed += batch.output

  // Each reviewer's brief is true for as long as the review lasts, and no two share a square.
  var in_review = Set<(Int, Int)>()
  for Assignment { brief, .. } in @reviews {
    var trial = copy @land
    ground = trial.apply(brief.filing)
    expect brief.parcels.flat_map(parcel => parcel.squares).sorted() == ground
    for square in ground { expect in_review.add(square) }
    for parcel in brief.parcels {
      for square in parcel.squares {
        here = parcel.restrictions.filter(found => (found.only_on else parcel.squares).has(square))
        expect model.Plot { parcel: parcel.name, restrictions: here.map(found => found.filing) }
          == @land.plots[square.0]
      }
    }
  }

  // An open filing holds up others, so it has to have a chance of taking effect.
  for case in @desk.state.cases {
    if case.status.is_open() { expect not @land.rules_out(case.filing) }
  }

  // A reviewer is idle only if each queued filing is in review, or is waiting for another try.
  for number, case in @desk.state.cases {
    if case.status is :queued and @reviews.size < @desk.max_reviews {
      expect @reviews.any(review => review.number == number) or @desk.next_retry() is not none
    }
  }
}

fn Office.answer(edit self, at: Int, planned: [Planned]) {
  number = @reviews.remove(at).number
  Planned { filing, is_approved } = planned[number]
  if is_approved { _ = @land.apply(filing) }
  verdict: docket.Verdict = if is_approved { :accept } else { :reject("no road for {filing.id()}") }
  @desk.end_review(number, :verdict(verdict), @now)
}

// The reviews are lost, and the docket is rebuilt from what was saved.
fn Office.restart(edit self) {
  var state = empty_docket()
  for entry in @saved { expect entry.apply_to(edit state) is not none }
  expect state.cases == @desk.state.cases
  @desk = Desk.new(state, @desk.max_reviews)
  @reviews.clear()
}

// Sends the filings in order, among verdicts, failed reviews, withdrawals, repeats and restarts.
fn work_through(edit rng: random.Rng, planned: [Planned]) -> Office {
  var office = Office { desk: Desk.new(empty_docket(), 1 + rng.below(4)), now: Clock.monotonic() }
  var sent = 0
  while sent < planned.size {
    earlier = planned[rng.below(sent + 1)].filing
    match rng.below(20) {
      0..=4 if not office.reviews.is_empty() =>
        office.answer(rng.below(office.reviews.size), planned)
      5 | 6 if not office.reviews.is_empty() => {
        number = office.reviews.remove(rng.below(office.reviews.size)).number
        office.desk.end_review(number, :no_verdict("it crashed"), office.now)
      }
      7..=9 => office.desk.handle_line(1, withdrawal(earlier.id()).bytes)
      10 if sent > 0 =>
        office.desk.handle_line(1, json.encode(planned[rng.below(sent)].filing).bytes)
      11 => office.now += 2s
      12 => office.restart()
      else => {
        office.desk.handle_line(1, json.encode(planned[sent].filing).bytes)
        sent += 1
      }
    }

    office.catch_up()
  }

  loop {
    office.now += 1m
    office.catch_up()
    if office.reviews.is_empty() { return office }
    office.answer(rng.below(office.reviews.size), planned)
  }
}

test "whatever happens at the desk, each filing is told once how it ended" (seed: u64) {
  var rng = random.new(seed), serial = Model.new()
  planned = model.plan(edit rng, 20)
  office = work_through(edit rng, planned)
  printed = office.printed.lines().map(line => json.decode<Notice>(line))
  for number, Planned { filing, is_approved } in planned {
    [told] = printed.filter(notice => {
      notice.id == filing.id() and notice.event is :accepted | :rejected | :returned | :withdrawn
    }) else panic("{filing.id()} has to end exactly once")

    if office.saved.has(:withdrawn(filing.id())) {
      expect told.event is :withdrawn
    } else if not serial.allows(filing) {
      expect told.event is :returned
      check_return(office, number, told)
    } else if is_approved {
      expect told.event is :accepted
      _ = serial.apply(filing)
    } else {
      expect told.event is :rejected and told.reason == "no road for {filing.id()}"
    }
  }

  expect office.land.plots == serial.plots
}

test "in any order of arrival, a filing is returned or left waiting only for a reason" (seed: u64) {
  var rng = random.new(seed)
  var planned = model.plan(edit rng, 20)
  rng.shuffle(edit planned)
  planned.truncate(15 + rng.below(6))  // So some parcels are never proposed.
  office = work_through(edit rng, planned)
  state = office.desk.state

  var stuck = List<Number>()
  for number, case in state.cases {
    if case.status.is_open() { stuck.push(number) }
    :returned(why) = case.status else continue
    if why.cause is some(cause) {
      expect state.cases[cause].status is :rejected(_) | :returned(_) | :withdrawn
      expect case.filing.needs().any(name => {
        state.cases.any(
          other => other.filing.creates().has(name) and not (other.status is :accepted)
        )
      })
    } else if why.reason.ends_with("came later and has to wait for it") {
      expect case.filing.needs().any(name => not is_proposed(planned[..number], name))
    } else {
      expect case.filing.defect() is not none or office.land.rules_out(case.filing)
    }
  }

  // Whatever still waits can be traced to a parcel that no filing has proposed.
  while stuck.find_where(number => state.wait_of(number).behind.all(n => not stuck.has(n)))
      is some(at) {
    wait = state.wait_of(stuck.remove(at))
    expect not wait.behind.is_empty() or wait.missing.any(name => not is_proposed(planned, name))
  }

  expect stuck.is_empty()
}

fn is_proposed(planned: [Planned], name: Str) -> Bool {
  Model.new().used_names.has(name) or planned.any(earlier => earlier.filing.creates().has(name))
}

// A cause is a filing that failed on its own account, and that this one depended on. The reason
// says how it failed. With no cause, the filing has a fault of its own.
fn check_return(office: Office, number: Number, told: Notice) {
  state = office.desk.state
  filing = state.cases[number].filing
  reason = told.reason else panic("a return has a reason")
  cause_id = told.cause else {
    expect state.registry.objection(filing) is not none
    return
  }

  cause = state.find(cause_id) else panic("a cause is a filing")
  expect match state.cases[cause].status {
    :rejected(why) => reason.ends_with("filing {cause_id} was rejected: {why}")
    :returned(own) =>
      own.cause is none and reason.ends_with("filing {cause_id} was returned: {own.reason}")
    :withdrawn => reason.ends_with("filing {cause_id} was withdrawn")
    :waiting | :queued | :accepted => false
  }

  var lost = state.cases[cause].filing.creates()
  for case in state.cases[..number] {
    if case.status is :returned(why) and why.cause == cause { lost += case.filing.creates() }
  }

  expect filing.needs()
    .any(name => lost.has(name) and reason.starts_with("parcel {name} was never"))
  expect cause < number
}

// The filings are all unrelated, so each is queued from its arrival until it has a verdict.
test "nobody is passed twice by one filing, or by one that came after it was due" (seed: u64) {
  var rng = random.new(seed), now = Clock.monotonic(), reviews = List<Number>()
  map = List.filled_by(20, column => "P{column}").join(" ")
  var desk = Desk.new(Docket.new(grid.parse(map)), 1 + rng.below(3))

  // For each filing that's due a review, the filings that may still start one before it does.
  var may_pass = Map<Number, Set<Number>>()
  for _ in 0..100 {
    count = desk.state.cases.size
    if count < 20 and (reviews.is_empty() or rng.below(3) == 0) {
      _ = desk.reply_to(json.encode(restrict("{count}", "P{count}")))
      may_pass[count] = Set.of(List.filled_by(count, number => Number(number)))
    } else if not reviews.is_empty() {
      number = reviews.remove(rng.below(reviews.size))
      if rng.below(4) == 0 {
        desk.end_review(number, :verdict(:accept), now)
      } else {
        desk.end_review(number, :no_verdict("it timed out"), now)
        may_pass[number] = Set.of(List.filled_by(count, other => Number(other)))
      }
    }

    now += 2m  // This is longer than any pause.
    while desk.start_review(now) is some(Assignment { number, .. }) {
      reviews.push(number)
      expect may_pass.swap_remove(number) is not none
      for waiting in may_pass.keys() {
        expect may_pass[waiting].has(number)
        may_pass[waiting].swap_remove(number)
      }
    }

    expect may_pass.is_empty() or reviews.size == desk.max_reviews
  }
}
