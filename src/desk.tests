import ./grid
import ./samples { merge, restrict }

fn desk_with(max_reviews: Size, received: [Filing]) -> Desk {
  var desk = Desk.new(Docket.new(grid.parse("A B C")), max_reviews)
  for filing in received { _ = desk.reply_to(json.encode(filing)) }
  desk
}

fn Desk.reply_to(edit self, line: Str) -> Text {
  _ = @take_batch()
  @handle_line(7, line.bytes)
  @batch.output.trim()
}

fn Desk.start_all(edit self) -> List<Number> {
  var started = List<Number>()
  while @start_review(Clock.monotonic()) is some(assignment) { started.push(assignment.number) }
  started
}

fn withdrawal(id: Str) -> Text { `{"type":"withdraw","id":` + json.quote(id) + "}" }

test "reviews start oldest first, as reviewers come free" {
  var desk =
    desk_with(2, [restrict("0", "A"), restrict("1", "A"), restrict("2", "B"), restrict("3", "C")])
  desk.end_input()
  expect desk.start_all() == [0, 2]
  desk.end_review(0, :verdict(:accept), Clock.monotonic())
  expect desk.start_all() == [1]
  desk.end_review(2, :verdict(:reject("no")), Clock.monotonic())
  expect desk.start_all() == [3]
  desk.end_review(1, :verdict(:accept), Clock.monotonic())
  expect not desk.is_finished()
  desk.end_review(3, :verdict(:accept), Clock.monotonic())
  expect desk.is_finished()
}

test "a merger's reviewer is shown all of its parcels, as the earlier filings left them" {
  var desk = desk_with(2, [restrict("RA", "A"), restrict("RC", "C"), merge("M", "B C A", "N")])
  for number in desk.start_all() {
    desk.end_review(number, :verdict(:accept), Clock.monotonic())
  }

  assignment = desk.start_review(Clock.monotonic()) else panic("the merger has its turn")
  expect assignment.brief.filing == merge("M", "B C A", "N")
  shown = assignment.brief.parcels
  expect shown.map(parcel => parcel.name) == ["B", "C", "A"]
  expect shown.map(parcel => parcel.squares) == [[(1, 0)], [(2, 0)], [(0, 0)]]
  expect shown.map(parcel => parcel.restrictions.map(found => found.filing)) == [[], ["RC"], ["RA"]]
}

test "a filing that's sent again changes nothing, and its id can't be reused" {
  var desk = desk_with(1, [restrict("R", "A")])
  expect desk.reply_to(json.encode(restrict("R", "A")))
    == `{"id":"R","event":"duplicate","status":"queued"}`
  expect desk.refused_lines == 0
  expect desk.reply_to(json.encode(restrict("R", "B")))
    == `{"id":"R","line":7,"event":"refused","reason":"a different filing already has this id"}`
  expect desk.state.cases.size == 1 and desk.refused_lines == 1
}

test "a line that isn't a filing is refused, and a blank one is skipped" {
  var desk = desk_with(1, [])
  expect desk.reply_to(" ") == ""
  expect desk.reply_to(each("nonsense", "[]", `{"type":"sell","id":"X"}`))
    .starts_with(`{"line":7,"event":"refused","reason":`)
  expect desk.take_batch().entries.is_empty()
}

test "a filing can be withdrawn until its review starts" {
  var desk = desk_with(1, [restrict("0", "A"), restrict("1", "B")])
  expect desk.start_all() == [0]
  expect desk.reply_to(withdrawal("0")).contains("can't be withdrawn during its review")
  expect desk.reply_to(withdrawal("1")) == `{"id":"1","event":"withdrawn"}`
  expect desk.reply_to(withdrawal("1")) == `{"id":"1","event":"duplicate","status":"withdrawn"}`
  expect desk.reply_to(withdrawal("2")).contains("no such filing")
  desk.end_review(0, :verdict(:accept), Clock.monotonic())
  expect desk.reply_to(withdrawal("0")).contains("too late")
  expect desk.start_all().is_empty()
}

test "a filing that waits for another try keeps its ground, but not its reviewer" {
  var desk = desk_with(1, [restrict("0", "A"), restrict("1", "A"), restrict("2", "B")])
  expect desk.start_all() == [0]
  desk.end_review(0, :no_verdict("it crashed"), Clock.monotonic())
  expect desk.take_batch().warnings == ["the review of 0 failed: it crashed; trying again in 1s"]
  expect desk.start_all() == [2]
  desk.end_review(2, :verdict(:accept), Clock.monotonic())
  expect desk.start_all().is_empty()

  _ = desk.reply_to(withdrawal("0"))
  expect desk.next_retry() is none and desk.start_all() == [1]
}

test "a damaged line gets one notice, and never a panic" (position: u16, new_byte: u8?) {
  var line = copy `{"id":"S","type":"split","parcel":"A","into":{"W":[[0,0]],"E":[[1,0]]}}`.bytes
  index = 1 + Int(position) % (line.size - 1)
  if new_byte is some(byte) { line[index] = byte } else { line.truncate(index) }
  var desk = desk_with(1, [])
  desk.handle_line(1, line)
  expect desk.take_batch().output.lines().size == 1
}
