// The worker's decisions: what to do with each line of input and each answer, and which review to
// start next. It uses no ports, and leaves what has to be saved and printed in a batch.
import json { Json }
import sorted { SortedMap }
import ./docket { Docket, is_accepted, is_queued }
import ./filings { Filing, Merger, Restriction, Split }
import ./journal { Entry }
import ./lines { Number }
import ./notices { Notice }
import ./retries { Retries }
import ./reviewer { Answer, Brief }

// A line of input.
type Request = split(Split) | merge(Merger) | restrict(Restriction) | withdraw(Withdrawal)
data Withdrawal { id: Text }

Request is Json { tag = :member("type") }

pub type Desk {
  pub readonly state: Docket,
  max_reviews: Size,
  to_review: SortedMap<Number, ()>,  // for the first time in this run
  in_review: Set<Number> = Set(),
  retries: Retries = Retries.new(),
  has_input_ended: Bool = false,
  pub readonly refused_lines: Int = 0,
  batch: Batch = Batch {},
}
  claim @in_review.size <= @max_reviews
  // A review ends only when its answer comes.
  claim every method except [start_review, end_review] { identical(@in_review, old @in_review) }
  // Rule 3. Only a queued filing is in review, and it stays queued until its answer comes.
  claim every number in @in_review { is_queued(@state.cases, number) }
  // Any other that's due a review is queued too, and is due only one.
  claim @to_review.is_valid() and every number: Number {
    if @to_review.has(number) or @retries.has(number) {
      is_queued(@state.cases, number)
        and not @in_review.has(number)
        and @to_review.has(number) != @retries.has(number)
    }
  }
  // Rule 4. Only the end of a review accepts a filing, or changes a parcel or a restriction.
  claim every method except [end_review, enter] {
    identical(@state.registry, old @state.registry) and every number: Number {
      is_accepted(@state.cases, number) == is_accepted(old @state.cases, number)
    }
  }
  // Rule 7. The docket never changes without an entry for the journal.
  claim every method {
    identical(@state, old @state) or @batch.entries.size > old @batch.entries.size
  }

// The entries have to be saved before the output is printed.
pub data Batch { entries: List<Entry> = [], output: Text = "", warnings: List<Text> = [] }

pub data Assignment { number: Number, brief: Brief }

// The reviewer gets this very filing, all of the parcels that it's on and no others, each as the
// registry has it.
spec fn is_briefed(state: Docket, assignment: Assignment) -> Bool {
  Brief { filing, parcels } = assignment.brief
  state.cases.get(assignment.number) is some(case)
    and identical(filing, case.filing)
    and (every name: Text {
      filing.is_on(name) == any parcel in parcels { parcel.name == name }
    })
    and every parcel in parcels { state.registry.is_shown_by(parcel) }
}

// Reviews that an earlier run didn't finish are started again.
pub fn Desk.new(take state: Docket, max_reviews: Size) -> Desk {
  var to_review = SortedMap<Number, ()>.new()
  for number, case in state.cases {
    invariant to_review.is_valid()
    invariant every other: Number {
      to_review.has(other) == (other < number and is_queued(state.cases, other))
    }

    if case.status is :queued { _ = to_review.put(number, ()) }
  }

  var desk = Desk { state, max_reviews, to_review }

  // An earlier version of the program may have left some.
  for number in 0..desk.state.cases.size { desk.return_if_ruled_out(number) }
  desk
}

// Such a filing would be returned when its turn came, but until then it would hold up others.
fn Desk.return_if_ruled_out(edit self, number: Number) {
  reason = @state.objection_to(number) else return
  @enter(:returned(@state.cases[number].filing.id(), reason))
}

pub fn Desk.handle_line(edit self, line_number: Int, line: [u8]) {
  if line.trim().is_empty() { return }
  request = json.decode_strict<Request>(line) catch e { return @refuse(line_number, none, "{e}") }
  match take request {
    :split(split) => @receive(line_number, :split(split))
    :merge(merger) => @receive(line_number, :merge(merger))
    :restrict(restriction) => @receive(line_number, :restrict(restriction))
    :withdraw(withdrawal) => @withdraw(line_number, withdrawal.id)
  }
}

fn Desk.receive(edit self, line_number: Int, take filing: Filing) {
  number = @state.find(filing.id()) else return @enter(:received(filing))
  if @state.cases[number].filing == filing { return @note_duplicate(number) }
  @refuse(line_number, filing.id(), "a different filing already has this id")
}

fn Desk.withdraw(edit self, line_number: Int, id: Str) {
  number =
    @state.find(id) else return @refuse(line_number, id, "there's no such filing to withdraw")
  status = @state.cases[number].status
  if status is :withdrawn { return @note_duplicate(number) }
  if not status.is_open() {
    return @refuse(line_number, id, "it's too late to withdraw it")
  }

  // The next filing on this ground would go to review while this one is still there.
  if @in_review.has(number) {
    return @refuse(line_number, id, "it can't be withdrawn during its review")
  }

  _ = @to_review.remove(number)
  @retries.forget(number)
  @enter(:withdrawn(id))
}

fn Desk.note_duplicate(edit self, number: Number) {
  current = notices.status_of(@state, number)
  @announce(Notice { ..current, event: :duplicate, status: current.event })
}

fn Desk.refuse(edit self, line_number: Int, take id: Text?, reason: Str) {
  @refused_lines += 1
  @announce(Notice { id, line: line_number, event: :refused, reason })
}

fn Desk.announce(edit self, notice: Notice) { @batch.output.add(notice.to_line()) }

// Every change to the docket goes through here, so that the journal can repeat it.
fn Desk.enter(edit self, take entry: Entry) {
  proved require if entry.subject(@state) is some(number) {
    not (@to_review.has(number) or @in_review.has(number) or @retries.has(number))
  }

  changed = entry.apply_to(edit @state) else panic("the desk only makes entries that fit")
  @batch.entries.push(entry)
  @batch.output.add(notices.report_changes(@state, changed))
  for at, number in changed {
    invariant @to_review.is_valid()
    invariant every other: Number {
      @to_review.has(other)
        == ((old @to_review).has(other)
          or (changed[..at].has(other) and is_queued(@state.cases, other)))
    }

    if @state.cases[number].status is :queued { _ = @to_review.put(number, ()) }
  }
}

pub fn Desk.end_input(edit self) {
  @has_input_ended = true
  @retries.wind_down()
}

fn Desk.has_free_reviewer(self) -> Bool { @in_review.size < @max_reviews }

// Returns when another try could start, if no news comes first.
pub fn Desk.next_retry(self) -> MonotonicTime? {
  if @has_free_reviewer() { @retries.next_time() } else { none }
}

// Returns the oldest queued filing, if a reviewer is free. One whose review failed counts as
// received at that moment, so that filings which keep failing can't take all the reviewers.
pub fn Desk.start_review(edit self, now: MonotonicTime) -> Assignment? {
  claim if result is some(assignment) { is_briefed(@state, assignment) }

  // A filing is never handed out while it's still in review, and it's in review from then on.
  claim if result is some(assignment) { not (old @in_review).has(assignment.number) }
  claim every number: Number {
    @in_review.has(number) == ((old @in_review).has(number) or result?.number == number)
  }

  if not @has_free_reviewer() { return none }
  number =
    @retries.pop_due(now, rival: @to_review.first()?.key) else (try @to_review.pop_first()).key
  @in_review.add(number)
  filing = @state.cases[number].filing
  @announce(Notice { id: filing.id(), event: :reviewing })
  parcels = filing.needs().map(name => @state.registry.parcel(name))
  Assignment { number, brief: Brief { filing, parcels } }
}

pub fn Desk.end_review(edit self, number: Number, answer: Answer, now: MonotonicTime) {
  require @in_review.has(number)

  // Rule 4. The filing is accepted if and only if that's the reviewer's verdict, and no other is.
  claim every other: Number {
    is_accepted(@state.cases, other)
      == (is_accepted(old @state.cases, other) or (other == number and answer is :verdict(:accept)))
  }

  claim answer is :verdict(:accept) or identical(@state.registry, old @state.registry)

  // A reviewer that breaks has decided nothing, about this filing or any other.
  claim if answer is :no_verdict(_) { identical(@state, old @state) }

  @in_review.swap_remove(number)
  id = Text(@state.cases[number].filing.id())
  match answer {
    :verdict(verdict) => {
      @retries.forget(number)
      if verdict is :reject(reason) { return @enter(:rejected(id, reason)) }
      @enter(:accepted(id))
      for other in @state.put_in_doubt_by(number) { @return_if_ruled_out(other) }
    }
    :no_verdict(problem) => {
      plan = match @retries.note_failure(number, now, received: @state.cases.size) {
        some(pause) => "trying again in {pause}"
        none => "leaving it for the next run"
      }

      @batch.warnings.push("the review of {id} failed: {problem}; {plan}")
    }
  }
}

pub fn Desk.take_batch(edit self) -> Batch {
  claim identical(result, old @batch) and @batch.entries.is_empty() and @batch.output.is_empty()

  replace(edit @batch, Batch {})
}

// Returns true if nothing more can happen in this run.
pub fn Desk.is_finished(self) -> Bool {
  @has_input_ended and @in_review.is_empty() and @to_review.is_empty() and @next_retry() is none
}
