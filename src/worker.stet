// Runs the worker's tasks. One reads the input, one for each reviewer waits for verdicts, and the
// clerk, who alone has the desk and the journal, hears from them all through one queue.
import io
import queue { Queue }
import system
import tasks
import ./desk { Assignment, Batch, Desk }
import ./journal { Journal }
import ./lines { Number }
import ./reviewer { Answer, Reviewer }

// How much news can share one write to the disk. Reading pauses while this much is waiting.
const inbox_size = 1024

type News = line(number: Int, bytes: List<u8>) | end_of_input | answer(Number, Answer)

shared port Inbox = Queue<News> { handle }
shared port Outbox = Queue<Assignment> { handle }

fn inbox(take request: queue.Request<News>) -> queue.Response<News> { Inbox.handle(request) }

fn outbox(take request: queue.Request<Assignment>) -> queue.Response<Assignment> {
  Outbox.handle(request)
}

// Returns the desk once the input has ended, and every filing has gone as far as it can.
pub fn run(path: Path, outside: Reviewer, max_reviews: Size) -> Desk {
  claim never uses Stdout except [commit]

  outside.check()
  var (file, state) = journal.open(path)
  var clerks_desk = Desk.new(state, max_reviews)

  // The outbox has room for every review that may be running, so the clerk never waits for it.
  with Inbox = Queue<News>.new(inbox_size), Outbox = Queue<Assignment>.new(max_reviews) {
    _ = tasks.all(
      () => keep_desk(edit clerks_desk, edit file),
      () => read_input(),
      () => tasks.each_index(max_reviews, _ => review_filings(outside)),
    )
  }

  clerks_desk
}

fn keep_desk(edit clerks_desk: Desk, edit file: Journal) {
  loop {
    var assignments = List<Assignment>()
    while clerks_desk.start_review(Clock.monotonic()) is some(assignment) {
      assignments.push(assignment)
    }

    commit(edit file, clerks_desk.take_batch())
    for assignment in take assignments {
      if not queue.put(outbox, assignment) { return }
    }

    if clerks_desk.is_finished() { return queue.close(outbox) }

    arrived = wait_for_news(clerks_desk.next_retry())
    if tasks.is_canceled() { return }
    for news in arrived {
      match news {
        :line(number, bytes) => clerks_desk.handle_line(number, bytes)
        :end_of_input => clerks_desk.end_input()
        :answer(number, answer) => clerks_desk.end_review(number, answer, Clock.monotonic())
      }
    }
  }
}

// Returns no news if the deadline comes first.
fn wait_for_news(deadline: MonotonicTime?) -> List<News> {
  patience = deadline.map(time => time - Clock.monotonic()) else forever
  _ = tasks.limit_waits(patience, () => queue.wait_for_item(inbox))
  queue.drain(inbox)
}

fn commit(edit file: Journal, batch: Batch) {
  claim before io.write_stdout(_) { Journal.record(entries: batch.entries) returned _ }

  file.record(batch.entries)
  if not batch.output.is_empty() { io.write_stdout(batch.output) }
  for warning in batch.warnings { Log.line("parcels: {system.unquoted_line(warning)}") }
}

fn read_input() {
  var input = io.stdin(), line_number = 0
  while input.read_line() is some(line) {
    line_number += 1
    if not queue.put(inbox, :line(line_number, line)) { return }
  }

  _ = queue.put(inbox, :end_of_input)  // It's only refused if the whole worker is stopping.
}

fn review_filings(outside: Reviewer) {
  // An answer goes back under the number of the filing that the reviewer was asked about.
  claim before report_answer(number, answer) {
    last next_assignment returned some(assignment)
      and assignment.number == number
      and last Reviewer.ask(_, brief) returned given
      and identical(brief, assignment.brief)
      and given == answer
  }

  while next_assignment() is some(assignment) {
    if not report_answer(assignment.number, outside.ask(assignment.brief)) { return }
  }
}

fn next_assignment() -> Assignment? {
  if queue.pop(outbox) is :ok(assignment) { assignment } else { none }
}

// Returns false if the worker is stopping.
fn report_answer(number: Number, answer: Answer) -> Bool {
  queue.put(inbox, :answer(number, answer))
}
