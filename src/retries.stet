// When to try a review again, after one that ended with no verdict.
import sorted { SortedSet }
import ./lines { Number }

const first_pause = 1s
const longest_pause = 1m

// How many tries a filing gets when the worker has nothing else to stay for.
const last_tries = 3

pub type Retries {
  failures: Map<Number, Failures> = Map(),
  schedule: SortedSet<(MonotonicTime, Number)> = SortedSet.new(),
  is_winding_down: Bool = false,
}

data Failures { count: Int, pause: Duration, next_try: MonotonicTime }

pub fn Retries.new() -> Retries { Retries {} }

// Returns the time until the next try, or none if there won't be one.
pub fn Retries.note_failure(edit self, number: Number, now: MonotonicTime) -> Duration? {
  (count, pause) = match @failures.get(number) {
    some(before) => (before.count + 1, min(before.pause * 2, longest_pause))
    none => (1, first_pause)
  }

  if @is_winding_down and count >= last_tries { return none }
  @failures[number] = Failures { count, pause, next_try: now + pause }
  _ = @schedule.add((now + pause, number))
  pause
}

pub fn Retries.forget(edit self, number: Number) {
  if @failures.swap_remove(number) is some(last) { _ = @schedule.remove((last.next_try, number)) }
}

// Gives up on the filings that have had their tries, now and from now on.
pub fn Retries.wind_down(edit self) {
  @is_winding_down = true
  for number in @failures.filter((_, failed) => failed.count >= last_tries).keys() {
    _ = @schedule.remove((@failures[number].next_try, number))
  }
}

pub fn Retries.next_time(self) -> MonotonicTime? { (try @schedule.first()).0 }

pub fn Retries.pop_due(edit self, now: MonotonicTime) -> Number? {
  if (try @next_time()) > now { return none }
  (try @schedule.pop_first()).1
}
