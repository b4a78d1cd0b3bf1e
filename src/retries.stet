// When to try a review again, after one that ended with no verdict.
import sorted { SortedMap }
import ./lines { Number }

const first_pause = 1s
const longest_pause = 1m

// How many tries a filing gets when the worker has nothing else to stay for.
const last_tries = 3

pub type Retries {
  failures: Map<Number, Failures> = Map(),
  schedule: SortedMap<(MonotonicTime, Number), ()> = SortedMap.new(),
  is_winding_down: Bool = false,
}
  claim @schedule.is_valid()
  // A filing has at most one try scheduled, which is the one noted with its failures.
  claim every time: MonotonicTime, number: Number {
    if @schedule.has((time, number)) {
      @failures.has(number) and @failures[number].next_try == time
    }
  }

// `received` is how many filings had been received by the last failure.
data Failures { count: Int, pause: Duration, next_try: MonotonicTime, received: Size }

pub spec fn Retries.has(self, number: Number) -> Bool {
  @failures.has(number) and @schedule.has((@failures[number].next_try, number))
}

pub fn Retries.new() -> Retries {
  claim every number: Number { not result.has(number) }

  Retries {}
}

// Returns the time until the next try, or none if there won't be one.
pub fn Retries.note_failure(
  edit self,
  number: Number,
  now: MonotonicTime,
  received: Size,
) -> Duration? {
  proved require not @has(number)
  claim every other: Number {
    @has(other) == if other == number { result is not none } else { (old self).has(other) }
  }

  (count, pause) = match @failures.get(number) {
    some(before) => (before.count + 1, min(before.pause * 2, longest_pause))
    none => (1, first_pause)
  }

  if @is_winding_down and count >= last_tries { return none }
  @failures[number] = Failures { count, pause, next_try: now + pause, received }
  _ = @schedule.put((now + pause, number), ())
  pause
}

pub fn Retries.forget(edit self, number: Number) {
  claim every other: Number { @has(other) == (other != number and (old self).has(other)) }

  if @failures.swap_remove(number) is some(last) { _ = @schedule.remove((last.next_try, number)) }
}

// Gives up on the filings that have had their tries, now and from now on.
pub fn Retries.wind_down(edit self) {
  claim every number: Number {
    if @has(number) { (old self).has(number) }
  }

  @is_winding_down = true
  for number in @failures.filter((_, failed) => failed.count >= last_tries).keys() {
    invariant @schedule.is_valid()

    _ = @schedule.remove((@failures[number].next_try, number))
  }
}

pub fn Retries.next_time(self) -> MonotonicTime? { (try @schedule.first()).key.0 }

// Returns the filing that has been due the longest, unless `rival` should go first. That's the
// oldest one that's waiting for its first try, and it does if it came before the other's failure.
pub fn Retries.pop_due(edit self, now: MonotonicTime, rival: Number? = none) -> Number? {
  claim if result is some(due) { (old self).has(due) }
  claim every number: Number {
    @has(number) == (result != number and (old self).has(number))
  }

  (time, number) = (try @schedule.first()).key
  if time > now or (rival is some(untried) and untried < @failures[number].received) { return none }
  (try @schedule.pop_first()).key.1
}
