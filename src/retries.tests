// Lets a filing fail this many times, and returns the pause after each.
fn pauses(edit retries: Retries, number: Number, count: Int) -> List<Duration> {
  var now = Clock.monotonic(), found = List<Duration>()
  for _ in 0..count {
    _ = retries.pop_due(now)
    pause = retries.note_failure(number, now, received: 2) else break
    expect retries.pop_due(now + pause - 1ms) is none
    found.push(pause)
    now += pause
  }

  found
}

test "the pause doubles, up to a minute" {
  var retries = Retries.new()
  expect pauses(edit retries, 0, 8) == [1s, 2s, 4s, 8s, 16s, 32s, 1m, 1m]
}

test "winding down leaves each filing three tries" {
  var retries = Retries.new()
  _ = pauses(edit retries, 0, 3)
  expect retries.next_time() is not none
  retries.wind_down()
  expect retries.next_time() is none
  expect pauses(edit retries, 1, 8) == [1s, 2s]
}
