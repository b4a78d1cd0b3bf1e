import random

test "a filing has its turn at the front of all its lines" {
  var lines = Lines.new()
  lines.join(0, ["A"], [])
  lines.join(1, ["B"], [])
  lines.join(2, ["A", "B", "C"], ["C"])
  lines.join(3, ["C"], [])
  expect lines.has_turn(0) and lines.has_turn(1) and not lines.has_turn(2)
  expect lines.just_ahead(2) == [0, 1] and lines.just_ahead(3) == [2]

  expect lines.leave(1) == [(2, "B")] and not lines.has_turn(2)
  expect lines.leave(0) == [(2, "A")] and lines.has_turn(2) and not lines.has_turn(3)
  expect lines.leave(2) == [(3, "C")] and lines.has_turn(3)
  expect lines.leave(3).is_empty() and lines.members.is_empty() and lines.founders.is_empty()
}

test "a founder passes those that wait for its parcel, and they keep their order" {
  var lines = Lines.new()
  lines.join(0, ["W"], [])
  lines.join(1, ["W"], [])
  lines.join(2, ["A", "W", "E"], ["W", "E"])
  lines.join(3, ["W"], [])
  expect lines.has_turn(2) and lines.deadlocked_with(2) is none
  expect lines.just_ahead(0) == [2] and lines.just_ahead(1) == [0] and lines.just_ahead(3) == [1]
  expect lines.leave(2) == [(0, "W")]
}

test "a circle is found through the filings between" {
  var lines = Lines.new()
  lines.join(0, ["W"], [])
  lines.join(1, ["W", "A", "M"], ["M"])
  lines.join(2, ["A", "B", "N"], ["N"])
  lines.join(3, ["B", "W", "E"], ["W", "E"])
  expect lines.deadlocked_with(3) == 1
  _ = lines.leave(1)
  expect lines.deadlocked_with(3) is none
}

// Returns all the filings that this one waits for, directly or through others.
fn all_ahead(lines: Lines, number: Number) -> Set<Number> {
  var found = Set.of(lines.just_ahead(number)), done = 0
  while done < found.size {
    found.extend(lines.just_ahead(found.key_at(done)))
    done += 1
  }

  found
}

test "a deadlock is found exactly when there's a circle" (seed: u64) {
  var rng = random.new(seed), lines = Lines.new(), proposed = Set<Text>()
  for number in 0..60 {
    names = Set.of(List.filled_by(1 + rng.below(3), _ => "P{rng.below(50)}")).keys()
    founded = names.filter(name => rng.below(2) == 0 and not proposed.has(name))
    proposed.extend(founded)
    lines.join(number, names, founded)
    loop {
      is_circle = all_ahead(lines, number).has(number)
      early = lines.deadlocked_with(number) else {
        expect not is_circle
        break
      }

      expect all_ahead(lines, number).has(early) and all_ahead(lines, early).has(number)
      _ = lines.leave(early)
    }

    if rng.below(4) == 0 {
      _ = lines.leave(lines.names.key_at(rng.below(lines.names.size)))
    }
  }
}
