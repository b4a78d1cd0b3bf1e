test "a filing has its turn at the front of all its lines" {
  var lines = Lines.new()
  lines.join(0, ["A"], [])
  lines.join(1, ["B"], [])
  lines.join(2, ["A", "B", "C"], ["C"])
  lines.join(3, ["C"], [])
  expect lines.has_turn(0) and lines.has_turn(1) and not lines.has_turn(2)
  expect lines.just_ahead(2) == [0, 1] and lines.just_ahead(3) == [2]

  expect lines.leave(1) == [(2, "B")] and not lines.has_turn(2)
  expect lines.leave(0) == [(2, "A")] and lines.has_turn(2) and not lines.has_turn(3)
  expect lines.leave(2) == [(3, "C")] and lines.has_turn(3)
  expect lines.leave(3).is_empty() and lines.members.is_empty() and lines.founders.is_empty()
}

test "a founder passes those that wait for its parcel, and they keep their order" {
  var lines = Lines.new()
  lines.join(0, ["W"], [])
  lines.join(1, ["W"], [])
  lines.join(2, ["A", "W", "E"], ["W", "E"])
  lines.join(3, ["W"], [])
  expect lines.has_turn(2) and lines.deadlocked_with(2) is none
  expect lines.just_ahead(0) == [2] and lines.just_ahead(1) == [0] and lines.just_ahead(3) == [1]
  expect lines.leave(2) == [(0, "W")]
}

test "a circle is found through the filings between" {
  var lines = Lines.new()
  lines.join(0, ["W"], [])
  lines.join(1, ["W", "A", "M"], ["M"])
  lines.join(2, ["A", "B", "N"], ["N"])
  lines.join(3, ["B", "W", "E"], ["W", "E"])
  expect lines.deadlocked_with(3) == 1
  _ = lines.leave(1)
  expect lines.deadlocked_with(3) is none
}
