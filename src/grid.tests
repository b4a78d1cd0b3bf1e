test "a map gives each square its parcel" {
  expect parse("A A\r\n. B\n") == Map.of_pairs([((0, 0), "A"), ((1, 0), "A"), ((1, 1), "B")])
  expect parse("\u{feff}A") == Map.of_pairs([((0, 0), "A")])
}

test "a map needs parcels with plain names" {
  expect parse(". .\n") fails BadMap { reason: "it has no parcels" }
  expect parse("A\nB\u{1b}") fails BadMap { .. }
}

test "columns line up" { expect draw(parse("North B\n. B")) == "North  B\n.      B\n" }

table Cell | word: Str {
  a        | "A"
  long     | "Long"
  dot      | "."
}

test "a drawn map reads back" (rows: List<List<Cell>>) {
  lines = rows.map(row => row.map(cell => cell.word).join(" "))
  owners = parse("{lines.join("\n")} A")
  expect parse(draw(owners)) == owners
}
