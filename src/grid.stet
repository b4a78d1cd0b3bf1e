// A map as text. It has a line for each row, with the name of each square's parcel, or a dot for a
// square that isn't the state's.
import unicode
import ./land { Square }

const outside = "."

pub data BadMap { reason: Text }

// A name has to be one word of a map, and safe to print.
pub fn is_parcel_name(word: Str) -> Bool {
  not word.is_empty()
    and word != outside
    and word.char_list().all(c => not c.is_space() and not c.is_unsafe_to_print())
}

// Returns the parcel of each square.
pub fn parse(text: Str) -> Map<Square, Text> {
  var owners = Map<Square, Text>()
  for row, line in text.trim_prefix("\u{feff}").lines() {
    for column, word in line.words().list() {
      if word == outside { continue }
      if not is_parcel_name(word) {
        fail BadMap { reason: "line {row + 1} has a name with a space or a control character" }
      }

      owners[(column, row)] = word
    }
  }

  if owners.is_empty() { fail BadMap { reason: "it has no parcels" } }
  owners
}

// Writes a map that `parse` reads back.
pub fn draw(owners: Map<Square, Text>) -> Text {
  var rows = List<List<Text>>()
  for (column, row), name in owners {
    rows.grow_to(row + 1, [])
    rows[row].grow_to(column + 1, outside)
    rows[row][column] = name
  }

  unicode.format_table(rows, [])
}
