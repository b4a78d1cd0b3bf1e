// Short ways to write filings in tests, whose maps have a single row.
import ./filings { Filing, Merger, Restriction, Split }
import ./land { Square }

// Each digit is a column.
pub fn squares(columns: Str) -> List<Square> { columns.bytes.map(digit => (Int(digit - '0'), 0)) }

pub fn split(id: Str, parcel: Str, pieces: [(Str, Str)]) -> Filing {
  into = Map.of(pieces, ((name, columns)) => (Text(name), squares(columns)))
  :split(Split { id, parcel, into })
}

pub fn merge(id: Str, parcels: Str, into: Str) -> Filing {
  :merge(Merger { id, parcels: parcels.words().map(name => filings.Name(name)), into })
}

pub fn restrict(id: Str, parcel: Str) -> Filing {
  :restrict(Restriction { id, parcel, restriction: "terms of {id}" })
}
