import ./grid
import ./samples { merge, restrict, split, squares }

fn registry_after(accepted: [Filing]) -> Registry {
  var registry = Registry.new(grid.parse("A A B B"))
  for filing in accepted {
    expect registry.objection(filing) is none
    registry.apply(filing)
  }

  registry
}

// Lists a parcel's restrictions, each with its squares if it covers only some.
fn Registry.restrictions_on(self, name: Str) -> List<(Text, List<Square>?)> {
  @parcel(name).restrictions.map(found => (found.filing, found.only_on))
}

test "both pieces of a split inherit a restriction" {
  registry = registry_after([restrict("R", "A"), split("S", "A", [("W", "0"), ("E", "1")])])
  expect registry.parcel(each("W", "E")).restrictions
    == [Encumbrance { filing: "R", restriction: "terms of R", only_on: none }]
  expect registry.restrictions_on("B").is_empty()
}

test "a restriction keeps to its own ground through a merger and another split" {
  var registry = registry_after([restrict("R1", "B"), restrict("R2", "A"), merge("M", "A B", "C")])
  expect registry.restrictions_on("C") == [("R1", squares("23")), ("R2", squares("01"))]

  registry.apply(split("S", "C", [("W", "0"), ("E", "321")]))
  expect registry.restrictions_on("W") == [("R2", none)]
  expect registry.restrictions_on("E") == [("R1", squares("23")), ("R2", squares("1"))]
}

test "a parcel knows where it came from" {
  registry = registry_after([merge("M", "A B", "C")])
  expect registry.parcel("C").from == Link { filing: "M", parcels: ["A", "B"] }
  expect registry_after([]).parcel("A").from is none
}

test "a retired parcel can't be used, and no name is given twice" {
  registry = registry_after([split("S", "A", [("W", "0"), ("E", "1")])])
  expect registry.objection(restrict("R", "A"))
    == "parcel A no longer exists: filing S replaced it with W, E"
  expect registry.objection(merge("M", "W E", "A")) == "the name A is already taken"
  expect registry.objection(merge("M", "W E", "B")) == "the name B is already taken"
}

test "a split has to divide its parcel exactly" {
  registry = registry_after([])
  expect registry.objection(split("S", "A", [("W", "0"), ("E", "12")]))
    == "square [2,0] isn't in parcel A"
  expect registry.objection(split("S", "A", [("W", "01"), ("E", "1")]))
    == "square [1,0] is listed twice"
  expect registry_after([merge("M", "A B", "C")])
      .objection(split("S", "C", [("W", "0"), ("E", "1")]))
    == "square [2,0] of parcel C is in no piece"
}
