fn two_parcels() -> Land {
  Land.new(Map.of_pairs([((0, 0), "A"), ((1, 0), "A"), ((2, 0), "B")]))
}

fn halves(west: [Square], east: [Square]) -> Pieces {
  Map.of_pairs([("W", copy west), ("E", copy east)])
}

test "a split replaces a parcel with its pieces" {
  var land = two_parcels()
  land.split("A", halves([(0, 0)], [(1, 0)]))
  expect land.owners.values() == ["W", "E", "B"]
  expect land.parcels.keys().sorted() == ["B", "E", "W"]
}

test "pieces that don't divide the parcel change nothing" {
  var land = two_parcels()
  expect land.split("A", halves([(0, 0)], [(1, 0), (2, 0)])) fails Misfit.outside((2, 0))
  expect land.split("A", halves([(0, 0), (1, 0)], [(1, 0)])) fails Misfit.repeated((1, 0))
  expect land.split("A", halves([(0, 0)], [])) fails Misfit.left_out((1, 0))
  expect land == two_parcels()
}

test "a merger replaces its parcels with one" {
  var land = two_parcels()
  land.merge(["B", "A"], "M")
  expect land.owners.values() == ["M", "M", "M"]
  expect land.parcels.keys() == ["M"] and land.parcels["M"].size == 3
}
