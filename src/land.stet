// Which squares make up which parcels. Only this module can change that, so it's the one place that
// has to keep every square in exactly one parcel.

// A column and a row, both counted from 0 at the map's top left.
pub type Square = (Int, Int)

// The parts of a split, by their names.
pub type Pieces = Map<Text, List<Square>>

pub type Land {
  pub readonly owners: Map<Square, Text>,
  pub readonly parcels: Map<Text, Set<Square>>,
}
  // Every square is in its owner's parcel, and in no other.
  claim every square: Square, name: Text {
    (@owners.get(square) == name) == lists(@parcels, name, square)
  }

spec fn lists(parcels: Map<Text, Set<Square>>, name: Text, square: Square) -> Bool {
  parcels.has(name) and parcels[name].has(square)
}

// Why some pieces don't divide a parcel.
pub type Misfit = outside(Square) | repeated(Square) | left_out(Square)

pub fn Land.new(take owners: Map<Square, Text>) -> Land {
  claim result.owners == old owners

  var parcels = Map<Text, Set<Square>>()
  gather(edit parcels, owners)
  Land { owners, parcels }
}

// Adds each square to its owner's parcel.
fn gather(edit parcels: Map<Text, Set<Square>>, owners: Map<Square, Text>) {
  claim every square: Square, name: Text {
    lists(parcels, name, square) == (owners.get(square) == name or lists(old parcels, name, square))
  }

  claim every name, _ in old parcels { parcels.has(name) }
  claim every name, _ in parcels {
    (old parcels).has(name) or any _, owner in owners { owner == name }
  }

  for square, name in owners {
    invariant every other: Square, owner: Text {
      lists(parcels, owner, other)
        == ((owners.get(other) == owner and not _rest.has(other))
          or lists(old parcels, owner, other))
    }

    parcels.get_or_insert(name, Set()).add(square)
  }
}

// Returns the piece that each square of the parcel would go to. Fails unless each is in exactly
// one.
pub fn Land.plan_split(self, parent: Str, pieces: Pieces) -> Map<Square, Text> {
  require @parcels.has(parent)
  claim if succeeds {
    every square: Square { result.has(square) == @parcels[parent].has(square) }
  }

  claim if succeeds {
    every square, name in result { pieces.has(name) and pieces[name].has(square) }
  }

  ground = @parcels[parent]
  var plan = Map<Square, Text>()
  for name, squares in pieces {
    for square in squares {
      if not ground.has(square) { fail Misfit.outside(square) }
      if plan.has(square) { fail Misfit.repeated(square) }
      plan[square] = name
    }
  }

  for square in ground {
    if not plan.has(square) { fail Misfit.left_out(square) }
  }

  plan
}

pub fn Land.split(edit self, parent: Str, pieces: Pieces) {
  require @parcels.has(parent)
  require every name, _ in pieces { not @parcels.has(name) }
  claim if fails { identical(self, old self) }
  claim every name: Text {
    name == parent or pieces.has(name) or @parcels.has(name) == (old @parcels).has(name)
  }

  // Each of the parent's squares goes to a piece that lists it, and no other square changes hands.
  claim if succeeds {
    every square: Square {
      if (old @owners).get(square) == parent {
        @owners.get(square) is some(name) and pieces.has(name) and pieces[name].has(square)
      } else {
        @owners.get(square) == (old @owners).get(square)
      }
    }
  }

  plan = @plan_split(parent, pieces)
  @parcels.swap_remove(parent)
  gather(edit @parcels, plan)
  reassign(edit @owners, plan)
}

fn reassign(edit owners: Map<Square, Text>, plan: Map<Square, Text>) {
  claim every square: Square {
    owners.get(square) == if plan.has(square) { plan.get(square) } else { (old owners).get(square) }
  }

  for square, name in plan { owners[square] = name }
}

pub fn Land.merge(edit self, parents: [Text], name: Str) {
  require not @parcels.has(name)
  claim every other: Text {
    other == name or parents.has(other) or @parcels.has(other) == (old @parcels).has(other)
  }

  // The parents' squares go to the new parcel, and no other square changes hands.
  claim every square: Square {
    if (old @owners).get(square) is some(parent) and parents.has(parent) {
      @owners.get(square) == name
    } else {
      @owners.get(square) == (old @owners).get(square)
    }
  }

  plan = @plan_merger(parents, name)
  remove_all(edit @parcels, parents)
  gather(edit @parcels, plan)
  reassign(edit @owners, plan)
}

fn Land.plan_merger(self, parents: [Text], name: Str) -> Map<Square, Text> {
  claim every square: Square {
    result.has(square) == (@owners.get(square) is some(parent) and parents.has(parent))
  }

  claim every _, owner in result { owner == name }

  var plan = Map<Square, Text>()
  for at, parent in parents {
    invariant every square: Square {
      plan.has(square) == (@owners.get(square) is some(owner) and parents[..at].has(owner))
    }

    assign_all(edit plan, @parcels[parent], name)
  }

  plan
}

fn assign_all(edit plan: Map<Square, Text>, squares: Set<Square>, name: Str) {
  claim every square: Square {
    if squares.has(square) {
      plan.get(square) == name
    } else {
      plan.get(square) == (old plan).get(square)
    }
  }

  for square in squares { plan[square] = name }
}

fn remove_all(edit parcels: Map<Text, Set<Square>>, names: [Text]) {
  claim every name: Text, square: Square {
    lists(parcels, name, square) == (lists(old parcels, name, square) and not names.has(name))
  }

  claim every name: Text {
    parcels.has(name) == ((old parcels).has(name) and not names.has(name))
  }

  for name in names { parcels.swap_remove(name) }
}
