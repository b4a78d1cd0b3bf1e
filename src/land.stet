// Which squares make up which parcels. Only this module can change that, so it's the one place that
// has to keep every square in exactly one parcel.

// A column and a row, both counted from 0 at the map's top left.
pub type Square = (Int, Int)

// The parts of a split, by their names.
pub type Pieces = Map<Text, List<Square>>

pub type Land {
  pub readonly owners: Map<Square, Text>,
  pub readonly parcels: Map<Text, Set<Square>>,
}
  // Every square is in its owner's parcel, and in no other.
  claim every square, name in @owners { @parcels.has(name) and @parcels[name].has(square) }
  claim every name, squares in @parcels {
    every square in squares { @owners.get(square) == name }
  }

// Why some pieces don't divide a parcel.
pub type Misfit = outside(Square) | repeated(Square) | left_out(Square)

pub fn Land.new(owners: Map<Square, Text>) -> Land {
  var land = Land { owners: Map(), parcels: Map() }
  for square, name in owners {
    land.owners[square] = name
    land.parcels.get_or_insert(name, Set()).add(square)
  }

  land
}

// Returns the piece that each square of the parcel would go to. Fails unless each is in exactly
// one.
pub fn Land.plan_split(self, parent: Str, pieces: Pieces) -> Map<Square, Text> {
  require @parcels.has(parent)

  ground = @parcels[parent]
  var plan = Map<Square, Text>()
  for name, squares in pieces {
    for square in squares {
      if not ground.has(square) { fail Misfit.outside(square) }
      if plan.has(square) { fail Misfit.repeated(square) }
      plan[square] = name
    }
  }

  for square in ground {
    if not plan.has(square) { fail Misfit.left_out(square) }
  }

  plan
}

pub fn Land.split(edit self, parent: Str, pieces: Pieces) {
  require @parcels.has(parent)
  require every name, _ in pieces { not @parcels.has(name) }

  plan = @plan_split(parent, pieces)
  @parcels.swap_remove(parent)
  for square, name in plan {
    @owners[square] = name
    @parcels.get_or_insert(name, Set()).add(square)
  }
}

pub fn Land.merge(edit self, parents: [Text], name: Str) {
  require not @parcels.has(name)

  var ground = Set<Square>()
  for parent in parents {
    squares = @parcels.swap_remove(parent) else panic("each parent is current, and is listed once")
    for square in squares {
      @owners[square] = name
      ground.add(square)
    }
  }

  @parcels[name] = ground
}
