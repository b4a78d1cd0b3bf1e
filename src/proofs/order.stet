// Why turns by name give order on the ground. The last filing to take effect on a square led the
// line of the parcel that the square is now in, and the next one has to come out of that same line.
part of docket

// Any open filing on this parcel may follow `latest`, and so may any that's still to come.
spec fn comes_first(cases: [Case], latest: Number, name: Text) -> Bool {
  opaque
  latest < cases.size
    and (is_first_to_propose(cases, latest, name) or every other: Number {
      if is_open(cases, other) and cases[other].filing.is_on(name) { latest <= other }
    })
}

spec fn keeps_order(cases: [Case], effects: [Effect], owners: Map<Square, Text>) -> Bool {
  (every square: Square { is_in_order(cases, history_of(effects, square)) })
    and every square, owner in owners {
      if history_of(effects, square).last() is some(latest) { comes_first(cases, latest, owner) }
    }
}

// Receiving and closing filings doesn't disturb the order.
proof fn order_is_kept(
  before: [Case],
  after: [Case],
  number: Number?,
  effects: [Effect],
  owners: Map<Square, Text>,
) {
  require keeps_order(before, effects, owners), others_only_move_up(before, after, number)
  require if number is some(closed) { not is_open(after, closed) }
  claim keeps_order(after, effects, owners)
}

// Nor does applying a queued filing, which leaves the squares with these owners.
proof fn effect_is_in_order(docket: Docket, number: Number, owners: Map<Square, Text>) {
  spec filing = docket.cases[number].filing
  spec effect = Effect { number, ground: ground_of(filing, docket.registry) }

  require is_queued(docket.cases, number)
  require every square: Square {
    owners.has(square) == docket.registry.land.owners.has(square)
  }

  require every square, was in docket.registry.land.owners {
    if filing.is_on(was) { filing.mentions(owners[square]) } else { owners[square] == was }
  }

  claim keeps_order(docket.cases, docket.effects + [effect], owners)

  prove every square: Square {
    history_of(docket.effects + [effect], square)
      == history_of(docket.effects, square) + if effect.ground.has(square) { [number] } else { [] }
  }

  prove every name: Text {
    if filing.mentions(name) { comes_first(docket.cases, number, name) }
  }

  prove docket.effects.count(done => done.number == number) == 0
  prove every done in docket.effects { done.number != number }
  prove every square: Square { not history_of(docket.effects, square).has(number) }
  prove every square, was in docket.registry.land.owners {
    if filing.is_on(was) and history_of(docket.effects, square).last() is some(latest) {
      may_follow(docket.cases, number, latest)
    }
  }

  prove every square: Square {
    is_in_order(docket.cases, history_of(docket.effects + [effect], square))
  }

  prove every square, owner in owners {
    if effect.ground.has(square) {
      filing.mentions(owner) and history_of(docket.effects + [effect], square).last() == number
    } else {
      docket.registry.land.owners.get(square) == owner
        and history_of(docket.effects + [effect], square) == history_of(docket.effects, square)
    }
  }

  prove every square, owner in owners {
    if history_of(docket.effects + [effect], square).last() is some(latest) {
      comes_first(docket.cases, latest, owner)
    }
  } by {
    cases effect.ground.has(square)
  }
}
