// What's true of every docket, whatever was filed and whenever the verdicts came. The numbers are
// those of the rules in NOTES.md.
part of docket

// Rule 3. A queued filing is on current parcels, and shares no square with another queued one.
pub proof fn queued_filings_share_no_square(docket: Docket, one: Number, other: Number) {
  require is_queued(docket.cases, one)

  claim every name: Text {
    if docket.cases[one].filing.is_on(name) { docket.registry.is_current(name) }
  }

  claim if other != one and is_queued(docket.cases, other) {
    every _, owner in docket.registry.land.owners {
      not (docket.cases[one].filing.is_on(owner) and docket.cases[other].filing.is_on(owner))
    }
  }
}

// Rule 3. A filing is queued ahead of an earlier open one with a name in common only if it's the
// first ever to propose that name, so that the earlier one came before its parcel was proposed.
pub proof fn only_a_first_proposal_passes(
  docket: Docket,
  earlier: Number,
  later: Number,
  name: Text,
) {
  require earlier < later, is_open(docket.cases, earlier), is_queued(docket.cases, later)
  require docket.cases[earlier].filing.mentions(name), docket.cases[later].filing.mentions(name)

  claim is_first_to_propose(docket.cases, later, name)
}

// Rule 3. The filings on a square took effect in the order that they were received, unless one of
// them came early.
pub proof fn ground_keeps_order_of_receipt(docket: Docket, square: Square) {
  spec history = history_of(docket.effects, square)

  require every number in history {
    every first in history { not came_early(docket.cases, number, first) }
  }

  claim every later in 0..history.size {
    every earlier in 0..later { history[earlier] < history[later] }
  }
}

// Rule 5. A filing waits only for a parcel that nobody has proposed, or for an open filing that's
// ahead of it on one of its names.
pub proof fn nobody_waits_for_an_unrelated_filing(docket: Docket, number: Number) {
  spec filed = docket.cases

  require number < filed.size, filed[number].status is :waiting

  claim any name: Text {
    (filed[number].filing.is_on(name) and is_unknown(docket, name))
      or (filed[number].filing.mentions(name)
        and any other: Number { is_ahead(filed, other, number, name) })
  }

  spec name = docket.waitlist.uncleared[number].key_at(0)
  if docket.waitlist.lines.front(name) is some(leader) {
    prove if leader == number {
      is_unknown(docket, name)
    } else {
      is_ahead(filed, leader, number, name)
    }
  }
}

// Rule 6. No filing stays open for a parcel that has fallen through. Each parcel that it's on is
// current, or has never been proposed, or is still proposed by an open filing that's ahead of it.
pub proof fn nobody_waits_for_a_failed_filing(docket: Docket, number: Number, name: Text) {
  spec filed = docket.cases

  require is_open(filed, number), filed[number].filing.is_on(name)

  claim docket.registry.is_current(name) or is_unknown(docket, name) or any other: Number {
    is_ahead(filed, other, number, name) and proposes(filed, other, name)
  }

  prove docket.waitlist.lines.holds(number, name)
  if docket.waitlist.lines.front(name) is some(leader) {
    prove leader == number or is_ahead(filed, leader, number, name)
  }
}

// There has never been such a parcel, nor a filing to create it.
spec fn is_unknown(docket: Docket, name: Text) -> Bool {
  not docket.registry.has_had(name)
    and every number: Number { not proposes(docket.cases, number, name) }
}

spec fn is_ahead(cases: [Case], other: Number, number: Number, name: Text) -> Bool {
  other != number
    and is_open(cases, other)
    and cases[other].filing.mentions(name)
    and (other < number or is_first_to_propose(cases, other, name))
}
