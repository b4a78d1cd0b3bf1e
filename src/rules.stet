// What's true of every docket, whatever was filed and whenever the verdicts came. The numbers are
// those of the rules in NOTES.md.
part of docket

// Rule 3. A queued filing is on current parcels, and shares no square with another queued one.
pub proof fn queued_filings_share_no_square(docket: Docket, one: Number, other: Number) {
  require is_queued(docket.cases, one)

  claim every name: Text {
    if docket.cases[one].filing.is_on(name) { docket.registry.is_current(name) }
  }

  claim if other != one and is_queued(docket.cases, other) {
    every _, owner in docket.registry.land.owners {
      not (docket.cases[one].filing.is_on(owner) and docket.cases[other].filing.is_on(owner))
    }
  }
}

// Rule 3. A filing is queued ahead of an earlier open one with a name in common only if it's the
// first ever to propose that name, so that the earlier one came before its parcel was proposed.
pub proof fn only_a_first_proposal_passes(
  docket: Docket,
  earlier: Number,
  later: Number,
  name: Text,
) {
  require earlier < later, is_open(docket.cases, earlier), is_queued(docket.cases, later)
  require docket.cases[earlier].filing.mentions(name), docket.cases[later].filing.mentions(name)

  claim is_first_to_propose(docket.cases, later, name)
}

// Rule 3. The filings on a square took effect in the order that they were received, unless one of
// them came early.
pub proof fn ground_keeps_order_of_receipt(docket: Docket, square: Square) {
  spec history = history_of(docket.effects, square)

  require every number in history {
    every first in history { not came_early(docket.cases, number, first) }
  }

  claim every later in 0..history.size {
    every earlier in 0..later { history[earlier] < history[later] }
  }

  prove every at in 1..history.size { history[at - 1] < history[at] }
}
