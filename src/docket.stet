// Takes each filing from its receipt to its outcome. It uses no ports, so the same calls always
// leave the same docket.
part rules, waitlist, proofs/order, proofs/waitlist

import sorted { SortedMap }
import ./filings { Filing }
import ./land { Square }
import ./lines { Lines, Number, Place }
import ./registry { Registry }

pub type Docket {
  pub readonly registry: Registry,
  pub readonly cases: List<Case> = [],  // by their numbers
  numbers: Map<Text, Number> = Map(),   // by their ids
  waitlist: Waitlist = Waitlist {},
  effects: ProofOnly<List<Effect>> = proof_only([]),  // in the order that they happened
}
  // rules.stet says what this means for the filings that are queued or waiting.
  claim @waitlist.is_sound(@cases, @registry) and @waitlist.is_settled(@registry)
  claim every id: Text, number: Number {
    (@numbers.get(id) == number) == (number < @cases.size and @cases[number].filing.id() == id)
  }
  // Rule 3. On each square, the filings have taken effect in order.
  claim every square: Square { is_in_order(@cases, history_of(@effects, square)) }
  // And whichever is next on that square will be in order too.
  claim every square, owner in @registry.land.owners {
    if history_of(@effects, square).last() is some(latest) { comes_first(@cases, latest, owner) }
  }
  // Rule 4. An accepted filing has taken effect once, and no other has at all.
  claim every number: Number {
    @effects.count(effect => effect.number == number)
      == if is_accepted(@cases, number) { 1 } else { 0 }
  }
  // Nothing else changes a parcel or a restriction.
  claim every method {
    @effects.size > old @effects.size or identical(@registry, old @registry)
  }
  // No effect is undone, and an outcome is final.
  claim every method { (old @effects).is_prefix_of(@effects) }
  claim every method {
    every number, case in old @cases {
      case.status.is_open() or identical(@cases.get(number), some(case))
    }
  }

// A filing that was applied to the registry, and the squares of its parcels at that moment.
spec data Effect { number: Number, ground: SpecMap<Square, Text> }

spec fn ground_of(filing: Filing, registry: Registry) -> SpecMap<Square, Text> {
  SpecMap.of(registry.land.owners).filter((_, owner) => filing.is_on(owner))
}

// The filings that have taken effect on a square, in the order that they did.
spec fn history_of(effects: [Effect], square: Square) -> [Number] {
  opaque
  effects.filter(effect => effect.ground.has(square)).map(effect => effect.number)
}

// Each filing was received after the one before it, or else came early and was waiting for that
// one.
spec fn is_in_order(cases: [Case], history: [Number]) -> Bool {
  opaque
  every at in 1..history.size { may_follow(cases, history[at], history[at - 1]) }
}

spec fn may_follow(cases: [Case], next: Number, previous: Number) -> Bool {
  previous < next or came_early(cases, next, previous)
}

// The filing is on a parcel that nobody proposed until `founder` did, later.
spec fn came_early(cases: [Case], number: Number, founder: Number) -> Bool {
  number < founder < cases.size and any name: Text {
    cases[number].filing.is_on(name) and is_first_to_propose(cases, founder, name)
  }
}

pub data Case { filing: Filing, status: Status }

pub type Status =
  | waiting  // It's held or parked.
  | queued   // It has its turn, and lacks only the reviewer's verdict.
  | accepted
  | rejected(reason: Text)
  | returned(Return)
  | withdrawn

// `cause` is the filing whose failure started a chain of returns. A filing that's returned for a
// fault of its own has none.
pub data Return { reason: Text, cause: Number? = none }

pub type Verdict = accept | reject(reason: Text)

// What a waiting filing waits for: the parcels that don't exist yet, and the filings just ahead.
pub data Wait { missing: List<Text>, behind: List<Number> }

pub fn Status.is_open(self) -> Bool { self is :waiting | :queued }

spec fn is_open(cases: [Case], number: Number) -> Bool {
  number < cases.size and cases[number].status is :waiting | :queued
}

pub spec fn is_queued(cases: [Case], number: Number) -> Bool {
  number < cases.size and cases[number].status is :queued
}

pub spec fn is_accepted(cases: [Case], number: Number) -> Bool {
  number < cases.size and cases[number].status is :accepted
}

spec fn proposes(cases: [Case], number: Number, name: Text) -> Bool {
  number < cases.size and cases[number].filing.proposes(name)
}

spec fn is_first_to_propose(cases: [Case], number: Number, name: Text) -> Bool {
  proposes(cases, number, name) and every other: Number {
    if proposes(cases, other, name) { number <= other }
  }
}

// No filing is lost or altered. Apart from `number`, a status changes only from waiting, and only
// to queued or returned.
pub spec fn others_only_move_up(before: [Case], after: [Case], number: Number?) -> Bool {
  before.size <= after.size and every other in 0..before.size {
    (was, now) = (before[other].status, after[other].status)
    identical(after[other].filing, before[other].filing)
      and (number == other or now == was or (was is :waiting and now is :queued | :returned(_)))
  }
}

// `changed` has exactly the filings that are new, or whose status is different.
pub spec fn lists_changes(changed: [Number], before: [Case], after: [Case]) -> Bool {
  every number: Number {
    changed.has(number)
      == (number < after.size
        and (number >= before.size or after[number].status != before[number].status))
  }
}

pub fn Docket.new(owners: Map<Square, Text>) -> Docket { Docket { registry: Registry.new(owners) } }

pub fn Docket.find(self, id: Str) -> Number? {
  claim every number: Number {
    (result == number) == (number < @cases.size and @cases[number].filing.id() == id)
  }

  @numbers.get(id)
}

pub fn Docket.wait_of(self, number: Number) -> Wait {
  Wait {
    missing: @cases[number].filing.needs().filter(name => not @registry.is_current(name)),
    behind: @waitlist.lines.just_ahead(number),
  }
}

// Returns the new filing's number, and then those of any others whose status it changed.
pub fn Docket.receive(edit self, filing: Filing) -> List<Number> {
  require @find(filing.id()) is none
  claim lists_changes(result, old @cases, @cases)
  claim identical(@registry, old @registry)
  claim others_only_move_up(old @cases, @cases, none) and @cases.size == old @cases.size + 1
  claim identical(@cases[old @cases.size].filing, filing)
    and not is_accepted(@cases, old @cases.size)

  @numbers[filing.id()] = @cases.size
  changed = @waitlist.admit(edit @cases, @registry, filing)
  proof order_is_kept(old @cases, @cases, none, @effects, @registry.land.owners)
  changed
}

// Returns this filing's number, and then those of the others whose status changed as a result.
pub fn Docket.decide(edit self, number: Number, verdict: Verdict) -> List<Number> {
  require @cases[number].status is :queued and @waitlist.lines.has_turn(number)
  claim lists_changes(result, old @cases, @cases)
  claim verdict is :accept or identical(@registry, old @registry)
  claim others_only_move_up(old @cases, @cases, number) and @cases.size == old @cases.size
  claim match verdict {
    :accept => @cases[number].status is :accepted
    :reject(reason) => @cases[number].status == :rejected(reason)
  }

  // An accepted filing is applied once, just as it was filed.
  claim Registry.apply.calls.size == if verdict is :accept { 1 } else { 0 }
  claim before Registry.apply(_, filing) { identical(filing, (old @cases)[number].filing) }

  if verdict is :accept {
    spec effect = Effect { number, ground: ground_of(@cases[number].filing, @registry) }
    @effects = proof_only(@effects + [effect])
    @registry.apply(@cases[number].filing)
    prove every other: Number {
      other == number or @waitlist.tracks(@cases, @registry, other)
    }

    proof effect_is_in_order(old self, number, @registry.land.owners)
  }

  outcome: Status = match verdict {
    :accept => :accepted
    :reject(reason) => :rejected(reason)
  }

  changed = @waitlist.close(edit @cases, @registry, number, outcome)
  proof order_is_kept(old @cases, @cases, number, @effects, @registry.land.owners)
  changed
}

// Returns the same as `decide`.
pub fn Docket.withdraw(edit self, number: Number) -> List<Number> {
  require @cases[number].status.is_open()
  claim identical(@registry, old @registry)
  claim lists_changes(result, old @cases, @cases)
  claim others_only_move_up(old @cases, @cases, number) and @cases.size == old @cases.size
  claim @cases[number].status is :withdrawn

  changed = @waitlist.close(edit @cases, @registry, number, :withdrawn)
  proof order_is_kept(old @cases, @cases, number, @effects, @registry.land.owners)
  changed
}

// Returns why a waiting filing can never take effect, if the registry already shows that.
pub fn Docket.objection_to(self, number: Number) -> Text? {
  claim if result is not none { @cases[number].status is :waiting }

  case = @cases[number]
  if case.status is :waiting { @registry.objection(case.filing) } else { none }
}

// Returns the open filings that this one's new parcels may have ruled out: those that propose one
// of their names, and those that split one. Any other is just waiting for its turn on them.
pub fn Docket.put_in_doubt_by(self, accepted: Number) -> List<Number> {
  doubtful = @cases[accepted].filing.creates().flat_map(name => {
    @waitlist.lines.everyone_in(name).filter(number => match @cases[number].filing {
      :split(_) => true
      :merge(merger) => merger.into == name
      :restrict(_) => false
    })
  })

  Set.of(doubtful).keys().sorted()
}

// Returns a filing to its filer ahead of its turn. The result is the same as `decide`'s.
pub fn Docket.send_back(edit self, number: Number, reason: Str) -> List<Number> {
  require @cases[number].status is :waiting
  claim identical(@registry, old @registry)
  claim lists_changes(result, old @cases, @cases)
  claim others_only_move_up(old @cases, @cases, number) and @cases.size == old @cases.size
  claim @cases[number].status is :returned(_)

  changed = @waitlist.close(edit @cases, @registry, number, :returned(Return { reason }))
  proof order_is_kept(old @cases, @cases, number, @effects, @registry.land.owners)
  changed
}
