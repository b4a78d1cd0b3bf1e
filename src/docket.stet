// Takes each filing from its receipt to its outcome. It uses no ports, so the same calls always
// leave the same docket.
part rules, waitlist, proofs/waitlist

import sorted { SortedSet }
import ./filings { Filing }
import ./land { Square }
import ./lines { Lines, Number, Place }
import ./registry { Registry }

pub type Docket {
  pub readonly registry: Registry,
  pub readonly cases: List<Case> = [],  // by their numbers
  numbers: Map<Text, Number> = Map(),   // by their ids
  waitlist: Waitlist = Waitlist {},
}
  claim @waitlist.is_sound(@cases, @registry)

pub data Case { filing: Filing, status: Status }

pub type Status =
  | waiting  // It's held or parked.
  | queued   // It has its turn, and lacks only the reviewer's verdict.
  | accepted
  | rejected(reason: Text)
  | returned(Return)
  | withdrawn

// `cause` is the filing whose failure started a chain of returns. A filing that's returned for a
// fault of its own has none.
pub data Return { reason: Text, cause: Number? = none }

pub type Verdict = accept | reject(reason: Text)

// What a waiting filing waits for: the parcels that don't exist yet, and the filings just ahead.
pub data Wait { missing: List<Text>, behind: List<Number> }

pub fn Status.is_open(self) -> Bool { self is :waiting | :queued }

spec fn is_open(cases: [Case], number: Number) -> Bool {
  number < cases.size and cases[number].status is :waiting | :queued
}

pub spec fn is_queued(cases: [Case], number: Number) -> Bool {
  number < cases.size and cases[number].status is :queued
}

spec fn proposes(cases: [Case], number: Number, name: Text) -> Bool {
  number < cases.size and cases[number].filing.proposes(name)
}

spec fn is_first_to_propose(cases: [Case], number: Number, name: Text) -> Bool {
  proposes(cases, number, name) and every other: Number {
    if proposes(cases, other, name) { number <= other }
  }
}

// No filing is lost or altered. Apart from `number`, a status changes only from waiting, and only
// to queued or returned.
pub spec fn others_only_move_up(before: [Case], after: [Case], number: Number?) -> Bool {
  before.size <= after.size and every other in 0..before.size {
    (was, now) = (before[other].status, after[other].status)
    identical(after[other].filing, before[other].filing)
      and (number == other or now == was or (was is :waiting and now is :queued | :returned(_)))
  }
}

pub fn Docket.new(owners: Map<Square, Text>) -> Docket { Docket { registry: Registry.new(owners) } }

pub fn Docket.find(self, id: Str) -> Number? { @numbers.get(id) }

pub fn Docket.wait_of(self, number: Number) -> Wait {
  Wait {
    missing: @cases[number].filing.needs().filter(name => not @registry.is_current(name)),
    behind: @waitlist.lines.just_ahead(number),
  }
}

// Returns the new filing's number, and then those of any others whose status it changed.
pub fn Docket.receive(edit self, filing: Filing) -> List<Number> {
  require @find(filing.id()) is none
  claim identical(@registry, old @registry)

  claim others_only_move_up(old @cases, @cases, none)

  @numbers[filing.id()] = @cases.size
  @waitlist.admit(edit @cases, @registry, filing)
}

// Returns this filing's number, and then those of the others whose status changed as a result.
pub fn Docket.decide(edit self, number: Number, verdict: Verdict) -> List<Number> {
  require @cases[number].status is :queued and @waitlist.lines.has_turn(number)
  claim verdict is :accept or identical(@registry, old @registry)

  match verdict {
    :accept => {
      @registry.apply(@cases[number].filing)
      prove every other: Number {
        other == number or @waitlist.tracks(@cases, @registry, other)
      }

      @waitlist.close(edit @cases, @registry, number, :accepted)
    }
    :reject(reason) => @waitlist.close(edit @cases, @registry, number, :rejected(reason))
  }
}

// Returns the same as `decide`.
pub fn Docket.withdraw(edit self, number: Number) -> List<Number> {
  require @cases[number].status.is_open()
  claim identical(@registry, old @registry)

  @waitlist.close(edit @cases, @registry, number, :withdrawn)
}
