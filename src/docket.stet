// Takes each filing from its receipt to its outcome. It uses no ports, so the same calls always
// leave the same docket.
import sorted { SortedSet }
import ./filings { Filing }
import ./land { Square }
import ./lines { Lines, Number, Place }
import ./registry { Registry }

pub type Docket {
  pub readonly registry: Registry,
  pub readonly cases: List<Case> = [],  // by their numbers
  numbers: Map<Text, Number> = Map(),   // by their ids
  lines: Lines = Lines.new(),
  // For each waiting filing, the names that it still waits on. Each is cleared just once, so that a
  // merger of many parcels isn't examined whole every time that one of them comes free.
  uncleared: Map<Number, Map<Text, Role>> = Map(),
  // For each name that was proposed and never created, the last filing that tried.
  abandoned: Map<Text, Number> = Map(),
}

type Role = needed | created

pub data Case { filing: Filing, status: Status }

pub type Status =
  | waiting  // It's held or parked.
  | queued   // It has its turn, and lacks only the reviewer's verdict.
  | accepted
  | rejected(reason: Text)
  | returned(Return)
  | withdrawn

// `cause` is the filing whose failure started a chain of returns. A filing that's returned for a
// fault of its own has none.
pub data Return { reason: Text, cause: Number? = none }

pub type Verdict = accept | reject(reason: Text)

// What a waiting filing waits for: the parcels that don't exist yet, and the filings just ahead.
pub data Wait { missing: List<Text>, behind: List<Number> }

pub fn Status.is_open(self) -> Bool { self is :waiting | :queued }

pub fn Docket.new(owners: Map<Square, Text>) -> Docket { Docket { registry: Registry.new(owners) } }

pub fn Docket.find(self, id: Str) -> Number? { @numbers.get(id) }

pub fn Docket.wait_of(self, number: Number) -> Wait {
  Wait {
    missing: @cases[number].filing.needs().filter(name => not @registry.is_current(name)),
    behind: @lines.just_ahead(number),
  }
}

// Returns the new filing's number, and then those of any others whose status it changed.
pub fn Docket.receive(edit self, filing: Filing) -> List<Number> {
  require @find(filing.id()) is none
  claim identical(@registry, old @registry)

  number = @cases.size
  @lines.join(number, filing.names(), filing.creates().filter(name => @is_unheard_of(name)))
  @numbers[filing.id()] = number
  @cases.push(Case { filing, status: :waiting })
  if @registry.objection(filing) is some(reason) {
    return @close(number, :returned(Return { reason }))
  }

  var roles = Map.of(filing.needs(), name => (name, Role.needed))
  for name in filing.creates() { roles[name] = :created }
  @uncleared[number] = roles

  var changed = @advance(filing.names().map(name => (number, name)))
  while @cases[number].status is :waiting and @lines.deadlocked_with(number) is some(early) {
    reason = "it needs a parcel from filing {filing.id()}, which came later and has to wait for it"
    changed += @close(early, :returned(Return { reason }))
  }

  [number] + changed.filter(other => other != number)
}

// Returns this filing's number, and then those of the others whose status changed as a result.
pub fn Docket.decide(edit self, number: Number, verdict: Verdict) -> List<Number> {
  require @cases[number].status is :queued and @lines.has_turn(number)
  claim verdict is :accept or identical(@registry, old @registry)

  match verdict {
    :accept => {
      @registry.apply(@cases[number].filing)
      @close(number, :accepted)
    }
    :reject(reason) => @close(number, :rejected(reason))
  }
}

// Returns the same as `decide`.
pub fn Docket.withdraw(edit self, number: Number) -> List<Number> {
  require @cases[number].status.is_open()
  claim identical(@registry, old @registry)

  @close(number, :withdrawn)
}

fn Docket.is_unheard_of(self, name: Str) -> Bool {
  not (@registry.has_had(name) or @abandoned.has(name) or @lines.has_founder(name))
}

fn Docket.close(edit self, number: Number, outcome: Status) -> List<Number> {
  [number] + @advance(@take_out_of_line(number, outcome))
}

// Returns the places that are now at the front of the lines that it left.
fn Docket.take_out_of_line(edit self, number: Number, outcome: Status) -> List<Place> {
  @cases[number].status = outcome
  @uncleared.swap_remove(number)
  for name in @cases[number].filing.creates() {
    if @registry.has_had(name) { @abandoned.swap_remove(name) } else { @abandoned[name] = number }
  }

  @lines.leave(number)
}

// Examines each of these places, and then those that a return moves up. Returns the filings that
// were queued or returned.
fn Docket.advance(edit self, places: [Place]) -> List<Number> {
  var to_examine = SortedSet.of(places), changed = List<Number>()
  while to_examine.pop_first() is some((number, name)) {
    match @examine(number, name) {
      :keep_waiting => continue
      :queue => {
        @cases[number].status = :queued
        @uncleared.swap_remove(number)
      }
      :send_back(why) => for next in @take_out_of_line(number, :returned(why)) {
        _ = to_examine.add(next)
      }
    }

    changed.push(number)
  }

  changed
}

type Finding = keep_waiting | queue | send_back(Return)

// Once a filing leads a name's line, nothing else can change that parcel, so the name is cleared or
// the filing is returned. The exception is a parcel that nobody has proposed yet.
fn Docket.examine(edit self, number: Number, name: Str) -> Finding {
  edit roles = @uncleared.get(number) else return :keep_waiting
  role = roles.get(name) else return :keep_waiting
  if @lines.front(name) != number { return :keep_waiting }

  if role is :needed and not @registry.has_had(name) {
    creator = @abandoned.get(name) else return :keep_waiting
    return :send_back(@never_created(name, creator))
  }

  roles.swap_remove(name)
  is_usable = match role {
    :needed => @registry.is_current(name)
    :created => not @registry.has_had(name)
  }

  if is_usable and not roles.is_empty() { return :keep_waiting }
  reason = @registry.objection(@cases[number].filing) else return :queue
  :send_back(Return { reason })
}

fn Docket.never_created(self, name: Str, creator: Number) -> Return {
  cause = if @cases[creator].status is :returned(Return { cause: some(first), .. }) {
    first
  } else {
    creator
  }

  id = @cases[cause].filing.id()
  failure = match @cases[cause].status {
    :rejected(reason) => "filing {id} was rejected: {reason}"
    :returned(own) => "filing {id} was returned: {own.reason}"
    :withdrawn => "filing {id} was withdrawn"
    :waiting | :queued | :accepted => panic("only a filing that fails abandons a name")
  }

  between = if cause == creator {
    ""
  } else {
    "filing {@cases[creator].filing.id()} was returned after "
  }

  Return { reason: "parcel {name} was never created, because {between}{failure}", cause }
}
