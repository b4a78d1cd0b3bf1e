// What the open filings wait for, and which of them can move on. These methods each do part of a
// change, so they're given the cases and the registry, and never a Docket that's half changed.
part of docket

type Waitlist {
  lines: Lines = Lines.new(),
  // For each waiting filing, the names that it still waits on. Each is cleared just once, so that a
  // merger of many parcels isn't examined whole every time that one of them comes free.
  uncleared: Map<Number, Map<Text, Role>> = Map(),
  // For each name that was proposed and never created, the last filing that tried.
  abandoned: Map<Text, Number> = Map(),
}

type Role = needed | created

// Adds a case. Returns its number, and then those of any others whose status it changed.
fn Waitlist.admit(
  edit self,
  edit cases: List<Case>,
  registry: Registry,
  filing: Filing,
) -> List<Number> {
  number = cases.size
  founded = filing.creates().filter(name => @is_unheard_of(registry, name))
  @lines.join(number, filing.names(), founded)
  cases.push(Case { filing, status: :waiting })
  if registry.objection(filing) is some(reason) {
    return @close(edit cases, registry, number, :returned(Return { reason }))
  }

  var roles = Map.of(filing.needs(), name => (name, Role.needed))
  for name in filing.creates() { roles[name] = :created }
  @uncleared[number] = roles

  var changed = @advance(edit cases, registry, filing.names().map(name => (number, name)))
  while cases[number].status is :waiting and @lines.deadlocked_with(number) is some(early) {
    reason = "it needs a parcel from filing {filing.id()}, which came later and has to wait for it"
    changed += @close(edit cases, registry, early, :returned(Return { reason }))
  }

  [number] + changed.filter(other => other != number)
}

fn Waitlist.is_unheard_of(self, registry: Registry, name: Str) -> Bool {
  not (registry.has_had(name) or @abandoned.has(name) or @lines.has_founder(name))
}

fn Waitlist.close(
  edit self,
  edit cases: List<Case>,
  registry: Registry,
  number: Number,
  outcome: Status,
) -> List<Number> {
  places = @take_out_of_line(edit cases, registry, number, outcome)
  [number] + @advance(edit cases, registry, places)
}

// Returns the places that are now at the front of the lines that it left.
fn Waitlist.take_out_of_line(
  edit self,
  edit cases: List<Case>,
  registry: Registry,
  number: Number,
  outcome: Status,
) -> List<Place> {
  cases[number].status = outcome
  @uncleared.swap_remove(number)
  for name in cases[number].filing.creates() {
    if registry.has_had(name) { @abandoned.swap_remove(name) } else { @abandoned[name] = number }
  }

  @lines.leave(number)
}

// Examines each of these places, and then those that a return moves up. Returns the filings that
// were queued or returned.
fn Waitlist.advance(
  edit self,
  edit cases: List<Case>,
  registry: Registry,
  places: [Place],
) -> List<Number> {
  var to_examine = SortedSet.of(places), changed = List<Number>()
  while to_examine.pop_first() is some((number, name)) {
    match @examine(cases, registry, number, name) {
      :keep_waiting => continue
      :queue => {
        cases[number].status = :queued
        @uncleared.swap_remove(number)
      }
      :send_back(why) => for next in @take_out_of_line(
        edit cases,
        registry,
        number,
        :returned(why),
      ) {
        _ = to_examine.add(next)
      }
    }

    changed.push(number)
  }

  changed
}

type Finding = keep_waiting | queue | send_back(Return)

// Once a filing leads a name's line, nothing else can change that parcel, so the name is cleared or
// the filing is returned. The exception is a parcel that nobody has proposed yet.
fn Waitlist.examine(
  edit self,
  cases: [Case],
  registry: Registry,
  number: Number,
  name: Str,
) -> Finding {
  edit roles = @uncleared.get(number) else return :keep_waiting
  role = roles.get(name) else return :keep_waiting
  if @lines.front(name) != number { return :keep_waiting }

  if role is :needed and not registry.has_had(name) {
    creator = @abandoned.get(name) else return :keep_waiting
    return :send_back(never_created(cases, name, creator))
  }

  roles.swap_remove(name)
  is_usable = match role {
    :needed => registry.is_current(name)
    :created => not registry.has_had(name)
  }

  if is_usable and not roles.is_empty() { return :keep_waiting }
  reason = registry.objection(cases[number].filing) else return :queue
  :send_back(Return { reason })
}

fn never_created(cases: [Case], name: Str, creator: Number) -> Return {
  cause = if cases[creator].status is :returned(Return { cause: some(first), .. }) {
    first
  } else {
    creator
  }

  id = cases[cause].filing.id()
  failure = match cases[cause].status {
    :rejected(reason) => "filing {id} was rejected: {reason}"
    :returned(own) => "filing {id} was returned: {own.reason}"
    :withdrawn => "filing {id} was withdrawn"
    :waiting | :queued | :accepted => panic("only a filing that fails abandons a name")
  }

  between = if cause == creator {
    ""
  } else {
    "filing {cases[creator].filing.id()} was returned after "
  }

  Return { reason: "parcel {name} was never created, because {between}{failure}", cause }
}
