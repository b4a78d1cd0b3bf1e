// What the open filings wait for, and which of them can move on. These methods each do part of a
// change, so they're given the cases and the registry, and never a Docket that's half changed.
part of docket

type Waitlist {
  lines: Lines = Lines.new(),
  // For each waiting filing, the names that it still waits on. Each is cleared just once, so that a
  // merger of many parcels isn't examined whole every time that one of them comes free.
  uncleared: Map<Number, Map<Text, Role>> = Map(),
  // For each name that was proposed and never created, the last filing that tried.
  abandoned: Map<Text, Number> = Map(),
}

type Role = needed | created

// Adds a case. Returns its number, and then those of any others whose status it changed.
fn Waitlist.admit(
  edit self,
  edit cases: List<Case>,
  registry: Registry,
  filing: Filing,
) -> List<Number> {
  proved require @is_sound(cases, registry) and @is_settled(registry)
  claim @is_sound(cases, registry) and @is_settled(registry)
  claim others_only_move_up(old cases, cases, none) and cases.size == old cases.size + 1
  claim identical(cases[old cases.size].filing, filing)
  claim cases[old cases.size].status is :waiting | :queued | :returned(_)
  claim lists_changes(result, old cases, cases)

  number = cases.size
  founded = filing.creates().filter(name => @is_unheard_of(registry, name))
  @lines.join(number, filing.names(), founded)
  cases.push(Case { filing, status: :waiting })
  prove has_open_cases(@lines, cases)
  prove knows_proposals(@lines, @abandoned, cases, registry)
  prove every other: Number, name: Text {
    if (old self).lines.leads(other, name) and not founded.has(name) { @lines.leads(other, name) }
  }

  prove every other: Number { other == number or @tracks(cases, registry, other) }
  prove every other: Number, name: Text {
    if other != number and @lines.leads(other, name) { (old self).lines.leads(other, name) }
  }

  prove @is_settled(registry)
  spec admitted = cases
  if registry.objection(filing) is some(reason) {
    return @close(edit cases, registry, number, :returned(Return { reason }))
  }

  spec joined = self
  @uncleared[number] = roles_in(filing)
  prove every other: Number, name: Text {
    other == number or @is_due(registry, other, name) == joined.is_due(registry, other, name)
  }

  prove every name: Text { @awaits(number, name) == filing.mentions(name) }
  prove every name: Text { not (filing.is_on(name) and filing.proposes(name)) }
  prove not @uncleared[number].is_empty()
  prove @tracks(cases, registry, number)
  prove every other: Number { @tracks(cases, registry, other) }
  places: List<Place> = filing.names().map(name => (number, name))
  prove every name: Text {
    if filing.mentions(name) { places.has((number, name)) }
  }

  var changed = @advance(edit cases, registry, places)
  while cases[number].status is :waiting and @lines.deadlocked_with(number) is some(early) {
    invariant @is_sound(cases, registry) and @is_settled(registry)
    invariant others_only_move_up(admitted, cases, none) and cases.size == admitted.size
    invariant lists_changes(changed, admitted, cases)

    prove is_open(cases, early) and cases[early].status is :waiting
    reason = "it needs a parcel from filing {filing.id()}, which came later and has to wait for it"
    changed += @close(edit cases, registry, early, :returned(Return { reason }))
  }

  [number] + changed.filter(other => other != number)
}

fn roles_in(filing: Filing) -> Map<Text, Role> {
  claim every name: Text { result.has(name) == filing.mentions(name) }
  claim every name, role in result { (role is :created) == filing.proposes(name) }

  var roles = Map.of(filing.needs(), name => (name, Role.needed))
  created = filing.creates()
  for at, name in created {
    invariant every other: Text {
      roles.has(other) == (filing.is_on(other) or created[..at].has(other))
    }

    invariant every other, role in roles { (role is :created) == created[..at].has(other) }

    roles[name] = :created
  }

  roles
}

fn Waitlist.is_unheard_of(self, registry: Registry, name: Str) -> Bool {
  not (registry.has_had(name) or @abandoned.has(name) or @lines.has_founder(name))
}

fn Waitlist.close(
  edit self,
  edit cases: List<Case>,
  registry: Registry,
  number: Number,
  outcome: Status,
) -> List<Number> {
  proved require @is_sound_but_for(cases, registry, number) and not outcome.is_open()
  proved require @is_settled(registry)
  claim @is_sound(cases, registry) and @is_settled(registry)
  claim others_only_move_up(old cases, cases, number) and cases.size == old cases.size
  claim cases[number].status == outcome
  claim lists_changes(result, old cases, cases)

  places = @take_out_of_line(edit cases, registry, number, outcome)
  [number] + @advance(edit cases, registry, places)
}

// Returns the places that are now at the front of the lines that it left.
fn Waitlist.take_out_of_line(
  edit self,
  edit cases: List<Case>,
  registry: Registry,
  number: Number,
  outcome: Status,
) -> List<Place> {
  proved require @is_sound_but_for(cases, registry, number) and not outcome.is_open()
  claim @is_sound(cases, registry)
  claim identical(cases, (old cases).with_item_at(number, Case {
    filing: (old cases)[number].filing,
    status: outcome,
  }))

  claim every other: Number, name: Text {
    if @is_due(registry, other, name) {
      other != number and ((old self).is_due(registry, other, name) or result.has((other, name)))
    }
  }

  cases[number].status = outcome
  @uncleared.swap_remove(number)
  note_proposals(edit @abandoned, registry, number, cases[number].filing)
  places = @lines.leave(number)
  prove has_open_cases(@lines, cases)
  prove knows_proposals(@lines, @abandoned, cases, registry)
  prove every other: Number, name: Text {
    if other != number and (old self).lines.leads(other, name) { @lines.leads(other, name) }
  }

  places
}

// Notes the names that a closed filing has failed to create.
fn note_proposals(
  edit abandoned: Map<Text, Number>,
  registry: Registry,
  number: Number,
  filing: Filing,
) {
  claim every name: Text {
    abandoned.has(name)
      == if filing.proposes(name) { not registry.has_had(name) } else { (old abandoned).has(name) }
  }

  names = filing.creates()
  for at, name in names {
    invariant every other: Text {
      abandoned.has(other)
        == if names[..at].has(other) {
          not registry.has_had(other)
        } else {
          (old abandoned).has(other)
        }
    }

    if registry.has_had(name) { abandoned.swap_remove(name) } else { abandoned[name] = number }
  }
}

// Examines each of these places, and then those that a return moves up. Returns the filings that
// were queued or returned.
fn Waitlist.advance(
  edit self,
  edit cases: List<Case>,
  registry: Registry,
  places: [Place],
) -> List<Number> {
  proved require @is_sound(cases, registry)
  proved require every number: Number, name: Text {
    if @is_due(registry, number, name) { places.has((number, name)) }
  }

  claim @is_sound(cases, registry) and @is_settled(registry)
  claim others_only_move_up(old cases, cases, none) and cases.size == old cases.size
  claim lists_changes(result, old cases, cases)

  var to_examine = SortedMap<Place, ()>.new(), changed = List<Number>()
  add_places(edit to_examine, places)
  while to_examine.pop_first() is some(entry) {
    invariant @is_sound(cases, registry) and to_examine.is_valid()
    invariant others_only_move_up(old cases, cases, none) and cases.size == old cases.size
    invariant lists_changes(changed, old cases, cases)
    invariant every other: Number, line: Text {
      if @is_due(registry, other, line) { to_examine.has((other, line)) }
    }

    (number, name) = entry.key
    match @examine(cases, registry, number, name) {
      :keep_waiting => continue
      :queue => {
        cases[number].status = :queued
        @uncleared.swap_remove(number)
        prove every other: Number { @tracks(cases, registry, other) }
      }
      :send_back(why) => {
        moved_up = @take_out_of_line(edit cases, registry, number, :returned(why))
        add_places(edit to_examine, moved_up)
      }
    }

    changed.push(number)
  }

  changed
}

fn add_places(edit to_examine: SortedMap<Place, ()>, places: [Place]) {
  proved require to_examine.is_valid()
  claim to_examine.is_valid()
  claim every place: Place {
    to_examine.has(place) == ((old to_examine).has(place) or places.has(place))
  }

  for place in places { _ = to_examine.put(place, ()) }
}

type Finding = keep_waiting | queue | send_back(Return)

// Once a filing leads a name's line, nothing else can change that parcel, so the name is cleared or
// the filing is returned. The exception is a parcel that nobody has proposed yet.
fn Waitlist.examine(
  edit self,
  cases: [Case],
  registry: Registry,
  number: Number,
  name: Str,
) -> Finding {
  proved require @is_sound(cases, registry)
  claim if result is :keep_waiting {
    @is_sound(cases, registry)
  } else {
    @is_sound_but_for(cases, registry, number) and cases[number].status is :waiting
  }

  claim if result is :keep_waiting { not @is_due(registry, number, name) }
  claim every other: Number, line: Text {
    if @is_due(registry, other, line) { (old self).is_due(registry, other, line) }
  }

  claim if result is :queue { @is_all_clear(cases[number].filing, registry, number) }

  prove @tracks(cases, registry, number)
  edit roles = @uncleared.get(number) else return :keep_waiting
  role = roles.get(name) else return :keep_waiting
  if @lines.front(name) != number { return :keep_waiting }

  if role is :needed and not registry.has_had(name) {
    creator = @abandoned.get(name) else return :keep_waiting
    return :send_back(never_created(cases, name, creator))
  }

  roles.swap_remove(name)
  is_usable = match role {
    :needed => registry.is_current(name)
    :created => not registry.has_had(name)
  }

  if is_usable and not roles.is_empty() { return :keep_waiting }
  reason = registry.objection(cases[number].filing) else return :queue
  :send_back(Return { reason })
}

fn never_created(cases: [Case], name: Str, creator: Number) -> Return {
  cause = if cases[creator].status is :returned(Return { cause: some(first), .. }) {
    first
  } else {
    creator
  }

  id = cases[cause].filing.id()
  failure = match cases[cause].status {
    :rejected(reason) => "filing {id} was rejected: {reason}"
    :returned(own) => "filing {id} was returned: {own.reason}"
    :withdrawn => "filing {id} was withdrawn"
    :waiting | :queued | :accepted => panic("only a filing that fails abandons a name")
  }

  between = if cause == creator {
    ""
  } else {
    "filing {cases[creator].filing.id()} was returned after "
  }

  Return { reason: "parcel {name} was never created, because {between}{failure}", cause }
}
