// What the waitlist keeps true from one step to the next. The docket's rules are proved from this.
part of docket

spec fn Waitlist.is_sound(self, cases: [Case], registry: Registry) -> Bool {
  has_open_cases(@lines, cases)
    and knows_proposals(@lines, @abandoned, cases, registry)
    and every number: Number { @tracks(cases, registry, number) }
}

// The same, but one open filing is about to be closed, so nothing more is said of it.
spec fn Waitlist.is_sound_but_for(
  self,
  cases: [Case],
  registry: Registry,
  closing: Number,
) -> Bool {
  is_open(cases, closing)
    and has_open_cases(@lines, cases)
    and knows_proposals(@lines, @abandoned, cases, registry)
    and every number: Number { number == closing or @tracks(cases, registry, number) }
}

// The open filings are in the lines of all their names, and nobody else is in a line.
spec fn has_open_cases(lines: Lines, cases: [Case]) -> Bool {
  every number: Number, name: Text {
    lines.holds(number, name) == (is_open(cases, number) and cases[number].filing.mentions(name))
  }
}

// Only the first filing to propose a name is its founder, and no proposal is forgotten.
spec fn knows_proposals(
  lines: Lines,
  abandoned: Map<Text, Number>,
  cases: [Case],
  registry: Registry,
) -> Bool {
  (every name: Text {
    if lines.founder(name) is some(founder) { is_first_to_propose(cases, founder, name) }
  })
    and every number: Number, name: Text {
      if proposes(cases, number, name) {
        registry.has_had(name) or abandoned.has(name) or lines.founder(name) is not none
      }
    }
}

spec fn Waitlist.awaits(self, number: Number, name: Text) -> Bool {
  @uncleared.has(number) and @uncleared[number].has(name)
}

// Each of an open filing's names is either awaited or clear. It's waiting if any is awaited.
spec fn Waitlist.tracks(self, cases: [Case], registry: Registry, number: Number) -> Bool {
  @uncleared.has(number) == (number < cases.size and cases[number].status is :waiting)
    and (if @uncleared.has(number) { not @uncleared[number].is_empty() })
    and if is_open(cases, number) {
      filing = cases[number].filing
      every name: Text {
        if @awaits(number, name) {
          (@uncleared[number][name] is :needed) == filing.is_on(name)
            and (@uncleared[number][name] is :created) == filing.proposes(name)
        } else if filing.mentions(name) {
          @is_clear(filing, registry, number, name)
        }
      }
    }
}

// The filing leads this name's line, and the name is fit for what the filing does with it.
spec fn Waitlist.is_clear(
  self,
  filing: Filing,
  registry: Registry,
  number: Number,
  name: Text,
) -> Bool {
  @lines.leads(number, name)
    and (if filing.is_on(name) { registry.is_current(name) })
    and (if filing.proposes(name) { not registry.has_had(name) })
}

spec fn Waitlist.is_all_clear(self, filing: Filing, registry: Registry, number: Number) -> Bool {
  every name: Text {
    if filing.mentions(name) { @is_clear(filing, registry, number, name) }
  }
}

// The filing leads the line of a name that it awaits, so examining it would clear the name or
// return it. The exception is a parcel that nobody has proposed yet.
spec fn Waitlist.is_due(self, registry: Registry, number: Number, name: Text) -> Bool {
  @awaits(number, name)
    and @lines.leads(number, name)
    and (@uncleared[number][name] is :created or registry.has_had(name) or @abandoned.has(name))
}

spec fn Waitlist.is_settled(self, registry: Registry) -> Bool {
  every number: Number, name: Text { not @is_due(registry, number, name) }
}
