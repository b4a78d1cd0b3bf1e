// Whose turn it is. Each parcel name has a line, and a filing stands in the line of every name that
// it needs or creates. Current parcels never overlap, so the filings at the front of their lines
// touch different ground. One that names a future parcel is behind the filing that creates it,
// which is behind all the earlier ones on that ground, so the order carries along the parcel's
// ancestry.
import sorted { SortedMap }

// Filings are numbered in the order that they were received.
pub type Number = Size

// A filing in one name's line.
pub type Place = (Number, Text)

pub type Lines {
  // The names of each filing that's in line.
  names: Map<Number, List<Text>> = Map(),
  members: Map<Text, SortedMap<Number, ()>> = Map(),
  // The first filing to propose a name is its founder. It leads that name's line, since those that
  // came before it can only be waiting for the parcel to exist.
  founders: Map<Text, Number> = Map(),
  // A filing that's waiting has no higher a rank than those behind it, once `deadlocked_with` has
  // found no circle through it. Ranks only shorten that search, and never decide a turn.
  ranks: Map<Number, Int> = Map(),
}
  claim every _, line in @members { line.is_valid() }
  claim every number: Number, name: Text {
    names_it(@names, number, name) == stands_in(@members, number, name)
  }
  claim every name, founder in @founders { names_it(@names, founder, name) }

spec fn names_it(names: Map<Number, List<Text>>, number: Number, name: Text) -> Bool {
  names.has(number) and names[number].has(name)
}

spec fn stands_in(members: Map<Text, SortedMap<Number, ()>>, number: Number, name: Text) -> Bool {
  members.has(name) and members[name].has(number)
}

pub spec fn Lines.holds(self, number: Number, name: Text) -> Bool { names_it(@names, number, name) }

pub spec fn Lines.founder(self, name: Text) -> Number? { @founders.get(name) }

// A line is led by its founder if it has one, and otherwise by its earliest filing.
pub spec fn Lines.leads(self, number: Number, name: Text) -> Bool {
  if @founder(name) is some(founder) { return founder == number }
  @holds(number, name) and every other: Number {
    if @holds(other, name) { number <= other }
  }
}

pub spec fn Lines.passes(self, founder: Number, other: Number) -> Bool {
  other != founder and any name: Text { @founder(name) == founder and @holds(other, name) }
}

pub fn Lines.new() -> Lines {
  claim every number: Number, name: Text { not result.holds(number, name) }

  Lines {}
}

// `founded` are those of the names that no filing has proposed before.
pub fn Lines.join(edit self, number: Number, names: [Text], founded: [Text]) {
  require not @names.has(number)
  proved require every name in founded { names.has(name) }
  claim every name: Text {
    @founder(name) == if founded.has(name) { number } else { (old self).founder(name) }
  }

  claim @names.get(number) == names
  claim every other: Number {
    other == number or @names.get(other) == (old @names).get(other)
  }

  for at, name in names {
    invariant every _, line in @members { line.is_valid() }
    invariant every other: Number, line: Text {
      stands_in(@members, other, line)
        == (stands_in(old @members, other, line) or (other == number and names[..at].has(line)))
    }

    _ = @members.get_or_insert(name, SortedMap.new()).put(number, ())
  }

  for at, name in founded {
    invariant every line: Text {
      @founders.get(line)
        == if founded[..at].has(line) { number } else { (old @founders).get(line) }
    }

    @founders[name] = number
  }

  @names[number] = names
  @ranks[number] = @just_ahead(number).map(other => @ranks[other]).max() else 0
}

// Returns the places that are now at the front of the lines that it left.
pub fn Lines.leave(edit self, number: Number) -> List<Place> {
  claim every next: Number, name: Text {
    result.has((next, name)) == ((old self).holds(number, name) and @leads(next, name))
  }

  claim every name: Text {
    @founder(name)
      == if (old self).founder(name) == number { none } else { (old self).founder(name) }
  }

  claim not @names.has(number)
  claim every other: Number {
    other == number or @names.get(other) == (old @names).get(other)
  }

  names = @names.swap_remove(number) else panic("a filing leaves only once")
  @ranks.swap_remove(number)
  for at, name in names {
    invariant every _, line in @members { line.is_valid() }
    invariant every other: Number, line: Text {
      stands_in(@members, other, line)
        == (stands_in(old @members, other, line)
          and not (other == number and names[..at].has(line)))
    }

    invariant every line: Text {
      founder = (old @founders).get(line)
      @founders.get(line)
        == if founder == number and names[..at].has(line) { none } else { founder }
    }

    if @founders.get(name) == number { @founders.swap_remove(name) }
    edit line = @members.get(name) else continue  // A defective filing may repeat a name.
    _ = line.remove(number)
    if line.is_empty() { @members.swap_remove(name) }
  }

  names.filter_map(name => @front(name).map(next => (next, name)))
}

pub fn Lines.has_founder(self, name: Str) -> Bool { @founders.has(name) }

pub fn Lines.everyone_in(self, name: Str) -> List<Number> {
  line = @members.get(name) else return []
  line.keys()
}

pub fn Lines.front(self, name: Str) -> Number? {
  claim every number: Number { (result == number) == @leads(number, name) }
  claim if result is none {
    every number: Number { not @holds(number, name) }
  }

  @founders.get(name) else @members.get(name)?.first()?.key
}

pub fn Lines.has_turn(self, number: Number) -> Bool {
  claim result == every name in @names[number] { @leads(number, name) }

  // Nobody passes an earlier filing that has a name in common, except as that name's founder.
  claim if result {
    every earlier: Number, name: Text {
      if earlier < number and names_it(@names, earlier, name) and names_it(@names, number, name) {
        @founders.get(name) == number
      }
    }
  }

  // Nobody waits unless it has a name in common with an earlier filing, or another one founded it.
  claim result or any name in @names[number] {
    (@founders.get(name) is some(founder) and founder != number)
      or any earlier, theirs in @names { earlier < number and theirs.has(name) }
  }

  @names[number].all(name => @front(name) == number)
}

// Returns the filing that's just ahead of this one in each of its lines.
pub fn Lines.just_ahead(self, number: Number) -> List<Number> {
  var ahead = Set<Number>()
  for name in @names[number] {
    founder = @founders.get(name)
    if founder == number { continue }
    earlier = @members[name].iter().less_than(number).descending()
    neighbor = earlier.first_where(entry => founder != entry.key)?.key else founder
    if neighbor is some(found) { ahead.add(found) }
  }

  ahead.keys().sorted()
}

fn Lines.just_behind(self, number: Number) -> List<Number> {
  @names[number].filter_map(name => {
    founder = @founders.get(name)
    line = @members[name].iter()
    later = if founder == number { line } else { line.greater_than(number) }
    later.first_where(entry => founder != entry.key)?.key
  })
}

// Returns a filing that's behind this founder in one line, while the founder waits for it through
// others. Neither could ever have its turn. Only a founder passes anyone, so there's no other way
// for filings to wait in a circle. The founder has to be the latest to join, and if it's waiting,
// this has to return none before another joins.
pub fn Lines.deadlocked_with(edit self, founder: Number) -> Number? {
  claim if result is some(early) { @passes(founder, early) }
  claim identical(self, Lines { ..old self, ranks: @ranks })

  // Ranks never fall on the way from a passed filing to the founder, so a circle lies within these.
  passed = @just_behind(founder)
  lowest = try passed.map(number => @ranks[number]).min()
  highest = @ranks[founder]
  if highest < lowest { return none }

  // It searches from both ends with equal effort, so that a long backlog or a wide merger on just
  // one side costs nothing.
  var ahead = Search { found: Set.of([founder]) }
  var behind = Search { found: Set.of(passed.filter(number => @ranks[number] <= highest)) }
  while ahead.next() is some(first) and (behind.next() is not none or behind.found.has(founder)) {
    if behind.next() is some(last)
        and behind.work + @names[last].size < ahead.work + @names[first].size {
      behind.advance(
        @names[last].size,
        @just_behind(last).filter(number => @ranks[number] <= highest),
      )
      continue
    }

    reached = @just_ahead(first).filter(number => @ranks[number] >= lowest)
    if reached.first_where(number => @is_passed_by(number, founder)) is some(early) { return early }
    ahead.advance(@names[first].size, reached)
  }

  // The side that ran out moves clear of the other, so the next search needn't cover it again.
  if ahead.next() is none {
    for number in ahead.found { @ranks[number] = lowest - 1 }
  } else {
    for number in behind.found { @ranks[number] = highest + 1 }
  }

  none
}

fn Lines.is_passed_by(self, number: Number, founder: Number) -> Bool {
  claim if result { @passes(founder, number) }

  number != founder and @names[number].any(name => @founders.get(name) == founder)
}

// One end of a breadth-first search. `work` counts the lines that it has looked in.
data Search { found: Set<Number>, done: Int = 0, work: Int = 0 }

fn Search.next(self) -> Number? {
  if @done < @found.size { @found.key_at(@done) } else { none }
}

fn Search.advance(edit self, work: Size, reached: [Number]) {
  @done += 1
  @work += work
  @found.extend(reached)
}
