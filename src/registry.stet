// The record of accepted filings: the current parcels, their ancestry and their restrictions.
import json { Json }
import ./filings { Filing, Restriction }
import ./land { Land, Square }

pub type Registry {
  pub readonly land: Land,
  // Restrictions are kept by square, so that splits and mergers have nothing to move. Each number
  // is a position in `restrictions`.
  restricted: Map<Square, List<Size>> = Map(),
  restrictions: List<Restriction> = [],
  origins: Map<Text, Link> = Map(),
  pub readonly retired: Map<Text, Link> = Map(),
}
  // A square lists only recorded restrictions, and none twice.
  claim every square: Square, number: Size {
    if covers(@restricted, number, square) { number < @restrictions.size }
  }
  claim every _, numbers in @restricted { is_rising(numbers) }
  // The state's squares never change, and a restriction never leaves a square.
  claim every method {
    every square: Square { @land.owners.has(square) == (old @land.owners).has(square) }
  }
  claim every method {
    every square: Square, number: Size {
      if covers(old @restricted, number, square) { covers(@restricted, number, square) }
    }
  }

spec fn covers(restricted: Map<Square, List<Size>>, number: Size, square: Square) -> Bool {
  restricted.has(square) and restricted[square].has(number)
}

spec fn is_rising(numbers: [Size]) -> Bool {
  every j in 0..numbers.size {
    every i in 0..j { numbers[i] < numbers[j] }
  }
}

// A step in a parcel's ancestry: a split or a merger, and the parcels on its other side.
pub data Link { filing: Text, parcels: List<Text> }

// A current parcel, as it's shown to a reviewer or a user.
pub data Parcel { name: Text, from: Link?, squares: List<Square>, restrictions: List<Encumbrance> }

// A restriction on a parcel. If it covers only part of the parcel, `only_on` says which.
pub data Encumbrance { filing: Text, restriction: Text, only_on: List<Square>? }

pub Parcel is Json

pub fn Registry.new(owners: Map<Square, Text>) -> Registry { Registry { land: Land.new(owners) } }

pub fn Registry.is_current(self, name: Str) -> Bool { @land.parcels.has(name) }

pub fn Registry.has_had(self, name: Str) -> Bool { @is_current(name) or @retired.has(name) }

// Returns the reason that the filing can't take effect, now or after any other filing. A parcel's
// squares never change, and its name is never used again, so waiting wouldn't help.
pub fn Registry.objection(self, filing: Filing) -> Text? {
  claim if result is none {
    any name: Text { filing.is_on(name) }
  }

  // A retired parcel can't be used, and a name can't be given twice.
  claim if result is none {
    every name: Text {
      not (filing.is_on(name) and (@retired.has(name) or filing.proposes(name)))
        and not (filing.proposes(name) and @has_had(name))
    }
  }

  if filing.defect() is some(defect) { return defect }
  for name in filing.needs() {
    if @retired.get(name) is some(link) { return describe_retirement(name, link) }
  }

  for name in filing.creates() {
    if @has_had(name) { return "the name {name} is already taken" }
  }

  if filing is :split(split) and @is_current(split.parcel) {
    _ = @land.plan_split(split.parcel, split.into) catch misfit {
      return match misfit {
        :outside((x, y)) => "square [{x},{y}] isn't in parcel {split.parcel}"
        :repeated((x, y)) => "square [{x},{y}] is listed twice"
        :left_out((x, y)) => "square [{x},{y}] of parcel {split.parcel} is in no piece"
      }
    }
  }

  none
}

pub fn describe_retirement(name: Str, link: Link) -> Text {
  "parcel {name} no longer exists: filing {link.filing} replaced it with {link.parcels.join(", ")}"
}

// The filing's parcels have to be current, and there must be no objection to it.
pub fn Registry.apply(edit self, filing: Filing) {
  // A restriction covers all of its parcel's squares, and no others. No other filing changes which
  // squares are restricted, or how.
  claim every square: Square, number: Size {
    covers(@restricted, number, square)
      == (covers(old @restricted, number, square)
        or (filing is :restrict(added)
          and number == old @restrictions.size
          and @land.owners.get(square) == added.parcel))
  }

  claim if filing is :restrict(added) {
    @restrictions == old @restrictions + [added] and identical(@land, old @land)
  } else {
    @restrictions == old @restrictions
  }

  // A square changes hands only as the filing says.
  claim every square, before in old @land.owners {
    now = @land.owners[square]
    match filing {
      :split(split) if before == split.parcel => split.into.has(now) and split.into[now].has(square)
      :merge(merger) if merger.parcels.any(parent => parent == before) => now == merger.into
      else => now == before
    }
  }

  // No name is forgotten, and only the filing's own parcels come or go.
  claim every name: Text {
    if (old self).has_had(name) { @has_had(name) }
  }

  claim every name: Text {
    filing.mentions(name)
      or (@is_current(name) == (old self).is_current(name)
        and @has_had(name) == (old self).has_had(name))
  }

  match filing {
    :split(split) => {
      // allow(slow-guard): it looks once at each piece's name.
      @land.split(split.parcel, split.into) catch _ { panic("a misfit is an objection") }
      @record_ancestry(filing)
    }
    :merge(merger) => {
      @land.merge(filing.needs(), merger.into)
      @record_ancestry(filing)
    }
    :restrict(restriction) => {
      cover(edit @restricted, @restrictions.size, @land.parcels[restriction.parcel])
      @restrictions.push(restriction)
    }
  }
}

fn Registry.record_ancestry(edit self, filing: Filing) {
  claim every name: Text {
    @retired.has(name) == ((old @retired).has(name) or filing.is_on(name))
  }

  (parents, children) = (filing.needs(), filing.creates())
  for name in parents {
    @retired[name] = Link { filing: filing.id(), parcels: children }
  }

  for name in children {
    @origins[name] = Link { filing: filing.id(), parcels: parents }
  }
}

fn cover(edit restricted: Map<Square, List<Size>>, number: Size, ground: Set<Square>) {
  proved require every square: Square, other: Size {
    if covers(restricted, other, square) { other < number }
  }

  proved require every _, numbers in restricted { is_rising(numbers) }
  claim every _, numbers in restricted { is_rising(numbers) }
  claim every square: Square, other: Size {
    covers(restricted, other, square)
      == (covers(old restricted, other, square) or (other == number and ground.has(square)))
  }

  for square in ground {
    invariant every _, numbers in restricted { is_rising(numbers) }
    invariant every done: Square, other: Size {
      covers(restricted, other, done)
        == (covers(old restricted, other, done)
          or (other == number and ground.has(done) and not _rest.has(done)))
    }

    restricted.get_or_insert(square, []).push(number)
  }
}

// The parcel has exactly its squares. Each restriction that's on any of them is listed once, oldest
// first, for exactly the squares that it's on, and no other is listed.
pub spec fn Registry.is_shown_by(self, parcel: Parcel) -> Bool {
  opaque
  (every square: Square {
    parcel.squares.has(square) == (@land.owners.get(square) == parcel.name)
  }) and any numbers: List<Size> { @lists_restrictions(parcel, numbers) }
}

// `numbers` says which of the recorded restrictions each of the parcel's stands for.
spec fn Registry.lists_restrictions(self, parcel: Parcel, numbers: [Size]) -> Bool {
  numbers.size == parcel.restrictions.size
    and is_rising(numbers)
    and (every number: Size {
      numbers.has(number) == any square in parcel.squares { covers(@restricted, number, square) }
    })
    and every at, number in numbers { @lists_restriction(parcel, parcel.restrictions[at], number) }
}

spec fn Registry.lists_restriction(
  self,
  parcel: Parcel,
  listed: Encumbrance,
  number: Size,
) -> Bool {
  number < @restrictions.size
    and listed.filing == @restrictions[number].id
    and listed.restriction == @restrictions[number].restriction
    and every square: Square {
      (listed.only_on else parcel.squares).has(square)
        == (parcel.squares.has(square) and covers(@restricted, number, square))
    }
}

// Describes a current parcel. Its squares are listed row by row, and its restrictions in the order
// that they took effect.
pub fn Registry.parcel(self, name: Str) -> Parcel {
  require @is_current(name)
  claim result.name == name and @is_shown_by(result)

  squares = @land.parcels[name].keys().sorted_by(((column, row)) => (row, column))
  covered = group_by_restriction(@restricted, squares)
  numbers = covered.keys().sorted()
  restrictions = numbers.map(number => Encumbrance {
    filing: @restrictions[number].id,
    restriction: @restrictions[number].restriction,
    only_on: if covered[number].size < squares.size { covered[number] } else { none },
  })

  parcel = Parcel { name, from: @origins.get(name), squares, restrictions }
  prove every square: Square {
    parcel.squares.has(square) == (@land.owners.get(square) == name)
  }

  prove is_rising(numbers)
  prove every number: Size { numbers.has(number) == covered.has(number) }
  prove every at, number in numbers { @lists_restriction(parcel, parcel.restrictions[at], number) }
  prove @lists_restrictions(parcel, numbers)
  parcel
}

// Returns the squares that each restriction is on, out of these.
fn group_by_restriction(
  restricted: Map<Square, List<Size>>,
  squares: [Square],
) -> Map<Size, List<Square>> {
  proved require every _, numbers in restricted { is_rising(numbers) }
  claim every number: Size {
    result.has(number) == any square in squares { covers(restricted, number, square) }
  }

  claim every number, ground in result {
    ground == squares.filter(square => covers(restricted, number, square))
  }

  var covered = Map<Size, List<Square>>()
  for at, square in squares {
    invariant every _, ground in covered { not ground.is_empty() }
    invariant every number: Size {
      (covered.get(number) else [])
        == squares[..at].filter(done => covers(restricted, number, done))
    }

    numbers = restricted.get(square) else continue
    add_to_groups(edit covered, numbers, square)
  }

  covered
}

fn add_to_groups(edit covered: Map<Size, List<Square>>, numbers: [Size], square: Square) {
  proved require is_rising(numbers)
  claim every number: Size {
    if numbers.has(number) {
      covered.has(number) and covered[number] == ((old covered).get(number) else []) + [square]
    } else {
      covered.get(number) == (old covered).get(number)
    }
  }

  for at, number in numbers {
    invariant every other: Size {
      if numbers[..at].has(other) {
        covered.has(other) and covered[other] == ((old covered).get(other) else []) + [square]
      } else {
        covered.get(other) == (old covered).get(other)
      }
    }

    covered.get_or_insert(number, []).push(square)
  }
}
