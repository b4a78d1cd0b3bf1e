// What can be filed, and how it's written in JSON.
import json { Json }
import ./grid
import ./land { Square }

pub type Id = Text where not it.is_empty(), "can't be empty"
pub type Name = Text where grid.is_parcel_name(it), "must be one word, and not a dot"
pub type Terms = Text where not it.is_blank(), "can't be blank"

pub type Filing = split(Split) | merge(Merger) | restrict(Restriction)

pub data Split { id: Id, parcel: Name, into: Map<Text, List<Square>> }
  where into.all((name, _) => grid.is_parcel_name(name)), "a name must be one word, and not a dot"

pub data Merger { id: Id, parcels: List<Name>, into: Name }
pub data Restriction { id: Id, parcel: Name, restriction: Terms }

pub Filing is Json { tag = :member("type") }

pub fn Filing.id(self) -> Str {
  match self {
    :split(split) => split.id
    :merge(merger) => merger.id
    :restrict(restriction) => restriction.id
  }
}

// The filing splits, merges or restricts this parcel.
pub spec fn Filing.is_on(self, name: Text) -> Bool {
  opaque
  match self {
    :split(split) => split.parcel == name
    :merge(merger) => any parcel in merger.parcels { parcel == name }
    :restrict(restriction) => restriction.parcel == name
  }
}

// The filing would create a parcel with this name.
pub spec fn Filing.proposes(self, name: Text) -> Bool {
  opaque
  match self {
    :split(split) => split.into.has(name)
    :merge(merger) => merger.into == name
    :restrict(_) => false
  }
}

pub spec fn Filing.mentions(self, name: Text) -> Bool { @is_on(name) or @proposes(name) }

// Returns the parcels that have to exist for the filing to take effect.
pub fn Filing.needs(self) -> List<Text> {
  claim every name: Text { result.has(name) == @is_on(name) }

  match self {
    :split(split) => [split.parcel]
    :merge(merger) => merger.parcels
    :restrict(restriction) => [restriction.parcel]
  }
}

pub fn Filing.creates(self) -> List<Text> {
  claim every name: Text { result.has(name) == @proposes(name) }

  match self {
    :split(split) => split.into.keys()
    :merge(merger) => [merger.into]
    :restrict(_) => []
  }
}

pub fn Filing.names(self) -> List<Text> {
  claim every name: Text { result.has(name) == @mentions(name) }

  @needs() + @creates()
}

// Returns what's wrong with a filing that couldn't take effect on any map.
pub fn Filing.defect(self) -> Text? {
  claim if result is none {
    any name: Text { @is_on(name) }
  }

  claim if result is none {
    every name: Text { not (@is_on(name) and @proposes(name)) }
  }

  if self is :split(split) {
    if split.into.size < 2 { return "a split needs at least two pieces" }
    for name, squares in split.into {
      if squares.is_empty() { return "piece {name} has no squares" }
    }
  }

  if self is :merge(merger) and merger.parcels.size < 2 {
    return "a merger needs at least two parcels"
  }

  var seen = Set<Text>()
  names = @names()
  for at, name in names {
    invariant every other: Text { seen.has(other) == names[..at].has(other) }
    invariant every j in 0..at {
      every i in 0..j { names[i] != names[j] }
    }

    if not seen.add(name) { return "it names parcel {name} twice" }
  }

  none
}
