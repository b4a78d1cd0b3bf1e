// A slow registry that's written from SPEC.md alone, and random filings to try on it.
import random
import ./filings { Filing, Merger, Split }
import ./land { Square }
import ./samples { restrict }

pub const map_text = "A A A A B B C D"

// The parcel of one square, and the ids of the restrictions on it.
pub data Plot { parcel: Text, restrictions: List<Text> = [] }

pub data Model { plots: List<Plot>, used_names: List<Text> }

pub fn Model.new() -> Model {
  used_names = map_text.words().map(word => Text(word))
  Model { plots: used_names.map(parcel => Plot { parcel }), used_names }
}

pub fn Model.ground(self, parcel: Str) -> List<Square> {
  var ground = List<Square>()
  for column, plot in @plots {
    if plot.parcel == parcel { ground.push((column, 0)) }
  }

  ground
}

pub fn Model.allows(self, filing: Filing) -> Bool {
  match filing {
    :restrict(restriction) => not @ground(restriction.parcel).is_empty()
    :merge(merger) => Set.of(merger.parcels).size == merger.parcels.size
      and merger.parcels.size >= 2
      and merger.parcels.all(parcel => not @ground(parcel).is_empty())
      and not @used_names.has(merger.into)
    :split(split) => split.into.size >= 2
      and split.into.all((name, squares) => not squares.is_empty() and not @used_names.has(name))
      and split.into.values().flat_map(squares => squares).sorted() == @ground(split.parcel)
  }
}

// The filing couldn't take effect, even if all the parcels that it lacks were still to be created.
pub fn Model.rules_out(self, filing: Filing) -> Bool {
  if filing.needs().all(name => @used_names.has(name)) { return not @allows(filing) }
  filing.needs().any(name => @used_names.has(name) and @ground(name).is_empty())
    or filing.creates().any(name => @used_names.has(name))
}

// Returns the squares that the filing touched.
pub fn Model.apply(edit self, filing: Filing) -> List<Square> {
  expect @allows(filing)
  match filing {
    :restrict(restriction) => {
      ground = @ground(restriction.parcel)
      for (column, _) in ground { @plots[column].restrictions.push(restriction.id) }
      ground
    }
    :merge(merger) => {
      for edit plot in @plots {
        if merger.parcels.any(parcel => parcel == plot.parcel) { plot.parcel = merger.into }
      }

      @used_names.push(merger.into)
      @ground(merger.into)
    }
    :split(split) => {
      ground = @ground(split.parcel)
      for name, squares in split.into {
        for (column, _) in squares { @plots[column].parcel = name }
        @used_names.push(name)
      }

      ground
    }
  }
}

// A filing, and what the reviewer will say if it's asked.
pub data Planned { filing: Filing, is_approved: Bool }

// Most of the filings build on the earlier ones, whether or not those get approved. Some name a
// retired parcel, use a name again or lose a square. None names a parcel before it's proposed.
pub fn plan(edit rng: random.Rng, count: Int) -> List<Planned> {
  var hoped = Model.new(), planned = List<Planned>()
  for index in 0..count {
    filing = invent(edit rng, hoped, "F{index}")
    is_approved = rng.below(6) > 0
    if hoped.allows(filing) and (is_approved or rng.below(4) == 0) { _ = hoped.apply(filing) }
    planned.push(Planned { filing, is_approved })
  }

  planned
}

fn invent(edit rng: random.Rng, hoped: Model, id: Str) -> Filing {
  parcel = pick_parcel(edit rng, hoped)
  match rng.below(4) {
    0 => {
      var parcels: List<filings.Name> = [parcel, pick_parcel(edit rng, hoped)]
      if rng.below(4) == 0 { parcels.push(pick_parcel(edit rng, hoped)) }
      :merge(Merger { id, parcels, into: pick_new_name(edit rng, hoped) })
    }
    1 | 2 if hoped.ground(parcel).size != 1 => {
      names = [pick_new_name(edit rng, hoped), pick_new_name(edit rng, hoped)]
      var into = Map<Text, List<Square>>()
      for square in hoped.ground(parcel) {
        if rng.below(30) == 0 { continue }
        into.get_or_insert(names[if into.size < 2 { into.size } else { rng.below(2) }], [])
          .push(square)
      }

      :split(Split { id, parcel, into })
    }
    else => restrict(id, parcel)
  }
}

fn pick_parcel(edit rng: random.Rng, hoped: Model) -> Text {
  if rng.below(10) == 0 { return hoped.used_names[rng.below(hoped.used_names.size)] }
  hoped.plots[rng.below(hoped.plots.size)].parcel
}

// There are few enough that two filings often propose the same one.
fn pick_new_name(edit rng: random.Rng, hoped: Model) -> Text {
  "P{hoped.used_names.size + rng.below(8) - 1}"
}
