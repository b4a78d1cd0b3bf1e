import random
import system { FakeDisk, FakeLog }
import ./samples { restrict }

with Fs, Disk, FileInfo, FileControl = FakeDisk.new(), Log = FakeLog.new()

fn add(entries: List<Entry>) {
  var (journal, _) = open("registry")
  journal.record(entries)
}

fn statuses() -> List<docket.Status> {
  read("registry", (_, _) => {}).cases.map(case => case.status)
}

fn create_with_two_batches() {
  create("registry", "A B")
  add([:received(restrict("R1", "A")), :received(restrict("R2", "A"))])
  add([:accepted("R1")])
}

test "the docket is rebuilt from every kind of entry" {
  create_with_two_batches()
  add([:rejected("R2", "no\nroad"), :received(restrict("R3", "X")), :withdrawn("R3")])
  add([:received(restrict("R4", "X")), :returned("R4", "why")])
  expect statuses()
    == [:accepted, :rejected("no\nroad"), :withdrawn, :returned(docket.Return { reason: "why" })]
}

test "an unfinished last write is dropped, wherever it was cut" {
  create_with_two_batches()
  lost = each(1..seal(`[{"accepted":"R1"}]`).size)
  size = Fs.files["registry"].size
  Fs.files["registry"].truncate(size - lost)
  expect statuses() == [:queued, :waiting]
  add([:rejected("R1", "no")])
  expect statuses() == [:rejected("no"), :queued]
}

test "damage before the last write is reported, and the file is left alone" {
  create_with_two_batches()
  at = Fs.files["registry"].find_bytes("terms") else panic("the filing is there")
  Fs.files["registry"][at] = 'T'
  before = copy Fs.files["registry"]
  expect add([]) fails Damaged { line_number: 2 }
  expect Fs.files["registry"] == before
}

test "several spoiled lines at the end aren't dropped as one unfinished write" {
  create_with_two_batches()
  Fs.files["registry"] = Fs.files["registry"].replace("]\n", "]\r\n")
  before = copy Fs.files["registry"]
  expect add([]) fails Damaged { line_number: 2 }
  expect Fs.files["registry"] == before
}

// Returns where each batch starts. The last has a text that's much like the start of one.
fn create_with_three_batches() -> List<Size> {
  create("registry", "A B")
  var starts = List<Size>()
  lookalike = `0123abcd [{"accepted":"R1"}] 0123abcd [{`
  for entry in [
    Entry.received(restrict("R1", "A")),
    :accepted("R1"),
    :received(restrict(lookalike, "B")),
  ] {
    starts.push(Fs.files["registry"].size)
    add([entry])
  }

  starts
}

// Changes from one to a few bytes of this part of the file, to zeros, newlines or anything else.
fn spoil(edit rng: random.Rng, from: Int, to: Int) {
  edit file = Fs.files["registry"]
  before = copy file
  while file == before or rng.below(2) == 0 {
    at = if rng.below(4) == 0 { to - 1 } else { from + rng.below(to - from) }
    file[at] = [0, '\n', u8(rng.below(256))][rng.below(3)]
  }
}

test "once a later write can be seen to start, no damage erases an earlier one" (seed: u64) {
  var rng = random.new(seed)
  [first, second, last] = create_with_three_batches() else panic("there are three")
  size = Fs.files["registry"].size
  spoil(edit rng, if rng.below(2) == 0 { first } else { second }, last)
  seen = last + `0123abcd [{"received"`.size
  if rng.below(2) == 0 { spoil(edit rng, seen, size) }
  if rng.below(2) == 0 { Fs.files["registry"].truncate(seen + rng.below(size - seen)) }

  before = copy Fs.files["registry"]
  expect statuses() fails Damaged { .. }
  expect add([]) fails Damaged { .. }
  expect Fs.files["registry"] == before
}

test "however the last write is garbled, just that one is dropped" (seed: u64) {
  var rng = random.new(seed)
  last = create_with_three_batches()[2]
  spoil(edit rng, last, Fs.files["registry"].size)
  add([:received(restrict("R2", "X"))])
  expect statuses() == [:accepted, :waiting]
}

test "a whole last line that can't be read is damage, and isn't dropped as unfinished" {
  create_with_two_batches()
  Fs.files["registry"].extend(seal(`[{"sold":"R2"}]`))
  before = copy Fs.files["registry"]
  expect add([]) fails Damaged { line_number: 4 }
  expect Fs.files["registry"] == before
}

test "an entry that doesn't fit the docket is damage" {
  create_with_two_batches()
  add([
    each(
      Entry.accepted("R1"),
      :accepted("X"),
      :withdrawn("R1"),
      :returned("R2", "why"),
      :received(restrict("R1", "B")),
    ),
  ])
  expect statuses() fails Damaged { line_number: 4 }
}

test "another kind of file isn't taken for a registry, and a missing one isn't created" {
  expect add([]) fails io.Error { reason: :missing, .. }
  expect Fs.files.is_empty()
  Fs.files["registry"] = each("", "A B\n").bytes
  expect add([]) fails Damaged { line_number: 1 }
}

test "there's one writer at a time, and readers don't wait for it" {
  create_with_two_batches()
  _writer = open("registry")
  expect add([]) fails InUse {}
  expect statuses() == [:accepted, :queued]
}
