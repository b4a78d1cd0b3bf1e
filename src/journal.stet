// The registry's file. Its first line has the original map, and each later one has a batch of
// entries. A line is a checksum, a space and JSON. The docket is rebuilt by applying the entries in
// order, so a change to the docket's rules has to leave the outcomes of old journals as they were.
import crc
import io
import json { Json }
import ./docket { Docket }
import ./filings { Filing }
import ./grid
import ./lines { Number }

const checksum_size = 8

data Header { map: Text }

pub type Entry =
  | received(Filing)
  | accepted(id: Text)
  | rejected(id: Text, reason: Text)
  | withdrawn(id: Text)
  | returned(id: Text, reason: Text)  // ahead of its turn. Other returns follow from the rules.

Header is Json { is_saved = true }
pub Entry is Json { is_saved = true }

pub data Damaged { line_number: Int }
pub data InUse {}

// The only writer of a registry's file. It keeps other writers out until it's dropped.
pub type Journal { file: io.Appender }

// The filing that an entry closes.
pub spec fn Entry.subject(self, state: Docket) -> Number? {
  match self {
    :received(_) => none
    :accepted(id) | :rejected(id, _) | :withdrawn(id) | :returned(id, _) => state.find(id)
  }
}

// Returns the filings whose status changed, or none if the entry doesn't fit this docket.
pub fn Entry.apply_to(self, edit state: Docket) -> List<Number>? {
  claim result is not none or identical(state, old state)
  claim if result is some(changed) { docket.lists_changes(changed, old state.cases, state.cases) }
  claim docket.others_only_move_up(old state.cases, state.cases, @subject(old state))

  // Only an acceptance changes the registry, and it accepts just the filing that it names.
  claim self is :accepted(_) or identical(state.registry, old state.registry)
  claim every number: Number {
    docket.is_accepted(state.cases, number)
      == (docket.is_accepted(old state.cases, number)
        or (result is not none and self is :accepted(_) and @subject(old state) == number))
  }

  match self {
    :received(filing) => if state.find(filing.id()) is none { state.receive(filing) } else { none }
    :accepted(id) => decide(edit state, id, :accept)
    :rejected(id, reason) => decide(edit state, id, :reject(reason))
    :withdrawn(id) => {
      number = try state.find(id)
      if state.cases[number].status.is_open() { state.withdraw(number) } else { none }
    }
    :returned(id, reason) => {
      number = try state.find(id)
      if state.cases[number].status is :waiting { state.send_back(number, reason) } else { none }
    }
  }
}

fn decide(edit state: Docket, id: Str, verdict: docket.Verdict) -> List<Number>? {
  number = try state.find(id)
  if state.cases[number].status is not :queued { return none }

  // allow(slow-guard): it looks once at each name in the filing, and is what enforces the order.
  state.decide(number, verdict)
}

pub fn create(path: Path, map: Str) {
  _ = grid.parse(map)
  io.save_new(path, seal(json.encode(Header { map })))
}

// Rebuilds the docket without waiting for a worker. After each entry, it passes `observe` the
// filings that changed.
pub fn read<E>(path: Path, observe: fn(Docket, [Number]) fails E) -> Docket {
  replay(io.open(path), observe).0
}

pub fn open(path: Path) -> (Journal, Docket) {
  _ = io.open(path)  // An appender would create a missing file.
  var file = io.open_appender(path, wait: 0s) catch io.Error { reason: :busy, .. } { fail InUse {} }
  (state, end) = replay(file.file, (_, _) => {})
  if end < file.size {
    Log.line("dropping an unfinished write from the end of the registry")
  }

  file.cut_to(end)

  // The last worker may have been killed just before it synced what this one will build on.
  io.sync(path)
  (Journal { file }, state)
}

// Once this returns, the entries survive a power cut. Until then, all or none of them do.
pub fn Journal.record(edit self, entries: List<Entry>) {
  claim if succeeds and not entries.is_empty() { io.Appender.sync returned _ }
  claim before io.Appender.sync(_) { io.Appender.add returned _ }
  claim before io.Appender.add(_, written) { written == seal(json.encode(entries)).bytes }

  if entries.is_empty() { return }
  @file.add(seal(json.encode(entries)))
  @file.sync()
}

fn checksum(payload: [u8]) -> Text { Int(crc.crc32c(0, payload)).hex(checksum_size) }

fn seal(payload: Str) -> Text { "{checksum(payload)} {payload}\n" }

fn unseal(line: [u8]) -> Str? {
  (sum, rest) = (try line.strip_suffix("\n")).cut(' ')
  payload = try rest
  if sum == checksum(payload).bytes { payload.utf8() } else { none }
}

// Looks for a batch's start past the first one's, even among spoiled lines. The JSON has spaces
// only in texts, and a quote in one is either escaped or ends it, so it's never followed by a word.
fn has_second_write(tail: [u8]) -> Bool {
  opening = ` [{"`
  for at in checksum_size + 1..tail.size {
    after = tail[at..].strip_prefix(opening) else continue
    if after.size >= 4 and after[..4].all(byte => byte.is_letter()) { return true }
  }

  false
}

// Returns the docket, and where the last whole line ends. A crash can only spoil the last write, so
// a bad line is damage if another write starts after it, or inside it.
fn replay<E>(file: io.File, observe: fn(Docket, [Number]) fails E) -> (Docket, Size) {
  var reader = file.reader(), line_number = 1, first_bad_line: Int? = none
  first_line = next_line(edit reader) else fail Damaged { line_number }
  var state = start_from(first_line) else fail Damaged { line_number }
  var end = first_line.size, tail = List<u8>()
  while next_line(edit reader) is some(line) {
    line_number += 1
    payload = unseal(line) else {
      first_bad_line = first_bad_line else line_number
      tail.extend(line)
      continue
    }

    if first_bad_line is some(bad) { fail Damaged { line_number: bad } }
    entries = json.try_decode<List<Entry>>(payload) else fail Damaged { line_number }
    for entry in entries {
      changed = entry.apply_to(edit state) else fail Damaged { line_number }
      observe(state, changed)
    }

    end += line.size
  }

  if first_bad_line is some(bad) and has_second_write(tail) { fail Damaged { line_number: bad } }
  (state, end)
}

// Keeps the line's ending, since a line without one is unfinished.
fn next_line(edit reader: io.Reader) -> List<u8>? {
  start = reader.position()
  var line = try reader.read_until('\n')
  if reader.position() - start > line.size { line.push('\n') }
  line
}

fn start_from(first_line: [u8]) -> Docket? {
  header = try json.try_decode<Header>(try unseal(first_line))
  owners = grid.parse(header.map) catch _ { return none }
  Docket.new(owners)
}
