// What the program says about filings. Each notice is one line of JSON.
import json { Json }
import ./docket { Docket }
import ./lines { Number }
import ./registry { Parcel }

pub type Event =
  | parked
  | held
  | queued
  | reviewing
  | accepted
  | rejected
  | returned
  | withdrawn
  | duplicate  // A line of input repeats an earlier one, and changes nothing.
  | refused    // A line of input can't be used, and changes nothing.

pub data Notice {
  id: Text? = none,
  line: Int? = none,  // the line of input that's refused
  event: Event,
  status: Event? = none,        // where a repeated filing stands
  missing: List<Text>? = none,  // the parcels that it needs and that don't exist yet
  behind: List<Text>? = none,   // the filings that are just ahead of it
  cause: Text? = none,          // the filing whose failure it was returned for
  reason: Text? = none,
  created: List<Parcel>? = none,  // the new parcels, with what they inherited
}

pub Notice is Json

pub fn Notice.to_line(self) -> Text { "{json.encode(self)}\n" }

// Says where a filing stands.
pub fn status_of(state: Docket, number: Number) -> Notice {
  id = state.cases[number].filing.id()
  match state.cases[number].status {
    :waiting => {
      wait = state.wait_of(number)
      Notice {
        id,
        event: if wait.missing.is_empty() { :held } else { :parked },
        missing: unless_empty(wait.missing),
        behind: unless_empty(wait.behind.map(other => id_of(state, other))),
      }
    }
    :queued => Notice { id, event: :queued }
    :accepted => Notice { id, event: :accepted }
    :rejected(reason) => Notice { id, event: :rejected, reason }
    :returned(why) => {
      cause = why.cause.map(other => id_of(state, other))
      Notice { id, event: :returned, cause, reason: why.reason }
    }
    :withdrawn => Notice { id, event: :withdrawn }
  }
}

// Reports the filings that have only just changed, so that any parcels they created are current.
pub fn report_changes(state: Docket, changed: [Number]) -> Text {
  var report = ""
  for number in changed {
    var notice = status_of(state, number)
    if notice.event is :accepted {
      names = state.cases[number].filing.creates()
      notice.created = unless_empty(names.map(name => state.registry.parcel(name)))
    }

    report.add(notice.to_line())
  }

  report
}

fn id_of(state: Docket, number: Number) -> Text { state.cases[number].filing.id() }

fn unless_empty<T>(take items: List<T>) -> List<T>? {
  if items.is_empty() { none } else { items }
}
