# parcels

Processes filings that split, merge and restrict parcels of land. Each filing needs a slow outside
review, so the worker has unrelated filings reviewed at the same time, holds those on the same ground
in the order they came, and parks any that name a parcel not yet created. When a split or a merger is
rejected, the filings that depended on it are returned, with the reason.

## Try it

Build it with `stet build`, and then:

    tmp/main init tmp/county demo/county.map
    tmp/main work tmp/county --reviewer demo/reviewer.sh < demo/filings.jsonl
    tmp/main map tmp/county
    tmp/main show tmp/county Park

Three of the five filings are reviewed at once. A farm is split, and half of it merges with a marsh
into Park, which inherits the marsh's restriction. A quarry is rejected, so a filing on it is returned.

| Command | What it does |
|-|-|
| `init REGISTRY MAP` | Creates the registry's file. MAP has a line for each row, with each square's parcel name, or `.` for a square outside the state |
| `work REGISTRY --reviewer PROGRAM` | Processes the filings on standard input as they arrive. `--jobs N` reviews run at once (8), each for up to `--timeout DURATION` (no limit) |
| `map REGISTRY` | Draws the current parcels |
| `show REGISTRY [PARCEL]` | Lists current parcels, with their squares, parents and restrictions |
| `pending REGISTRY` | Lists the open filings, and what each waits for |
| `history REGISTRY` | Lists all that has happened to the filings |

The last four work while a worker runs. The worker can be stopped at any time, and the next run
carries on. Sending a filing again is harmless. The exit code is 1 if a line was refused, a review
was given up on or PARCEL isn't current, and 2 if the command couldn't do its work.

## Filings

Each is one line of JSON. A square is `[column, row]`, counted from 0 at the top left.

    {"id":"F1","type":"restrict","parcel":"Marsh","restriction":"no draining"}
    {"id":"F2","type":"split","parcel":"Farm","into":{"West":[[0,0],[0,1]],"East":[[1,0],[1,1]]}}
    {"id":"F3","type":"merge","parcels":["East","Marsh"],"into":"Park"}
    {"id":"F3","type":"withdraw"}

The worker prints a line of JSON for each `event`:

| Event | Meaning |
|-|-|
| `parked` | It needs the parcels in `missing`, which don't exist yet |
| `held` | It waits for the filings in `behind` |
| `queued`, `reviewing` | It has its turn, and then its review has started |
| `accepted` | It took effect. `created` has the new parcels and their restrictions, each with `only_on` if it covers just some squares |
| `rejected` | The reviewer said no, with this `reason` |
| `returned` | It can't take effect, for this `reason`. `cause` is the failed filing that it depended on, if any |
| `withdrawn` | It was taken back |
| `duplicate`, `refused` | This input changed nothing: it's a repeat, or it can't be used |

## The reviewer

It's any program that reads `{"filing":…,"parcels":[…]}` on standard input, prints `accept` or
`reject REASON`, and exits with 0. Anything else is no verdict, and the review is tried again. So it
may see a filing more than once, as it also may after a restart.

## What's proved and what's tested

Proved:

- Every square belongs to exactly one current parcel, and no square is ever added or lost. A split
  moves each of its parcel's squares to a piece that lists it, a merger moves its parcels' squares to
  the new one, and neither moves any other.
- A restriction is put on exactly its parcel's squares, and no split or merger changes which squares
  it's on. Listing a parcel's restrictions from its squares is only tested.
- Receiving, rejecting or withdrawing a filing changes no parcel and no restriction.
- A filing doesn't have its turn while an earlier one in line has a parcel name in common with it,
  unless it's marked as the first to propose that name. With no earlier or marked filing on any of
  its names, it does have its turn.
- The worker prints a batch of notices only after that batch's journal entries are written and synced.

Checked at run time: a filing has its turn whenever a verdict on it is applied.

Only tested:

- That turns by name keep the order on the ground, through every split and merger. Random filings
  with random timing end just as they do in a plain model that takes one at a time, and no two on
  the same square are in review together. Shuffled filings keep the order in NOTES.md, and never
  deadlock.
- Returns and their reasons, retries, the limit on reviews at once, and all input and output.
- That nothing reported is lost or done twice, under simulated kills, power cuts and disk failures.
- Size: the scripts in test/ use a million squares and backlogs of 50,000 filings. The whole history
  is kept in memory, at about 1 KB a filing and 300 bytes a square, and each command reads all of it.
