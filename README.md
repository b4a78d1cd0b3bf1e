# parcels

Processes filings that split, merge and restrict parcels of land. Each filing needs a slow outside
review, so the worker has unrelated filings reviewed at the same time, holds those on the same ground
in the order they came, and parks any that name a parcel not yet created. When a split or a merger is
rejected, the filings that depended on it are returned, with the reason.

## Try it

Build it with `stet build`, and then:

    tmp/main init tmp/county demo/county.map
    tmp/main work tmp/county --reviewer demo/reviewer.sh < demo/filings.jsonl
    tmp/main map tmp/county
    tmp/main show tmp/county Park

Three of the five filings are reviewed at once. A farm is split, and half of it merges with a marsh
into Park, which inherits the marsh's restriction. A quarry is rejected, so a filing on it is returned.

| Command | What it does |
|-|-|
| `init REGISTRY MAP` | Creates the registry's file. MAP has a line for each row, with each square's parcel name, or `.` for a square outside the state |
| `work REGISTRY --reviewer PROGRAM` | Processes the filings on standard input as they arrive. `--jobs N` reviews run at once (8), each for up to `--timeout DURATION` (no limit) |
| `map REGISTRY` | Draws the current parcels |
| `show REGISTRY [PARCEL]` | Lists current parcels, with their squares, parents and restrictions |
| `pending REGISTRY` | Lists the open filings, and what each waits for |
| `history REGISTRY` | Lists all that has happened to the filings |

The last four work while a worker runs. The worker can be stopped at any time, and the next run
carries on. Sending a filing again is harmless. The exit code is 1 if a line was refused, a review
was given up on or PARCEL isn't current, and 2 if the command couldn't do its work.

## Filings

Each is one line of JSON. A square is `[column, row]`, counted from 0 at the top left.

    {"id":"F1","type":"restrict","parcel":"Marsh","restriction":"no draining"}
    {"id":"F2","type":"split","parcel":"Farm","into":{"West":[[0,0],[0,1]],"East":[[1,0],[1,1]]}}
    {"id":"F3","type":"merge","parcels":["East","Marsh"],"into":"Park"}
    {"id":"F3","type":"withdraw"}

The worker prints a line of JSON for each `event`:

| Event | Meaning |
|-|-|
| `parked` | It needs the parcels in `missing`, which don't exist yet |
| `held` | It waits for the filings in `behind` |
| `queued`, `reviewing` | It has its turn, and then its review has started |
| `accepted` | It took effect. `created` has the new parcels and their restrictions, each with `only_on` if it covers just some squares |
| `rejected` | The reviewer said no, with this `reason` |
| `returned` | It can't take effect, for this `reason`. `cause` is the failed filing that it depended on, if any |
| `withdrawn` | It was taken back |
| `duplicate`, `refused` | This input changed nothing: it's a repeat, or it can't be used |

## The reviewer

It's any program that reads `{"filing":…,"parcels":[…]}` on standard input, prints `accept` or
`reject REASON`, and exits with 0. Anything else is no verdict, and the review is tried again. So it
may see a filing more than once, as it also may after a restart.

## What's proved and what's tested

Proved, for any filings and any timing of the verdicts:

- **Parcels.** Every square belongs to exactly one current parcel, and no square is ever added or
  lost. A split moves each of its parcel's squares to a piece that lists it, a merger moves its
  parcels' squares to the new one, and neither moves any other.
- **Restrictions.** One is put on exactly its parcel's squares, and no split or merger changes which
  squares it's on. A parcel's description has exactly its squares, and each restriction that's on any
  of them, once, oldest first and for exactly the squares that it covers.
- **Order.** On each square, every filing that took effect was received after the one before it.
  There's one exception, which NOTES.md explains: a filing that came before anyone had proposed its
  parcel may directly follow the first filing to propose it.
- **Reviews.** Only a queued filing is in review, and no two queued filings share a square. A filing
  isn't handed out again while it's in review. Its brief has that filing and a description of every
  parcel that it splits, merges or restricts, and of no other.
- **Acceptance.** A parcel or a restriction changes only when a filing is accepted. An accepted filing
  takes effect once, as it was filed, and no outcome is ever changed. The worker accepts a filing only
  when that's the answer to its review. That answer is given only if the reviewer, asked about that
  filing, printed `accept` and exited with 0. A review with no verdict changes no filing.
- **Returns.** No filing stays open for a parcel whose split or merger has fallen through, unless
  another filing has created that parcel, or is ahead of it and still proposes to. When one filing
  arrives or ends, others can only go from waiting to queued or returned.
- **Waiting.** A filing is parked or held only for a parcel that nobody has proposed, or for an open
  filing that's ahead of it and has a parcel name in common with it.
- **Saving.** The worker makes a journal entry whenever it changes a filing. It prints a batch of
  notices only after that batch's entries are written and synced.

The claims on order, acceptance, returns and waiting are mostly on `Docket` in src/docket.stet, in
src/rules.stet, and on `Desk` in src/desk.stet. They're about one run, starting from whatever the
journal's entries rebuild, and say nothing of a call that panics.

Checked at run time: a filing has its turn whenever a verdict on it is applied, and a journal's
entries fit the docket that they're applied to.

Only tested:

- That no filing is returned without need, and that each return has the right reason and cause.
  Random filings, with random timing, withdrawals, failed reviews and restarts, end just as they do in
  a plain model that takes one at a time. That leaves out filings which come early: one of those can
  be returned for a wait that a later verdict would have ended, as NOTES.md explains.
- That a filing is returned as soon as the registry rules it out, so that it holds nobody up.
- That filings which come early never wait for each other in a circle.
- That every queued filing gets its review, however often others fail: retries, their order, and
  `--jobs`. And that a verdict counts whatever the reviewer leaves running.
- Carrying briefs and answers between the worker's tasks, and all input and output. That includes the
  JSON that a reviewer or a user reads, a parcel's `from`, and that each outcome is printed once.
- That nothing reported is lost or done twice, under simulated kills, power cuts and disk failures,
  and that damage to the registry's file is told from an unfinished write, where it can be.
- Size: the scripts in test/ use a million squares and backlogs of up to 100,000 filings. The whole
  history is kept in memory, and each command reads all of it. That's about 1 KB a filing and 300
  bytes a square. Each restriction adds about 10 bytes for every square that it covers, and about 20
  more while its parcel is being described.
