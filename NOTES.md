# Notes

## Open questions

- **May a filing arrive before the one that creates its parcel?** SPEC.md parks "any" filing that
  names a parcel not yet created, and also wants filings on the same ground in the order received.
  An early filing can't have both. It's parked, and takes its place on that parcel right behind the
  filing that creates it. On every parcel that it names, it stays ahead of the later filings that
  name that parcel.
- **How long may a filing stay parked?** SPEC.md gives no limit, so it stays until its parcel is
  created, the filing that would create it fails, or it's withdrawn. Meanwhile it holds later filings
  that use any of the same names, so a merger with a misspelled parcel has to be withdrawn.
- **When is a circle of waits broken?** If a parked filing and the later one that creates its parcel
  would wait for each other, the parked one is returned at once, and has to be filed again. A verdict
  that's still to come might have returned a filing between them and opened the circle, so this
  outcome can depend on timing. The alternative is to hold them all until those verdicts are in.
- **Which parcel does a contested name mean?** If two filings on different ground propose one name,
  a filing on that name applies to whichever parcel got it, even if its filer meant the other. The
  alternative is for a filing to say which filing it depends on.
- **Should a garbled last line of the registry stop the worker?** A power cut can leave one, so it's
  dropped, and the worker restarts unattended. But later damage to just the last write, or damage that
  wipes out the starts of the last few, looks the same, and what they recorded is lost. The commands
  that only read leave it out without a word. The alternative is to stop until someone has looked.
- **Does a merger spread a restriction over the whole new parcel?** Taken as no: a restriction stays
  on the squares that it was put on, and a parcel inherits it for just those.
- **Does a filing on a parcel that was since split or merged pass to its successors?** Taken as no:
  it's returned, and the reason names them.
- **Must a parcel be in one piece?** SPEC.md says only "sets of grid squares", so that's left to the
  reviewer.

## Rules that must always hold

1. Every square belongs to exactly one current parcel.
2. A restriction stays on its ground through every split and merger, and reaches no other ground.
3. Filings that touch the same ground take effect in the order they were received, and are never in
   review together. The first question above has the one exception to that order.
4. Nothing takes effect unless the reviewer accepted it, and nothing takes effect twice.
5. A filing never waits for an unrelated one, except for a free reviewer.
6. When a split or a merger falls through, every filing that depended on it is returned, with the
   reason.
7. Whatever the worker has reported about a filing survives a crash or a power cut.

## Other rules

- A parcel name is one word, compared exactly, and is never used for a second parcel. A filing that
  proposes the same name as an earlier open one is held, and is returned as soon as that one is
  accepted.
- A split needs two or more pieces that divide its parcel exactly, and a merger two or more different
  parcels. Otherwise it's returned without a review, as soon as its fault can be seen.
- A filing that names a parcel whose split or merger has already fallen through is returned, not
  parked, unless another filing to create it was received in between.
- A line that isn't a well-formed filing, or has an unknown field, is refused and isn't recorded. Its
  id stays free, and filings that depend on it stay parked.
- An id is used once, so a corrected filing needs a new one. Withdrawing is refused during a review
  and after an outcome.
- When reviewers are scarce, the oldest queued filing goes first. One whose review failed goes behind
  the filings that had been received by then, and behind the retries that were due before it.
- A review ends when the reviewer exits. A process that it leaves running isn't stopped, and what
  that prints counts as the reviewer's for just one more second.
- A review with no verdict is tried again after 1 s, and the pause doubles up to a minute. Meanwhile
  the filing keeps its ground and frees its reviewer. Once the input has ended, one that has failed
  three times is left for the next run.
- Filings that are still parked or held when the input ends wait for the next run, and don't change
  the exit code.
- `--jobs` is at most 1,000, and a registry has one worker at a time. A review takes about four open
  files, and one that can't start for lack of them counts as failed.
- An incomplete or garbled end of the registry's file is taken for a write that a crash cut short,
  unless a second write can be seen to start in it. The worker drops it, and says so. Any other damage
  stops every command, and the file is left alone.
