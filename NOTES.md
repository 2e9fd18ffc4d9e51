# Notes

## Open questions about the spec

None.

## Rules that must always hold

1. The division makes no difference. The tremors, those that are left out and the blind time are
   what one pass over the samples would give, whatever failed on the way and wherever the record was
   divided, even inside a gap or a flat stretch.
2. No tremor is listed twice or in pieces, and a finished or interrupted one that has been published
   is never changed or withdrawn, even after a restart, or when two workers have done the same work.
   Only a break cuts one short, and what follows a break is scanned as a new record.
3. A tremor's peak is the first of its strongest samples, counting the swings that set it off.
4. A tremor is given an end only after its whole quiet spell has been seen. Otherwise it's marked
   interrupted, if a break came first, or else unfinished.
5. Every tremor belongs to exactly one chunk, the one that has its first sample.
6. Given time, the scan finishes, as long as some worker makes headway and its messages get through.
   No gap can stop it, and nor can a worker that makes none, even one that stays in touch or never
   hears the post. Work isn't passed around for good. If the scan stops early, the catalog says so.
7. A gap never passes for quiet ground, and a missing sample is never a start, an end or a peak. A
   flat stretch gives the catalog and blind time that as many `NaN` lines would.
8. `--blind` lists exactly the time that wasn't watched, as far as the scan got.
9. With `--center`, adding the same number to every sample changes nothing in the catalog.
10. Leaving a tremor out for `--min-length` changes no other line of the catalog.
11. Each warning appears exactly when its rule says, and changes neither the catalog nor the exit
    code.

## Other rules

**Records**

- A blank line is refused, and so is a `NaN` with a sign. Spaces around a sample or a `NaN`, and
  CR LF, are allowed.
- A last line with no line end is a whole sample, even if the file was cut off inside that number.
- `--flat` compares numbers and not their spelling, so `7`, `+7` and `07` make one run. A flat
  stretch and a `NaN` beside it, or two flat stretches side by side, are one gap.

**Tremors**

- The arithmetic is exact, and shaking that equals a threshold doesn't pass it. The background is
  never taken as less than `--floor`.

**Notices and the log**

- The counts of missing and flat samples are for the whole record, even if the scan stops early. The
  count of tremors that were left out is only for the part that was scanned. A count of 0 isn't
  said.
- In judging whether a record is far off zero, a 0 is one of the samples that are there, but on
  neither side, and a flat sample isn't there. The whole record counts, even if the scan stops
  early.
- A scan that stops early warns of a long tremor only if the part that it scanned is long enough.
- `--log` tells when a tremor that's left out is handed from worker to worker, since it's open then.
- The summary counts a chunk that a backup takes over as reassigned.

**The simulation**

- The chunk that owns a tremor needn't publish it. The worker that sees the end reports it, and the
  post files it under the chunk that has its first sample.
- `--block` counts missing samples, as `--chunk` does, so a gap takes as many ticks to scan as
  samples would.
- A scan gives up when the catalog has stood still for `--give-up` ticks. That can happen to one
  that would finish in the end, as when machines seldom outlive a round trip, or when every worker
  is too slow to scan a block in that time.
- Backups are called once the catalog has stood still for 200 ticks, not counting the post's
  outages: one at first, four after 400, nine after 600 and so on. A worker is only called if the
  wait is also over twice what a block has lately taken it. A lower `--give-up` ends the scan first.
- On the day from `make --samples 8640000`, a scan with `--crashes 0` and any `--slowdown` finishes
  by tick 24,000.
- The unpublished chunks number at most twice the workers, apart from splits of the earliest. One
  worker may hold all of them.
- A worker may lose its chunks after 100 ticks of silence.
- After three restarts with no progress, the chunk that the catalog is waiting for goes to a worker
  that has been up longer. That compares the workers' clocks, which the simulation keeps in step.
- `--dead` workers are the lowest numbered and die by tick 100. `--slow` ones are the highest.
- The post crashes as often as a worker does, but always comes back, with all that it knew.
