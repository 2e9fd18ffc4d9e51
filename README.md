# tremors

This command catalogs the tremors in a long ground-motion record, such as the days of samples that a
volcano post has after an outage. Simulated workers divide the record by time, while messages fail
and machines crash, and the catalog still comes out the same as from a single pass.

**A tremor** begins when the mean strength of the last 100 samples (`--short`) is over 300%
(`--trigger`) of the *background*, which is the mean of the 3,000 before them (`--long`). It's loud
while it's over 150% of that same background (`--release`), and has ended after 500 quiet samples in
a row (`--quiet`). These defaults suit 100 samples a second.

## Running it

A record has one 32-bit integer on each line, or `NaN` for a sample that's missing. In place of a
file, `-` reads standard input. This makes up a record, and scans it with four workers:

    stet build
    tmp/main make --samples 300000 > tmp/record
    tmp/main scan tmp/record

It prints this catalog, and a summary on standard error:

    start,end,peak_at,peak,status
    41372,154250,41737,595,finished
    227299,230977,227406,-1079,finished
    247288,251804,247392,3550,finished

Times count samples from 0, and `end` is a tremor's last loud sample. `peak` is the first of its
strongest samples up to its last loud one, counting the short window that set it off. So a peak may
come before `start`, and two tremors may share one if `--quiet` is less than `--short`. A tremor has
no end if it's `unfinished`, because the samples ran out, or `interrupted` by a long gap.

`single`, in place of `scan`, prints the same catalog from one pass. `scan --help` lists the
options, including faults such as `--dead 2 --loss 40`, and the same `--seed` repeats a run exactly.
`--owners` adds the chunk that each tremor starts in. `--log` tells of each crash, each chunk that's
given out or moved, each tremor that's handed on, and each listed one that's published.

The exit code is 0 for a catalog of the whole record, 1 if the scan stopped early, 2 for a bad
option or record, 3 if the output couldn't be written, and 141 if its reader went away.

### On a real station's record

**Use `--center 1000 --min-length 200 --blind`,** with `scan` or `single`. This gives the record
above an offset, a drift, and gaps of half a second and a minute, and scans it:

    awk '{ gap = (NR > 100000 && NR <= 100050) || (NR > 228000 && NR <= 234000)
           print gap ? "NaN" : $1 + 5000 + int(NR / 1000) }' tmp/record > tmp/station
    tmp/main scan tmp/station --center 1000 --min-length 200 --blind

It says `missing samples: 6050` on standard error, and prints:

    start,end,peak_at,peak,status
    41372,154253,41511,594,finished
    227299,,227406,-1080,interrupted
    247289,251806,247392,3538,finished
    # blind: 0..3099
    # blind: 100000..100050
    # blind: 228000..237099

- **`--center 1000`** takes from each sample the mean of the 1,000 before it, since real sensors sit
  far off zero and drift. `peak` is then the centered value.
- **`--min-length 200`** leaves out each finished tremor whose `end` − `start` + 1 is under 200, and
  standard error counts them. Without it, a one-sample glitch is listed as a tremor that lasts one
  short window.
- **`--blind`** lists the time that wasn't watched, up to but not including each second number.
  That's each gap, and the 3,099 samples that fill the windows at first and after each break.
- **`--bridge`,** 500 by default, is the longest gap that's stepped over. Such a gap counts in
  times, but not in a window or a quiet spell. A longer one is a *break*, which interrupts an open
  tremor, and everything starts afresh after it.
- **`--flat`,** 500 by default, catches a dead sensor. If more lines in a row than that have the
  same number, before any centering, they're all missing, and standard error counts them as
  `flat samples` too. A `NaN` ends such a run.

## Limits, and what to do about them

Only the first two of these get a warning of their own.

- **An offset counts as background,** and can hide every tremor. Use `--center 1000`. Without it,
  standard error says `the record is far off zero` if over three quarters of all the samples that
  are there lie on one side of zero. A drift through zero can escape that warning.
- **If the noise rises during a tremor, that tremor may never end,** and swallows every later one.
  Raise `--release`: 200 was enough for noise that rose by 60%. Standard error says
  `long tremor at 41372: it may hide others` for each listed tremor, of any status, that lasts more
  than 120 × `--long` samples from its start to its last loud one. By default that's an hour.
- **A tremor can hide the next, even a stronger one,** since it's in that one's background.
  `--quiet 3000` joins them in one row.
- **A tremor that grows slowly becomes its own background.** `--long 12000` listed one that grew for
  two minutes, but cuts short some others.
- **A slow swell, such as the ocean's, hides tremors** even with `--center 1000`. `--center 20`
  restores the count, but changes peaks.
- **Centering only follows slow drift.** A sudden jump in the offset looks like a tremor, even
  across a gap, unless that's a break. Ground motion much slower than the window is taken for drift.
- **A gap has to be written as `NaN`.** Lines that are left out shift every later time. A run of
  zeros that's no longer than `--flat` passes for real samples, and so does a dead sensor whose
  number flickers. Either can begin a false tremor that swallows every later one.
- **A sensor that's clipped or truly still can count as missing.** Raise `--flat` if yours can be.
- **A tremor that begins in blind time can be missed or start late,** however long it lasts, and so
  can the rest of an interrupted one. `--blind` shows which times to doubt.
- **A bridged gap may hide a tremor's true peak.** With a large `--bridge`, two tremors on either
  side of a gap may be listed as one.
- **`--min-length` drops real tremors that are as short, and keeps some glitches.** With
  `--center 1000`, a large one shifts the mean and lasts about 1,100 samples. One just before a
  break or the record's end stays too, since only finished tremors are left out.
- **A glitch is still in the samples,** even if its row is left out. It can move a nearby tremor's
  start or end, be its peak, or raise the background and hide it. Two glitches with no whole quiet
  spell between them are one longer tremor.
- **The record has to fit in memory.** Three days take a second or two, and 110 MB to `scan` or 310
  MB for `single`. `--center` adds 100 MB. If every second sample is missing, `--blind` takes five
  seconds and 1.3 GB.
- **The simulation is meant for a few workers,** though it allows 1,000, which take 11 seconds on
  three days. Many slow, stuck or dead ones can take minutes. Each worker on a chunk keeps 8 bytes a
  sample, so 49 that were stuck on one three-day chunk took over 9 GB. Use fewer workers, or a
  smaller `--chunk`.
- **A very large `--long` is slow,** since a worker takes in that many earlier samples for each
  chunk and after each restart. One of a day takes 20 seconds, or minutes on a slow link.

## How it works

The lines become a *series* of the samples that are there, with a mark for each break
(src/recorder.stet, src/record.stet). Windows and quiet spells count *places* in it, while chunks
and all that's printed count *times*.

The *post* (src/post.stet) has the record and the catalog, and gives out chunks. A *worker*
(src/worker.stet, src/job.stet) fetches its chunk with a margin of earlier samples, and scans it on
the guess that no tremor is open. It's then handed the truth, scans again where it was wrong, and
hands on the tremor that it leaves open. The catalog only takes a report that continues it exactly,
so repeats and stale ones are harmless.

A slow chunk is split. A worker that restarts resumes from what's published, and one that stays
silent or keeps restarting loses its work. If the catalog stands still, *backups* try that chunk
too, and whichever worker first adds to the catalog keeps it.

## What's proved

These hold for every record, choice of options and run of simulated faults.

- **The catalog is a single pass's** (src/simulation.stet, src/main.stet). After every tick, it's
  exactly what one pass finds in the samples covered so far, and a finished or interrupted tremor is
  never changed or withdrawn. `single` and `scan` print just that, less the finished tremors under
  `--min-length`, and no warning changes it or a scan's exit code.
- **A scan exits with 0 only if it covered the whole record,** and has then printed the same bytes
  as `single`, apart from `--owners`. Otherwise it exits with 1, and its last line, `# incomplete`,
  says how far it got.
- **The chunks have no gaps or overlaps** (src/plan.stet), and `--owners` prints the one that has
  the tremor's first sample.
- **The tremors are whole** (src/guarantees.stet). Each starts at a trigger, ends at a loud sample
  and has the peak that's described above, and every trigger is inside one or its quiet spell. A
  whole quiet spell or a break lies between any two, and neither lies inside one. A tremor is
  `finished` only if its whole quiet spell was seen, `interrupted` only if a break came first, and
  `unfinished` only if the samples ran out before either. No other list meets these rules.
- **A gap never passes for quiet ground** (src/station_guarantees.stet). A missing sample is never a
  start, an end or a peak, and leaves what was found before it as it was, except that a break
  interrupts the open tremor. `--blind` lists exactly the missing samples and those before the
  windows are full, in whole runs and in order, as far as the scan got.
- **A number is taken as missing exactly if it's in a run that's longer than `--flat`**
  (src/recorder.stet), and writing `NaN` for that run changes nothing in the catalog or the blind
  time.
- **With `--center`, adding the same number to every sample changes nothing** in the catalog.
- **`--min-length` takes out whole rows, and changes no other line**
  (src/selection_guarantees.stet). At 1 it takes out none, and a scan that stops early never drops
  as too short a tremor that `single` lists.
- **Long tremors and records far off zero are picked by just the rules above** (src/selection.stet,
  src/record.stet).
- **Calling a backup takes no chunk from its worker,** and a backup only wins one when the catalog
  grows. A node doesn't change while its machine is down, and a worker that restarts begins afresh.

The proofs are about runs that accept the record, don't panic and can write their output. They begin
once the lines and options have been read, and end just before `main` returns. They take the
definitions of a trigger, a loud sample and a centered sample as given, so they don't say that every
real tremor is listed, or that every row is real. The simulated network never alters a message or
cuts one link for good, and the post loses nothing when it crashes.

Indexes and overflow are checked at run time. The program also checks then that a worker has its
margin, that a tremor doesn't end before it starts, and that the chunk that `--owners` prints was
handed out.

## What's only tested

`stet test --scripts` runs the tests, which include random records under random faults and scans of
three days of samples. Only they check these things:

- A scan finishes, even if all workers are slow, or all but one die, keep restarting, get stuck or
  never hear the post. Workers share the load, and hand on, split and take over chunks as described.
- Triggers, loud samples and centering agree with a separate plain model (src/model.tests).
- The record is read correctly, each option reaches the rule or the simulation, and the exit codes
  are as given.
- Standard error has the right counts, warnings, log and summary, and a scan gives up when it
  should.
- `--min-length` changes neither a scan's chunks nor how far it gets.
- Faults happen as they were asked for, a node sends nothing while it's down, and faults cost only
  the work that's redone and a little memory for each message.
