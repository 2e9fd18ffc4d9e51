# tremors

Catalogs the tremors in a long ground-motion record. Simulated workers divide the record by time,
while messages are lost, repeated and reordered and machines crash. The catalog comes out the same
as from a single pass.

## Running it

A record has one 32-bit integer on each line, or `NaN` for a sample that's missing.

`stet build` writes the program to tmp/main. In place of a file, `-` reads standard input.

    tmp/main make --samples 300000 > tmp/record    # a made-up record
    tmp/main single tmp/record                     # the catalog, from one pass
    tmp/main scan tmp/record                       # the same catalog, from four workers
    tmp/main scan tmp/record --workers 6 --dead 2 --loss 40 --seed 7 --log
    tmp/main scan tmp/record --deadline 300 --owners

The catalog is CSV. Times count samples from 0, `end` is a tremor's last loud sample, and `peak` is
its strongest one, counting the swings that set it off. So `peak_at` may come before `start`. The
three full runs print:

    start,end,peak_at,peak,status
    41372,154250,41737,595,finished
    227299,230977,227406,-1079,finished
    247288,251804,247392,3550,finished

The last run is cut short in the middle of a tremor. `--owners` adds the chunk that it belongs to:

    start,end,peak_at,peak,status,chunk
    41372,,41737,595,unfinished,0..60000
    # incomplete: this covers only the first 121000 of 300000 samples

### A station's record

Real sensors sit far off zero and drift, which hides tremors, so **use `--center 1000`.** It takes
from each sample the mean of the 1,000 before it, and `peak` is then the centered value. This gives
the record above an offset, a drift, and gaps of half a second and a minute, and scans it:

    awk '{ gap = (NR > 100000 && NR <= 100050) || (NR > 228000 && NR <= 234000)
           print gap ? "NaN" : $1 + 5000 + int(NR / 1000) }' tmp/record > tmp/station
    tmp/main scan tmp/station --center 1000 --blind

It says `missing samples: 6050` on standard error, and prints:

    start,end,peak_at,peak,status
    41372,154253,41511,594,finished
    227299,,227406,-1080,interrupted
    247289,251806,247392,3538,finished
    # blind: 0..3099
    # blind: 100000..100050
    # blind: 228000..237099

A gap of up to `--bridge` samples, 500 by default, is stepped over: it counts in times, but not in a
window or a quiet spell. A longer one is a *break*. A tremor that's open there is `interrupted` and
has no end, and everything starts afresh after it. `--blind` lists the time that wasn't watched,
from the first number up to but not including the second. That's each gap, and the 3,099 samples
that the windows take to fill at the beginning and after each break. `single` takes the same three
options.

A dead or stuck sensor makes a gap too. When more than `--flat` lines in a row, 500 by default, have
the same number before any centering, all of them are missing, exactly as if they read `NaN`. A
`NaN` ends such a run. With `single` or `scan`, they count in `missing samples`, and standard error
also says how many they are, as in `flat samples: 4000`. **A sensor that's clipped or truly still
for that long counts as missing too,** so raise `--flat` if yours can be.

Without `--center`, an offset counts as background, and adding 2,000 to every sample can hide every
tremor. So if more than three quarters of the samples that are there lie on the same side of zero,
standard error says `the record is far off zero: use --center`. A 0 lies on neither side, and the
whole record is counted, even if a scan stops early.

These limits remain, and nothing warns you of them:

- **A drift through zero can escape that warning,** and still hide tremors.
- **Centering only follows slow drift.** A sudden jump in the offset looks like a tremor, even
  across a gap, unless that's a break. Ground motion much slower than the window is taken for drift.
- **A gap should be written as `NaN`.** Lines that are left out shift every later time. A run of
  zeros that's no longer than `--flat` is taken for real samples, and so is a dead sensor whose
  number flickers. Either can begin a false tremor that swallows every later one.
- **A tremor that begins in blind time can be missed,** however long it lasts, or start late. So can
  the rest of an interrupted one, since its own shaking is the background after the break.
- **Nothing is known of the ground in a bridged gap.** A tremor's true peak may have been there, and
  with a large `--bridge`, two tremors on either side of a gap may be listed as one.

### Glitches

A one-sample glitch from the digitizer is cataloged as a tremor that lasts one short window, so
**use `--min-length 200`** with `single` or `scan`. It leaves out each finished tremor that lasts
fewer than 200 samples. That's `end` − `start` + 1, so a lull or a bridged gap inside it counts.

    awk '{ print NR == 200000 ? 30000 : $1 }' tmp/record > tmp/glitchy
    tmp/main scan tmp/glitchy --min-length 200

This prints the first catalog above, without the false row `199999,200098,199999,30000,finished`,
and says `short tremors left out: 1` on standard error. The option only chooses which rows are
listed, and it has these limits:

- **A real tremor that's that short goes too.**
- **With `--center 1000`, a large glitch stays.** It shifts the mean, and so lasts about 1,100
  samples.
- **An `interrupted` or `unfinished` tremor always stays,** since nobody knows how long it lasted.
  So a glitch just before a break, or just before the samples run out, is still listed.
- **The glitch is still in the samples.** Near a real tremor it moves the start or the end, and it
  can be the peak. It can also raise the background and hide a tremor. Two glitches with no whole
  quiet spell between them are one longer tremor.

### Tremors that get lost

The background is held while a tremor lasts, so if the noise rises meanwhile, that tremor may never
end, and swallows every later one. With the samples after line 100000 multiplied by 1.6, the 106
rows of the day from `make --samples 8640000` become one. **`--release 200` brought back all 106.**

Real tremor can last that long, so the row stays, with a warning. For each listed tremor, of any
status, that lasts more than 120 × `--long` samples, an hour by default, `single` and `scan` say
`long tremor at 41372: it may hide others` on standard error. That gives its start, and it's
measured from there to its last loud sample, as for `--min-length`.

Tremors are also missed in these ways, and nothing warns you of them:

- **A tremor can hide the next, even a stronger one,** since it's in that one's background. One hid
  a tremor twice as strong that began seven seconds after it. `--quiet 3000` joins them in one row.
- **A tremor that grows slowly becomes its own background.** One that took two minutes to reach 20
  times the noise got no row. `--long 12000` lists it, but cuts short some others.
- **A slow swell counts as background.** A six-second ocean swell left 61 of the day's 106, even
  with `--center 1000`. `--center 20` restores the count, but changes peaks.

### Faults, exit codes and costs

`scan` also prints a summary on standard error, and `--log` tells of each crash, each chunk that's
given out or moved for standing still, each tremor that one worker sends to another, and each that's
published, unless it's left out. The same `--seed` repeats a run exactly. `scan --help` lists the
options for the detector and the faults.

The exit code is 0 for a catalog of the whole record, 1 if the scan stopped early, 2 for a bad
option or record, 3 if the output couldn't be written, and 141 if its reader went away.

Three days at 100 samples a second take about a second and 110 MB to `scan`, or 310 MB for `single`.
With gaps and all three options they take about two seconds, and `--center` adds 100 MB. If every
second sample is missing, `--blind` takes five seconds and 1.3 GB to list them.

`--workers` allows 1 to 1,000, but the simulation is meant for a few. On three days, 100 workers
take about 3 seconds and 1,000 about 11, with the default faults. Stuck workers cost far more:

- **Time.** `--workers 100 --slow 90 --slowdown 100000` took 104 seconds on three days. With 1,000
  workers it can also take minutes if many are slow or dead.
- **Memory.** Each worker on a chunk keeps its own totals, at 8 bytes a sample of the chunk and its
  margin. That's 200 MB each for one three-day chunk, and 49 that were stuck on one took over 9 GB.
  So a few dozen can run out of memory.

A worker takes in the whole margin for each chunk, and again after each restart, so a `--long` of a
day takes 20 seconds, or minutes on a slow link.

## How it works

**A tremor** begins when the mean strength of the last 100 samples is over 300% of the mean of the
3,000 before them. It stays loud while it's over 150% of that same background, and has ended after
500 quiet samples in a row. Each of those numbers is an option, and the arithmetic is exact.

**Its peak** is the first of the strongest samples from the beginning of the short window that set
off the trigger, `start` − `--short` + 1, to its last loud sample. That may be in an earlier chunk
than the one that owns the tremor. If `--quiet` is shorter than `--short`, the window may reach into
the tremor before, and the two may share a peak.

**The series** (src/record.stet) is what the detector reads. It's made as the record is read, and
has each sample that's there, centered if that was asked for, and one mark for each break. Windows
and quiet spells count *places* in it, while chunks and all that's printed count times. Flat
stretches become gaps on the way in (src/recorder.stet), and blind time is read from the series
(src/blind.stet), so the workers have no part in either.

**The post** (src/post.stet) has the record and the catalog, and gives chunks to idle workers. It
tells them where each margin starts, which may be many gaps back.

**A worker** (src/worker.stet, src/job.stet):

1. Fetches its chunk, with the margin of earlier samples that the windows need.
2. Scans it a block at a time, guessing that no tremor is open at the start. Each block gives a
   *leg*: the tremor that was open going in, those that ended, and the one that's open coming out.
3. Is handed the truth by the worker before it, or by the post if that message is lost. If the guess
   was wrong, it scans again until it meets a leg that it had entered in the right state.
4. Reports its legs to the post, and hands the open tremor to the next worker.
5. Offers the later half of what's left if the chunk is slow, and the post gives that to an idle
   worker.

The catalog takes a leg only if it begins just where the catalog ends, with the same open tremor. So
repeats, stale reports and two workers on one chunk are all harmless. A worker that restarts has
forgotten everything, and resumes from what's published. One that stays silent loses its chunks.
One that keeps restarting without progress loses the chunk that the catalog is waiting for.

**If the catalog stands still,** the post also gives that chunk to *backups*, which are workers that
have lately been quick, or are untried. Its own worker carries on, and whichever adds to the catalog
first has the chunk from then on. So a worker that's stuck, or never hears the post, usually holds
up a chunk for about 200 ticks, and one that's only slow keeps it unless another is quicker.

**Short tremors** stay in the post's catalog, and are only left out as it's printed
(src/selection.stet), so `--min-length` changes nothing that the nodes do.

## What's proved

These hold for every record, choice of options and run of simulated faults.

**The catalog** (src/single_pass.stet, src/printout.stet)

- After every tick, the post's catalog is exactly what a single pass finds in the samples covered so
  far. A finished or interrupted tremor is never changed or withdrawn.
- `single` and `scan` print exactly that catalog, less the finished tremors that are shorter than
  `--min-length`.
- A scan exits with 0 only if it covered the whole record, and has then printed the same bytes as
  `single`, apart from `--owners`. One that stops early exits with 1, and its last line,
  `# incomplete`, says how far it got.
- The chunks have no gaps or overlaps, and `--owners` prints the one that has the tremor's first
  sample, whether or not the tremor is finished.

**The tremors,** before any are left out for `--min-length` (src/guarantees.stet)

- Every tremor starts at a trigger and ends at a loud sample, and every trigger is inside a tremor
  or its quiet spell.
- A whole quiet spell or a break lies between any two tremors, and neither lies inside one.
- A peak is the first of the strongest samples, from the short window that set the tremor off to its
  last loud sample. So it's never weaker than that window's mean.
- A tremor is `finished` only if its whole quiet spell was seen, `interrupted` only if a break came
  first, and `unfinished` only if the samples ran out before either.
- No other list of starts, ends and peaks meets these four rules.

**Gaps and offsets** (src/station_guarantees.stet, src/recorder.stet)

- A sample is taken as missing exactly if it's one of more than `--flat` in a row with the same
  number. Writing `NaN` for such a stretch changes nothing in the catalog or the blind time.
- A missing sample is never a start, an end or a peak, and never counts toward a quiet spell. A gap
  leaves what was found before it as it was, except that a break interrupts the open tremor. It can
  still hide a peak or a later tremor, as "A station's record" warns.
- `--blind` lists exactly the missing samples and those before the windows are full, in whole runs
  and in order, as far as the scan got.
- With `--center`, adding the same number to every sample changes nothing in the catalog.

**Short tremors** (src/selection_guarantees.stet)

- `--min-length 1` leaves out nothing. A higher one takes out whole rows, and changes no other line.
  That a scan also makes the same chunks and gets just as far is only tested.
- A tremor is only left out once its whole quiet spell has been seen. So even a scan that stops
  early never drops as too short a tremor that `single` lists.

**The warnings** (src/selection.stet, src/record.stet)

- A tremor is picked as long exactly if it's listed and lasts more than 120 × `--long` samples. A
  record is judged far off zero exactly if it isn't centered, and more than three quarters of the
  samples that are there lie on one side. That standard error then says so is only tested.
- No warning changes the catalog, or a scan's exit code.

**The nodes** (src/post.stet, src/simulation.stet)

- Calling a backup takes no chunk from its worker, and a backup only wins a chunk when the catalog
  grows. When else a chunk moves, as from a silent or restarting worker, is only tested.
- A node doesn't change while its machine is down, and a worker that restarts begins afresh.

**Where the proofs stop**

- They don't say that a scan ever finishes. They're about runs that accept the record, don't panic
  and can write their output.
- They begin once the lines have been read and handed to the recorder, and the options to the
  detector. They end just before `main` returns the exit code.
- They take the definitions of a trigger, a loud sample and a centered sample as given. So they
  don't say that every real tremor is listed, or that every row is a real tremor.
- The simulated network never alters a message, and the post loses nothing when it crashes.

## What's only tested

- That a scan finishes, even if all workers are slow, or all but one die, keep restarting, get stuck
  or never hear the post. That workers share the load, and that handoffs, splits and backups happen.
  The tests run random records under random faults. Scripts scan three days of samples, with and
  without gaps, and count the ticks for a day with one slow worker.
- The definitions of a trigger, a loud sample and a centered one. Both the catalog after each tick
  and the command's output are compared with a separate plain model.
- Reading the record, the messages that count its missing and flat samples and the tremors that were
  left out, that each option reaches the rule or the simulation, and the exit codes.
- That each warning is printed once, and a long tremor's with its start, even if a scan stops early.
- That faults happen as they were asked for, and that a node sends nothing while it's down.
- When a scan gives up, and what the log and the summary say, including that the log doesn't publish
  a tremor that's left out.
- That faults cost only the work that's redone, and a little memory for each message.

## What's checked at run time

Indexes, overflow, that a worker has the margin for each block that it scans, that a tremor doesn't
end before it starts, and, with `--owners`, that a published tremor's chunk was handed out.
