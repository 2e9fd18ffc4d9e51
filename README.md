# tremors

Catalogs the tremors in a long ground-motion record. Simulated workers divide the record by time,
while messages are lost, repeated and reordered and machines crash. The catalog comes out the same
as from a single pass.

## Running it

A record has one 32-bit integer on each line. For now it has three limits, and nothing warns you
when one is broken:

- **It must be centered on zero.** A sensor's offset counts as background, so tremors are missed,
  and the peaks of the rest include the offset. Adding 2,000 to every sample can hide them all.
- **It must be unbroken.** A run of zeros, as in a gap that was filled, lowers the background. The
  ordinary noise after it then begins a false tremor that may never end, and that swallows every
  later one. Twenty seconds of zeros are enough. A `--floor` at the usual noise prevents that.
- **A tremor that begins before both windows are full can be missed,** however long it lasts, or
  start late. By default that's in the first 3,099 samples.

`stet build` writes the program to tmp/main. In place of a file, `-` reads standard input.

    tmp/main make --samples 300000 > tmp/record    # a made-up record
    tmp/main single tmp/record                     # the catalog, from one pass
    tmp/main scan tmp/record                       # the same catalog, from four workers
    tmp/main scan tmp/record --workers 6 --dead 2 --loss 40 --seed 7 --log
    tmp/main scan tmp/record --deadline 300 --owners

The catalog is CSV. Times count samples from 0, `end` is a tremor's last loud sample, and `peak` is
its strongest one, counting the swings that set it off. So `peak_at` may come before `start`. The
three full runs print:

    start,end,peak_at,peak,status
    41372,154250,41737,595,finished
    227299,230977,227406,-1079,finished
    247288,251804,247392,3550,finished

The last run is cut short in the middle of a tremor. `--owners` adds the chunk that it belongs to:

    start,end,peak_at,peak,status,chunk
    41372,,41737,595,unfinished,0..60000
    # incomplete: this covers only the first 121000 of 300000 samples

`scan` also prints a summary on standard error, and `--log` tells of each crash, each chunk that's
given out or moved for standing still, each tremor that one worker sends to another, and each that's
published. The same `--seed` repeats a run exactly. `scan --help` lists the options for the detector
and the faults.

The exit code is 0 for a catalog of the whole record, 1 if the scan stopped early, 2 for a bad
option or record, 3 if the output couldn't be written, and 141 if its reader went away.

Three days at 100 samples a second take about a second and 110 MB to `scan`, or 400 MB for `single`.
`--workers` allows 1 to 1,000, but the simulation is meant for a few. With 100 it takes several
seconds, and with 1,000 it can take minutes if many are slow or dead. A worker takes in the whole
margin for each chunk, and again after each restart, so a `--long` of a day takes 20 seconds, or
minutes on a slow link. Each worker on a chunk has its own copy of the samples, at 12 bytes each, so
hundreds of stuck workers with a chunk or a margin of many millions can run out of memory.

## How it works

**A tremor** begins when the mean strength of the last 100 samples is over 300% of the mean of the
3,000 before them. It stays loud while it's over 150% of that same background, and has ended after
500 quiet samples in a row. Each of those numbers is an option, and the arithmetic is exact.

**Its peak** is the first of the strongest samples from the beginning of the short window that set
off the trigger, `start` − `--short` + 1, to its last loud sample. That may be in an earlier chunk
than the one that owns the tremor. If `--quiet` is shorter than `--short`, the window may reach into
the tremor before, and the two may share a peak.

**The post** (src/post.stet) has the record and the catalog, and gives chunks to idle workers.

**A worker** (src/worker.stet, src/job.stet):

1. Fetches its chunk, with the margin of earlier samples that the windows need.
2. Scans it a block at a time, guessing that no tremor is open at the start. Each block gives a
   *leg*: the tremor that was open going in, those that ended, and the one that's open coming out.
3. Is handed the truth by the worker before it, or by the post if that message is lost. If the guess
   was wrong, it scans again until it meets a leg that it had entered in the right state.
4. Reports its legs to the post, and hands the open tremor to the next worker.
5. Offers the later half of what's left if the chunk is slow, and the post gives that to an idle
   worker.

The catalog takes a leg only if it begins just where the catalog ends, with the same open tremor. So
repeats, stale reports and two workers on one chunk are all harmless. A worker that restarts has
forgotten everything, and resumes from what's published. One that stays silent loses its chunks.
One that keeps restarting without progress loses the chunk that the catalog is waiting for.

**If the catalog stands still,** the post also gives that chunk to *backups*, which are workers that
have lately been quick, or are untried. Its own worker carries on, and whichever adds to the catalog
first has the chunk from then on. So a worker that's stuck, or never hears the post, usually holds
up a chunk for about 200 ticks, and one that's only slow keeps it unless another is quicker.

## What's proved

For every record, rule, division and run of simulated faults:

- After every tick, the post's catalog is exactly what a single pass finds in the samples that it
  covers, and a run is called finished only if that's all of them. src/single_pass.stet defines the
  pass.
- A finished tremor is never changed or withdrawn.
- In that pass, every tremor starts at a trigger and ends at a loud sample, and every trigger is
  inside a listed tremor or its quiet spell. A whole quiet spell lies between any two tremors, and
  none lies inside one. A peak is the first of the strongest samples from the beginning of the
  trigger's short window to the last loud sample, so it's never weaker than the mean shaking that
  set the tremor off. A tremor has an end only if its whole quiet spell was seen, and is unfinished
  only if the samples ran out first. No other list of starts, ends and peaks meets all of that
  (src/guarantees.stet).
- `single` and `scan` print exactly that catalog, with its `finished` and `unfinished` marks
  (src/printout.stet). So a scan that succeeds prints the same bytes as `single`, apart from
  `--owners`. One that stops early exits with 1, and ends with the `# incomplete` line, which says
  how far it got.
- The chunks have no gaps or overlaps, and `--owners` prints the one that has the tremor's first
  sample, whether or not the tremor is finished.
- Calling a backup takes no chunk from its worker, and a chunk is only moved for standing still when
  the catalog grows.
- A node doesn't change while its machine is down, and a restart replaces a worker with a new one.

Where the proofs stop:

- They're about runs that don't panic and whose output could be written, and they don't say that a
  scan ever finishes.
- They start from the samples and the rule as they were read, and end just before `main` returns the
  exit code.
- The guarantees and the pass share one definition of a trigger and of a loud sample.
- The simulated network never alters a message, and the post loses nothing that it has saved.

## What's only tested

- That a scan finishes, even if all workers are slow, or all but one die, keep restarting, get stuck
  or never hear the post. That workers share the load, and that handoffs, splits and backups happen.
  The tests run random records under random faults. Scripts scan three days of samples, and count
  the ticks for a day with one slow worker.
- The definitions of a trigger and a loud sample. Both the catalog after each tick and the command's
  output are compared with a separate plain model.
- Reading the record, that each option reaches the rule or the simulation, and the exit codes.
- That faults happen as they were asked for, and that a node sends nothing while it's down.
- When a scan gives up, and what the log and the summary say.
- That faults cost only the work that's redone, and a little memory for each message.

## What's checked at run time

Indexes, overflow, that a worker has the margin for each block that it scans, and, with `--owners`,
that a published tremor's chunk was handed out.
