# Notes

## Open questions about the spec

- **What exactly is "outgrows the background level"?** We compare the mean of the absolute samples
  in a short window with the mean in the long window just before it. That takes the samples to be
  centered on zero, so a sensor's constant offset has to be removed first. If it isn't, tremors are
  missed with no warning: adding 2,000 to every sample of a made-up record hides all 37 of them.
- **Does a tremor count toward its own background?** We say no, and hold the background at the level
  it had when the tremor began. Otherwise hours of steady tremor would be cataloged as a few
  seconds. The price is that a lasting rise in the noise, as after a gap that was filled with zeros,
  is one tremor that never ends. Twenty seconds of zeros are enough, and it swallows every later
  tremor. Setting a floor at the station's usual noise prevents that.
- **Do the samples that set off the trigger belong to the tremor?** We say no: it starts at the
  sample where the short window passes the threshold. So a quake whose first swing is its strongest
  can get too low a peak. On noise of 13, the swings 1000, -900, 800, -700 have a peak of 800. The
  alternative is to look for the peak from the start of that window.
- **Should the catalog say what it couldn't look at?** We say no. A tremor that begins before both
  windows are full may be missed whole, however long it lasts, and the exit code is still 0.
- **Is a last line with no line end a whole sample?** We say yes, since many files end that way. So
  a record that was cut off inside its last number is read with the wrong last sample.
- **Is the quiet spell part of the tremor?** We say no. A tremor's end is its last loud sample, and
  its peak is never after that.
- **Does the chunk that owns a tremor have to publish it?** We say no. The worker that sees the end
  reports it, and the monitoring post files it under the chunk that has its first sample.
- **Can a link fail for good?** We say no, and read "some messages get through" in rule 6 as true of
  every link, in both directions, which is how the simulated network behaves. A worker that's always
  heard but never hears the post would keep its chunk, and the scan would give up and say so.
- **Should a stuck worker that stays in touch lose its chunk?** We say no, and wait for it. So with
  `--slowdown 100000 --crashes 0` the scan gives up while three workers are idle. The alternative,
  which would cover a failed link too, is to move a chunk that has stood still for too long.
- **Is there a most workers?** The spec says "several", and we set no limit. Thousands can take
  minutes, and many millions can run out of memory.

## Rules that must always hold

1. The catalog is what one pass over the samples would give, however the record was divided and
   whatever failed on the way.
2. No tremor is listed twice or in pieces, and its peak is its strongest sample.
3. A tremor is given an end only after its whole quiet spell has been seen. Otherwise it's marked
   unfinished.
4. A finished tremor that has been published is never changed or withdrawn, even by a restart.
5. Every tremor belongs to exactly one chunk, the one that has its first sample.
6. Given time, the scan finishes, as long as some messages get through and some worker keeps
   running. If it stops early, the catalog says so.

## Other rules

- No tremor can begin until both windows are full, so one in the first 3,099 samples (by default) is
  missed or starts late.
- Shaking that exactly equals a threshold doesn't pass it. The background is never taken as less
  than `--floor`.
- Just after a tremor, the background window still holds it, so a much weaker one can be hidden.
- An unfinished tremor's peak is the strongest sample up to its last loud one so far.
- A blank line in a record is refused, since a missing sample would shift every later time. Spaces
  around a sample and CR LF are allowed.
- A scan gives up when the catalog has stood still for `--give-up` ticks. That can happen to one
  that would finish in the end, as when machines seldom outlive a round trip.
- A block is never split, so a slow worker that stays in touch is waited for on its last one.
- The unpublished chunks number at most twice the workers, apart from splits of the earliest. One
  worker may hold all of them.
- A worker may lose its chunks after 100 ticks of silence.
- After three restarts with no progress, the chunk that the catalog is waiting for goes to a worker
  that has been up longer. That compares the workers' clocks, which the simulation keeps in step.
- `--dead` workers are the lowest numbered and die by tick 100. `--slow` ones are the highest.
- The post crashes as often as a worker does, but always comes back, with all that it knew.
