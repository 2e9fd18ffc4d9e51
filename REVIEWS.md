# Reviews

## 2027-01-09, of d3302de

**No bug found.**

### What was tried

- About 127,000 runs of `single` and `scan`, compared with a model written for this review. They
  had random rules, gaps, ties, 32-bit extremes, `--center`, `--min-length`, chunks, faults and
  deadlines. The rows, owners, blind time, counts and logged publications all agreed.
- README.md's examples. Empty and odd input, CR LF, a byte order mark, a link, a folder, a record
  cut short or given twice, the catalog piped back in, and a full or closed output.
- About 70 runs on one or three days of samples, with extreme chunks, blocks, windows, gaps and
  faults. None panicked, and those that stopped early said so. The slow ones are in item 7.
- NOTES.md's 24,000 ticks, in about 1,000 runs over slowdowns and seeds. The most was 15,147.

### For the owner to decide

README.md or NOTES.md names each of these gaps, or one like it. They could still hurt a user, so the
worst come first. All exit with 0. `record` is from `make --samples 300000`, and has three tremors,
which start at 41372, 227299 and 247288. Lines count from 1.

1. **A flat stretch swallows every later tremor.** With lines 10001 to 14000 set to 0, the only row
   is `14023,,247392,3550,unfinished`, and `--blind` doesn't list the stretch. README.md warns only
   of zeros, but with `--center 1000` a sensor that's stuck at any value can do it: add 5,000 to
   every sample, and hold those lines at 5017. Should a flat stretch be reported, or count as a gap?
2. **A glitch that's left out can hide a real tremor.** With line 40000 set to 300000 and
   `--min-length 200`, the 19-minute tremor at 41372 is gone. So is the glitch's row, which was the
   catalog's only clue. Should the time after it count as blind?
3. **A glitch near a real tremor changes its row,** even with `--min-length 200`. For
   `227299,230977,227406,-1079`, a 30000 on line 226900 gives `226899,230977,226899,30000`, and one
   on line 231300 gives `227299,231398,231299,30000`. README.md warns of the peak, but not of the
   start or the end.
4. **Without `--center`, an offset gives an empty catalog,** and no warning. Add 2,000 to every
   sample. Should a record that's far off zero be reported?
5. **Gaps lose tremors and peaks.** `NaN` on lines 40001 to 40501, five seconds, loses the whole
   tremor at 41372..154250, though `--blind` ends at 43600. `NaN` on lines 247301 to 247800 turns
   the peak of 3550 into 1947, in a row that's still `finished`. Should such a row be marked?
6. **False rows remain with the options that README.md suggests,** `--center 1000` and
   `--min-length 200`.
   - Together they keep a 20000 on line 200000, as `199999,201008,199999,20000,finished`.
   - With `--min-length 200` alone, a 30000 there stays if the next 100 lines are `NaN`.
   - Adding 500 from line 200001 on gives `200005,201024,200004,528,finished`.
   - A file that's cut inside a number gives a tremor. Take the first 200,000 lines, add 5,000 to
     each and drop the last 3 bytes: the last row is `199999,,199999,-4950,unfinished`. Should a
     last line with no line end be reported?
7. **Stuck workers cost far more than dead ones.** README.md says that 100 workers take several
   seconds. On three days, `--workers 100 --slow 90 --slowdown 100000` took two minutes and 2.4
   million ticks, while `--workers 100 --slow 0 --dead 99` took a second and 67,162. On one day,
   `--slow 4 --slowdown 10000` took two minutes, and `--chunk 1` took 97 seconds. Their catalogs
   were right.

## 2027-01-09, of 015e188

**No bug found.** The code is the same as in the review above, so this one looked elsewhere.

### What was tried

- About 48,000 scans with random faults and at least one good worker. In those that finished, the
  catalog was `single`'s, and the log agreed with the summary, the owners and the tremors that were
  handed on. All 30,000 with up to `--loss 50`, `--delay 30`, `--crashes 100` and `--downtime 150`
  finished. Of those that could draw harsher faults, 504 gave up with exit code 1. In the 24 of them
  that were looked at, machines crashed often on a slow or lossy link, as NOTES.md allows.
- Work being passed around for good, with 1 to 16 workers and up to `--loss 97` or `--delay 20000`.
  With no crashes, every scan finished.
- A pipe or a FIFO that stalls for two minutes, a connection that's reset, a file that's replaced or
  emptied while it's read, signals, a slow reader, closed streams, and odd options and file names.
  Each gave the right catalog or a failing exit code.
- A month of samples, times past 2^32, 4.6 million rows, and README.md's costs for three days.
- Ground motion that `make` doesn't produce, which gave items 1 to 4 below.

### For the owner to decide

These follow from the rule as README.md gives it, and `scan` and `single` agree on items 1 to 4.
All exit with 0, and the worst come first. Items 1 to 4 give no warning, `--blind` doesn't list the
time, and `--center 1000 --min-length 200` doesn't help. `record` is as above. `day` is from
`make --samples 8640000`, and has 106 tremors. Each input is an awk program.

1. **If the noise rises during a tremor, that tremor swallows every later one.** On `day`,
   `{ print (NR > 100000 ? int($1 * 1.6) : $1) }` leaves one row, `41372,,4858864,-11080,unfinished`.
   So does noise that doubles over 20 minutes, as it might in a storm. The same step at line 160000,
   between two tremors, leaves all 106. NOTES.md says that the background is held, but not that it
   can cost this. Should a tremor that stays open for hours be reported?
2. **A tremor that grows slowly is never listed, however long it then lasts.** On `record`, this one
   takes two minutes to reach 20 times the noise and stays there for six, and gets no row:
   `{ f = (NR - 170000) / 12000; print (f < 0 || NR > 220000) ? $1 : int($1 * (1 + 19 * (f > 1 ? 1 : f))) }`.
   With 6000 in place of 12000 it's listed. README.md says only that not every real tremor is proved
   to be listed. Should it give this limit?
3. **A tremor can hide a stronger one that follows it.** NOTES.md warns only of "a much weaker one".
   On `record`, this is a one-minute tremor, seven quiet seconds, and seven minutes at twice the
   strength: `{ print $1 * (NR > 170000 && NR <= 176000 ? 10 : NR > 176700 && NR <= 220000 ? 20 : 1) }`.
   Only the first is listed, as `170020,176093,172998,-400,finished`. Without the first, the second
   is `176712,220094,176840,-800,finished`. Should the time just after a tremor count as blind?
4. **A slow swell hides tremors, even with `--center 1000`.** On `day`, a six-second wave such as
   the ocean makes, `{ print $1 + int(300 * sin(NR * 6.283185 / 600)) }`, leaves 61 rows. With
   `--center 20` there are 106 again, though the peaks change. Should README.md say so?
5. **`--min-length 200` keeps some glitches,** as README.md warns. On `record`, a 30000 on lines
   200000 and 200500 gives `199999,200598,199999,30000,finished`. The first alone stays as
   `interrupted` if lines 200551 to 201100 are `NaN`, though 451 quiet samples had followed its last
   loud one. That's the open question in NOTES.md.
6. **Dozens of stuck workers can use up memory,** where README.md says hundreds. On three days,
   `--workers 50 --slow 49 --slowdown 1000000000 --chunk 25920000 --block 25920000 --crashes 0` took
   9.4 GB. Its catalog was right.
