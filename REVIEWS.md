# Reviews

## 2027-01-09, of d3302de

**No bug found.**

### What was tried

- About 127,000 runs of `single` and `scan`, compared with a model written for this review. They
  had random rules, gaps, ties, 32-bit extremes, `--center`, `--min-length`, chunks, faults and
  deadlines. The rows, owners, blind time, counts and logged publications all agreed.
- README.md's examples. Empty and odd input, CR LF, a byte order mark, a link, a folder, a record
  cut short or given twice, the catalog piped back in, and a full or closed output.
- About 70 runs on one or three days of samples, with extreme chunks, blocks, windows, gaps and
  faults. None panicked, and those that stopped early said so. The slow ones are in item 7.
- NOTES.md's 24,000 ticks, in about 1,000 runs over slowdowns and seeds. The most was 15,147.

### For the owner to decide

README.md or NOTES.md names each of these gaps, or one like it. They could still hurt a user, so the
worst come first. All exit with 0. `record` is from `make --samples 300000`, and has three tremors,
which start at 41372, 227299 and 247288. Lines count from 1.

1. **A flat stretch swallows every later tremor.** With lines 10001 to 14000 set to 0, the only row
   is `14023,,247392,3550,unfinished`, and `--blind` doesn't list the stretch. README.md warns only
   of zeros, but with `--center 1000` a sensor that's stuck at any value can do it: add 5,000 to
   every sample, and hold those lines at 5017. Should a flat stretch be reported, or count as a gap?
2. **A glitch that's left out can hide a real tremor.** With line 40000 set to 300000 and
   `--min-length 200`, the 19-minute tremor at 41372 is gone. So is the glitch's row, which was the
   catalog's only clue. Should the time after it count as blind?
3. **A glitch near a real tremor changes its row,** even with `--min-length 200`. For
   `227299,230977,227406,-1079`, a 30000 on line 226900 gives `226899,230977,226899,30000`, and one
   on line 231300 gives `227299,231398,231299,30000`. README.md warns of the peak, but not of the
   start or the end.
4. **Without `--center`, an offset gives an empty catalog,** and no warning. Add 2,000 to every
   sample. Should a record that's far off zero be reported?
5. **Gaps lose tremors and peaks.** `NaN` on lines 40001 to 40501, five seconds, loses the whole
   tremor at 41372..154250, though `--blind` ends at 43600. `NaN` on lines 247301 to 247800 turns
   the peak of 3550 into 1947, in a row that's still `finished`. Should such a row be marked?
6. **False rows remain with the options that README.md suggests,** `--center 1000` and
   `--min-length 200`.
   - Together they keep a 20000 on line 200000, as `199999,201008,199999,20000,finished`.
   - With `--min-length 200` alone, a 30000 there stays if the next 100 lines are `NaN`.
   - Adding 500 from line 200001 on gives `200005,201024,200004,528,finished`.
   - A file that's cut inside a number gives a tremor. Take the first 200,000 lines, add 5,000 to
     each and drop the last 3 bytes: the last row is `199999,,199999,-4950,unfinished`. Should a
     last line with no line end be reported?
7. **Stuck workers cost far more than dead ones.** README.md says that 100 workers take several
   seconds. On three days, `--workers 100 --slow 90 --slowdown 100000` took two minutes and 2.4
   million ticks, while `--workers 100 --slow 0 --dead 99` took a second and 67,162. On one day,
   `--slow 4 --slowdown 10000` took two minutes, and `--chunk 1` took 97 seconds. Their catalogs
   were right.
