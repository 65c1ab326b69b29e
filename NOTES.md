# Notes

## Open questions about the spec
- **How much of a pixel does a narrow beam expose?** The spec doesn't say where in a pixel the beam
  sits, so every spot in a pixel is charged the pixel's whole dwell. That can overcount, and never
  undercounts. The beam is taken to be shuttered during setup and turnarounds.
- **Is beam time an allowance or a deadline?** It's an allowance that only scans use up. A caller
  whose shift ends at a fixed time can give that too, with `until`, and then a scan has to fit both.
- **Does each spot have its own limit?** The sample has one, and the caller can give any rectangle a
  lower one.
- **Does the survey count?** It counts as exposure, even where it gave no reading, but not as beam
  time, since it was taken before the session.

## Rules that must always hold
1. No scan is approved that takes longer than the time I have left, counting every row's turnaround.
2. No scan is approved that takes any spot of my sample past its exposure limit, counting the survey
   and every scan that overlaps it.
3. A scan that I abort still counts, in time and exposure, for the rows that it exposed.
4. A cell that wasn't measured is never treated as a reading of zero.
5. The map covers my whole sample once, and gives each spot the finest step really measured there.
6. What the server has confirmed survives a dropped connection or a crash, and no scan is charged
   twice.
7. Nobody can see or change my session without its token.
