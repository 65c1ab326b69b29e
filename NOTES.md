# Notes

## Open questions about the spec
None.

## Rules that must always hold
1. No scan is approved that takes longer than the time I have left, counting every row's turnaround.
2. No scan is approved that takes any spot of my sample past its exposure limit, counting the survey
   and every scan that overlaps it.
3. A scan that I abort still counts, in time and exposure, for the rows that it exposed.
4. A cell that wasn't measured is never treated as a reading of zero, or given any other reading
   that wasn't taken.
5. The map covers my whole sample once, and gives each spot the finest step really measured there.
6. What the server has confirmed survives a dropped connection or a crash, and no scan is charged
   twice.
7. Nobody can see or change my session without its token.
8. A gap in a goal's ground, beside a pixel that's promising for that goal, gets proposed, within
   the time and its exposure limit. A finer pixel counts if its cell has no reading at the survey's
   step.
9. A default threshold that's accepted for a goal is reached by a pixel of the survey that's in the
   goal's ground and meets its conditions.
10. `lacking=patches` means that no promising ground is left to refine at that step.
11. No proposed scan ever touches ground that I've skipped.
12. A goal keeps to its own ground. It finds promise only there, and only from a pixel that meets
    all of its conditions, though that may be the pixel across a boundary. Readings outside that
    ground make no difference to what it finds, or to its default threshold.
13. The scans of one proposal don't overlap, and together they fit its time, margins included.
14. When not everything fits, ground that's worth far more for its time comes first, whether it
    stands alone or lies inside other wanted ground. The rest gets what's left over.
15. If a scan for each grain would fit the time, pixels and scans that I have left, then no proposal
    takes the pixels that a grain still needs.
16. A margin never costs me ground. Each scan holds all that it would have held without one, and
    reaches no farther past that than the rounded margin, so `margin=0` is the same as none. Margins
    leave the session enough time and pixels for the promising ground that waits for a later round
    at that step. If there's too little for it anyway, there's no margin.

## Other rules

### Charges
- Every spot in a pixel is charged the pixel's whole dwell, which can overcount and never
  undercounts. The beam is taken to be shuttered during setup and turnarounds.
- Beam time is an allowance that only approved scans use up. The survey counts as exposure, even
  where it gave no reading, but not as beam time. Aborting it gives back the exposure of the rows
  that you say weren't exposed, so if only the upload failed, give all its rows.
- An aborted scan pays for its setup even if it exposed no row, and takes no more rows afterward.
- A zone can be added where its limit has already been passed. Those spots then get no more beam.

### Requests
- Goals, zones, regions, offers and `FINISH` have to wait until no scan is running, and the survey
  is a scan.
- A scan's number is never used again.
- A pixel has a reading for every element, from 0 to 1,000,000,000, or for none.
- A dwell is at most an hour, any other time at most 1,000 hours, and a step at most 100 mm.
- A `PROPOSE` gets `ERR busy` if the regions change while it's being worked out. So does a `WANT`
  that sets a default threshold, if its ground changes.

### Goals and regions
- A boundary is only seen between measured pixels of the same step that share a side.
- For a default threshold, the noise is the median difference between neighbors, and at least 1. The
  background is the lower quartile of the readings. Both go by the survey's own readings, whatever
  the goal's conditions, and not by a later scan's.
- `WANT … weight=0` replies with the threshold, as in `OK threshold=15`. If the caller gave none and
  the goal has no default, the reply is a bare `OK`.
- A goal's region is told by its name, so two regions with the same rectangle make two goals. A goal
  may use a skipped region, and then has no ground.
- A condition that's given twice counts twice toward the four, and is kept once. `STATUS` gives the
  conditions in the order of the latest `WANT`, without trailing zeros.
- A region that's replaced keeps its place in `STATUS`. `skip=no` is refused, so leave `skip` out.

### What ground is worth
- A patch is worth its goal's weight at the threshold, and that much again for each doubling. At a
  boundary, a pixel that fails the conditions goes by its largest jump to a neighbor that meets
  them.
- For each goal, a gap's unmeasured spots are worth as much as those of its best neighbor. That goes
  by the neighbor's latest reading at the survey's step, whichever scan took it. A finer pixel that
  counts instead goes by its own latest reading, even if a still finer scan has covered it. The
  gap's measured spots go by their own readings.
- The best offer is the one that's worth the most for its time, without its margin. Offers are
  listed in that order, even when they were chosen to spare pixels or scans.

### Proposals
- To save time or scans, a proposed scan may cross unmeasured ground, or ground that's no goal's.
  Only a quoted scan may cross ground that's already measured at its step or a finer one.
- A proposal starts from its cover's best 64 rectangles, so it can leave ground for a later round
  even with time and offers to spare.
- If every patch is in measured ground, and has no exposure left either, the reply is
  `lacking=step`, since a shorter dwell wouldn't help. The finer step may then say
  `lacking=exposure`.
- Promising ground that's out of exposure at the dwell, or needs a finer step, has nothing kept back
  for it.
- With `until`, a proposal stops a minute short of it, to leave time for planning and to answer.
- A margin grows a scan's sides evenly, up to the 4,096 pixels that a side can have. Where there's a
  pixel for only some of them, the order is left, right, top, bottom. So an obstacle off a corner
  stops just one of the two sides.

### The server
- The server keeps up to 100,000 sessions, and one visitor can fill them. A lost token can't be
  recovered.
- Two addresses that read large maps slowly can keep everyone else's maps waiting.
- A discarded session's readings leave the store at once, or within a minute after a failure. They
  can stay in the data folder's files for a day.
- A connection is closed after an hour of silence, if it takes over a minute to send one line, if it
  reads none of a reply for a minute, or if it takes over ten minutes to read a map.
