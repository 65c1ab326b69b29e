# Notes

## Open questions about the spec
None.

## Rules that must always hold
1. No scan is approved that takes longer than the time I have left, counting every row's turnaround.
2. No scan is approved that takes any spot of my sample past its exposure limit, counting the survey
   and every scan that overlaps it.
3. A scan that I abort still counts, in time and exposure, for the rows that it exposed.
4. A cell that wasn't measured is never treated as a reading of zero, or given any other reading that
   wasn't taken.
5. The map covers my whole sample once, and gives each spot the finest step really measured there.
6. What the server has confirmed survives a dropped connection or a crash, and no scan is charged
   twice.
7. Nobody can see or change my session without its token.
8. A gap in a goal's ground, beside a pixel that's promising for that goal, gets proposed, within
   the time and its exposure limit. A finer pixel counts if its cell has no reading at the survey's
   step.
9. A default threshold that's accepted for a goal is reached by a pixel of the survey that's in the
   goal's ground and meets its conditions.
10. `lacking=patches` means that no promising ground is left to refine at that step.
11. No proposed scan ever touches ground that I've skipped.
12. A goal keeps to its own ground. It finds promise only there, and only from a pixel that meets all
    of its conditions, though that may be the pixel across a boundary. Readings outside that ground
    make no difference to what it finds, or to its default threshold.
13. The scans of one proposal don't overlap, and together they fit its time, margins included.
14. When not everything fits, ground that's worth far more for its time comes first, whether it
    stands alone or lies inside other wanted ground. The rest gets what's left over.
15. If a scan for each grain would fit the time, pixels and scans that I have left, then no proposal
    takes the pixels that a grain still needs.
16. A margin never costs me ground. Each scan holds all that it would have held without one, and
    reaches no farther past that than the rounded margin, so `margin=0` is the same as none. Margins
    leave the session enough time and pixels for the promising ground that waits for a later round at
    that step. If there's too little for it anyway, there's no margin.

## Other rules
- Every spot in a pixel is charged the pixel's whole dwell, which can overcount and never
  undercounts. The beam is taken to be shuttered during setup and turnarounds.
- Beam time is an allowance that only scans use up. With `until`, a scan has to fit both.
- The survey counts as exposure, even where it gave no reading, but not as beam time. Aborting it
  gives back the exposure of the rows that you say weren't exposed, so if only the upload failed,
  give all its rows.
- Each `PROPOSE` or `QUOTE` replaces the earlier offers, and a scan's number is never used again.
- Goals, zones, regions, offers and `FINISH` have to wait until no scan is running, and the survey
  is a scan.
- An aborted scan pays for its setup even if it exposed no row, and takes no more rows afterward.
- A zone can be added where its limit has already been passed. Those spots then get no more beam.
- A pixel has a reading for every element, from 0 to 1,000,000,000, or for none.
- Where a spot was measured twice at its finest step, the later reading stands.
- A boundary is only seen between measured pixels of the same step that share a side.
- At a boundary, a pixel that fails the goal's conditions is worth what its largest jump to a
  neighbor that meets them is worth. It gives that promise to a gap, as any other pixel would.
- The default threshold is five times the survey's noise, which is the median difference between
  neighbors, and at least 1. For `rich` that's added to the lower quartile of the readings. Only the
  survey's own readings in the goal's ground count, whatever its conditions, and not a later scan's.
  A saved goal keeps its threshold, however the regions change.
- `WANT … weight=0` replies with the threshold, as in `OK threshold=15`. If the caller gave none and
  the goal has no default, the reply is a bare `OK`.
- A goal's region is told by its name, so two regions with the same rectangle make two goals. A goal
  may use a skipped region, and then has no ground.
- A condition that's given twice counts twice toward the four, and is kept once. `STATUS` gives the
  conditions in the order of the latest `WANT`, without trailing zeros.
- A pixel that was measured twice at one step meets a condition or not by its later readings.
- A region that's replaced keeps its place in `STATUS`. `skip=no` is refused, so leave `skip` out.
- A `PROPOSE` gets `ERR busy` if the regions change while it's being worked out. So does a `WANT`
  that sets a default threshold, if its ground changes.
- A patch is worth its goal's weight at the threshold, and that much again for each doubling. The
  best offer is the one that's worth the most for its time. Offers are listed in that order, even
  when they were chosen to spare pixels or scans.
- For each goal, a gap's unmeasured spots are worth as much as those of its best neighbor. That goes
  by the neighbor's latest reading at the survey's step, whichever scan took it. Only if it has none
  do its finer pixels along the shared side count, each by its latest reading, even one that a still
  finer scan has covered. The gap's measured spots go by their own readings.
- To save time or scans, a proposed scan may cross dull or unmeasured ground, or ground that's no
  goal's, but never ground that's skipped, or already measured at its step or a finer one. A quoted
  scan may.
- A margin stops wherever its scan would have to: at ground that's skipped, already measured at its
  step or a finer one, or without exposure left for the dwell. It also stops at 4,096 pixels on a
  side, and when the session's pixels run out, which go to the earlier scan first, as time does.
- A scan's sides grow evenly, and when one has to stop the others carry on. Where there's a pixel
  for only some of them, the order is left, right, top, bottom. So an obstacle off a corner stops
  just one of the two sides.
- Offers are ranked without their margins, and what a margin covers adds nothing to their worth.
- If every patch is in measured ground, and has no exposure left either, the reply is
  `lacking=step`, since a shorter dwell wouldn't help. The finer step may then say
  `lacking=exposure`.
- A proposal starts from its cover's best 64 rectangles, so it can leave wanted ground out with time
  and offers to spare, and doesn't say so. A later round finds it.
- Promising ground that's out of exposure at the dwell, or needs a finer step, has nothing kept back
  for it.
- With `until`, a proposal stops a minute short of it, to leave time for planning and to answer.
- A dwell is at most an hour, any other time at most 1,000 hours, and a step at most 100 mm.
- The server keeps up to 100,000 sessions, each until it's discarded. A lost token can't be
  recovered.
- Whoever can connect is trusted. One visitor can fill the sessions, and two addresses that read
  large maps slowly can keep everyone else's maps waiting.
- A discarded session's readings leave the store at once, or within a minute after a failure. They
  can stay in the data folder's files for a day.
- A connection is closed after an hour of silence, if it takes over a minute to send one line, if it
  reads none of a reply for a minute, or if it takes over ten minutes to read a map.
