# Reviews

## 2027-01-09, after margins (a68220b)

One bug, in which scans are proposed. I found no breach of the time or exposure limits, no lost
data and no wrong map.

### Bug: a goal of weight 1 pushes grains of weight 100 out of a proposal

This happens when the grains lie in ground that the lesser goal also wants, as gold does in an
iron-rich host, and there isn't time for all of that ground. The beam time goes to the host, and the
reply gives no warning.

**Input.** A survey of 10 by 10 cells, in which each reads `500,0`, except that the top left one and
the bottom right one read `500,900`.

    OPEN elements=Fe,Au columns=10 rows=10 steps=100,10 dwell=10ms limit=100ms time=20s setup=1s turnaround=500ms
    (the survey's rows)
    WANT rich Au weight=100 threshold=100
    PROPOSE step=10 dwell=10ms
    WANT rich Fe weight=1 threshold=500
    PROPOSE step=10 dwell=10ms

**The right answer.** Both proposals should reach both grains. The first does, with two scans of 7s.
By NOTES.md a gold cell is worth about 417 and an iron cell 1, so one grain is worth four times all
the sample's iron. "The best offer is the one that's worth the most for its time", and SPEC.md has
the caller say what matters. A heuristic may miss the best plan, but here the same program finds one
of twice the worth, in less time, when it's asked for less.

**What it did.** The second proposal leaves out the top left grain, and spends the time on iron:

    OFFER 3 x=70 y=870 columns=93 rows=13 step=10 dwell=10ms time=19.59s
    OK offers=1 time=19.59s

Once that's scanned, 410ms is left and `PROPOSE` says `lacking=time`. No later round finds the grain.

Two larger cases use the same lines, with `columns=100 rows=100`. Cells count from 0.
- **Most of the grains are lost.** Every cell reads `500,0`, but for 20 of `500,900`, in columns 10,
  30, 50, 70 and 90 of rows 12, 37, 62 and 87. Gold alone gets all 20 in 2m20s. With the iron goal,
  the one offer takes nearly all the time. It touches 2 grains with `time=5m`, 6 with `time=30m`,
  and 9 with `time=1h`. A noisy survey with default thresholds lost grains too.
- **The only grain is lost.** With `time=2m`, rows 0 to 24 read `500,0`, but for `500,900` in column
  50 of row 10. The other rows read `0,0`, but for 70 specks of `500000,0`, in columns 5, 15 … 95 of
  rows 40, 48 … 88. Gold alone gets the grain in 7s. With the iron goal, 17 specks of 7s each take
  1m59s, and the grain isn't offered. It's worth 38 times as much as any of them.

### For the owner to decide

These agree with README.md or NOTES.md, or aren't covered there, and each could hurt a visitor.

1. **A boundary can vanish after one round.** Survey `900 10` with `steps=100,50,10`, and ask for
   `WANT edge Cu threshold=100 where=Cu>=500`. Step 50 offers only the rich cell. Report it as all
   900s, and step 10 says `lacking=patches`, though the boundary was never resolved. Its two sides
   now have different steps. Should a boundary's scan take in both sides?
2. **A margin can use up the session's pixels.** For one rich cell amid a survey of 30 by 30, with
   `steps=100,1`, `PROPOSE step=1 dwell=1ms margin=1000` offers 1,414 by 1,413 pixels. Approving it
   would leave 1,118 pixels for the remaining 2h15m of a `time=3h`. No reply shows the pixels left.
   Should one?
3. **A proposal doesn't say that it's incomplete.** For one round grain of 11,277 cells, with
   `time=100h` and the beamline above, the 20 offers touch 7,779 cells and take 2h16m. A visitor who
   stops after one round misses the rest. Should the reply say that there's more?
4. **On a full disk, an unfinished session can't be deleted to make room.** `DISCARD` asks for
   `FINISH`, which gets `ERR down`. I saw this on a simulated disk only.
5. **A few large sessions can stop everyone's rows.** Sessions stay in memory until they're
   discarded, and only their token can do that. With `STET_MEMORY=400M`, a fifth survey of the
   largest size filled the store, and another visitor's `ROW` got `ERR down` in the middle of a scan
   that was already charged. A `WANT` on a large session then reset its connection, with no `ERR`.

### What else I tried, with nothing found

- About 6,900 random sessions through the built server, against a model of every spot that I wrote
  from README.md and NOTES.md. They had gaps, aborts, zones, regions, conditions, default thresholds,
  quotes and margins, and compared the charges, the maps, each `lacking=` and each margin's sides.
- Odd times, dates, conditions, numbers and white space, the longest scan's time, a line that's too
  long, and a `ROW` cut off by a closed connection, which isn't saved.
- A wrong token, 20 connections approving one offer, a second server on the same data, SIGKILL and
  SIGTERM while rows were sent, a journal cut short (the server refuses to start), and data saved
  by the build from before regions.
- Surveys of up to 1,400 by 1,400 cells, with steps on either side of 4,096 pixels to a cell, and
  480 overlapping scans under 32 zones. No proposal took over 3.1 s.
