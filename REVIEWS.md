# Reviews

## 2027-01-09, after margins (a68220b)

One bug, in which scans are proposed. I found no breach of the time or exposure limits, no lost
data and no wrong map.

### Bug: a goal of weight 1 pushes grains of weight 100 out of a proposal

This happens when the grains lie in ground that the lesser goal also wants, as gold does in an
iron-rich host, and there isn't time for all of that ground. The beam time goes to the host, and the
reply gives no warning.

**Input.** A survey of 10 by 10 cells, in which each reads `500,0`, except that the top left one and
the bottom right one read `500,900`.

    OPEN elements=Fe,Au columns=10 rows=10 steps=100,10 dwell=10ms limit=100ms time=20s setup=1s turnaround=500ms
    (the survey's rows)
    WANT rich Au weight=100 threshold=100
    PROPOSE step=10 dwell=10ms
    WANT rich Fe weight=1 threshold=500
    PROPOSE step=10 dwell=10ms

**The right answer.** Both proposals should reach both grains. The first does, with two scans of 7s.
By NOTES.md a gold cell is worth about 417 and an iron cell 1, so one grain is worth four times all
the sample's iron. "The best offer is the one that's worth the most for its time", and SPEC.md has
the caller say what matters. A heuristic may miss the best plan, but here the same program finds one
of twice the worth, in less time, when it's asked for less.

**What it did.** The second proposal leaves out the top left grain, and spends the time on iron:

    OFFER 3 x=70 y=870 columns=93 rows=13 step=10 dwell=10ms time=19.59s
    OK offers=1 time=19.59s

Once that's scanned, 410ms is left and `PROPOSE` says `lacking=time`. No later round finds the grain.

Two larger cases use the same lines, with `columns=100 rows=100`. Cells count from 0.
- **Most of the grains are lost.** Every cell reads `500,0`, but for 20 of `500,900`, in columns 10,
  30, 50, 70 and 90 of rows 12, 37, 62 and 87. Gold alone gets all 20 in 2m20s. With the iron goal,
  the one offer takes nearly all the time. It touches 2 grains with `time=5m`, 6 with `time=30m`,
  and 9 with `time=1h`. A noisy survey with default thresholds lost grains too.
- **The only grain is lost.** With `time=2m`, rows 0 to 24 read `500,0`, but for `500,900` in column
  50 of row 10. The other rows read `0,0`, but for 70 specks of `500000,0`, in columns 5, 15 … 95 of
  rows 40, 48 … 88. Gold alone gets the grain in 7s. With the iron goal, 17 specks of 7s each take
  1m59s, and the grain isn't offered. It's worth 38 times as much as any of them.

### For the owner to decide

These agree with README.md or NOTES.md, or aren't covered there, and each could hurt a visitor.

1. **A boundary can vanish after one round.** Survey `900 10` with `steps=100,50,10`, and ask for
   `WANT edge Cu threshold=100 where=Cu>=500`. Step 50 offers only the rich cell. Report it as all
   900s, and step 10 says `lacking=patches`, though the boundary was never resolved. Its two sides
   now have different steps. Should a boundary's scan take in both sides?
2. **A margin can use up the session's pixels.** For one rich cell amid a survey of 30 by 30, with
   `steps=100,1`, `PROPOSE step=1 dwell=1ms margin=1000` offers 1,414 by 1,413 pixels. Approving it
   would leave 1,118 pixels for the remaining 2h15m of a `time=3h`. No reply shows the pixels left.
   Should one?
3. **A proposal doesn't say that it's incomplete.** For one round grain of 11,277 cells, with
   `time=100h` and the beamline above, the 20 offers touch 7,779 cells and take 2h16m. A visitor who
   stops after one round misses the rest. Should the reply say that there's more?
4. **On a full disk, an unfinished session can't be deleted to make room.** `DISCARD` asks for
   `FINISH`, which gets `ERR down`. I saw this on a simulated disk only.
5. **A few large sessions can stop everyone's rows.** Sessions stay in memory until they're
   discarded, and only their token can do that. With `STET_MEMORY=400M`, a fifth survey of the
   largest size filled the store, and another visitor's `ROW` got `ERR down` in the middle of a scan
   that was already charged. A `WANT` on a large session then reset its connection, with no `ERR`.

### What else I tried, with nothing found

- About 6,900 random sessions through the built server, against a model of every spot that I wrote
  from README.md and NOTES.md. They had gaps, aborts, zones, regions, conditions, default thresholds,
  quotes and margins, and compared the charges, the maps, each `lacking=` and each margin's sides.
- Odd times, dates, conditions, numbers and white space, the longest scan's time, a line that's too
  long, and a `ROW` cut off by a closed connection, which isn't saved.
- A wrong token, 20 connections approving one offer, a second server on the same data, SIGKILL and
  SIGTERM while rows were sent, a journal cut short (the server refuses to start), and data saved
  by the build from before regions.
- Surveys of up to 1,400 by 1,400 cells, with steps on either side of 4,096 pixels to a cell, and
  480 overlapping scans under 32 zones. No proposal took over 3.1 s.

## 2027-01-09, a second look (0716996)

The code is as it was, so the bug above is still open. This time I played whole visits to their end,
approving every offer, and found one more bug. It needs just one goal, and plenty of time.

### Bug: proposals spend the session's pixels on dull rock, and strand hours of beam

With a fine step and a short dwell, the offers cross wide stretches of dull rock, even when that
uses up the 2,000,000 pixels. The session can then scan nothing more, though all that was wanted
would have fitted both the pixels and the time. No reply warns of it.

**Input.** Two veins, in a survey of 40 by 40 cells. The first and last columns read 900, and the
rest read 10. Approve each offer and report its rows, with 900 in the veins and 10 elsewhere. Repeat
the `PROPOSE` until it offers nothing.

    OPEN elements=Cu columns=40 rows=40 steps=100,1 dwell=1ms limit=100ms time=3h setup=1s turnaround=500ms
    (the survey's rows)
    WANT rich Cu threshold=100
    PROPOSE step=1 dwell=100us

**The right answer.** Both veins get scanned. The server accepts
`QUOTE x=0 y=0 columns=100 rows=4000 step=1 dwell=100us`, and the same at `x=3900`, which take 68
minutes and 800,000 pixels together. NOTES.md lets a scan cross dull ground "to save time", but no
owner would give up most of the veins to save time that can then never be spent.

**What it did.** The first offer takes 1,872,000 pixels, of which 95% are dull:

    OFFER 1 x=0 y=1650 columns=4000 rows=468 step=1 dwell=100us time=7m2.2s
    OK offers=1 time=7m2.2s

The sixth `PROPOSE` says `lacking=quota`, with 2h51m left and an eighth of the veins scanned. A
`QUOTE` gets `ERR quota` too. A new session wouldn't know of the exposure so far.

It happens with grains as well. Each is one cell of 900 among 10s, and cells count from 0.
- **A grid.** The same session, with 64 grains in columns and rows 2, 7 … 37, and `dwell=1ms` in the
  `PROPOSE`. It ends at `lacking=quota` with 2h21m left, and only 40 grains are whole. Quoting each
  grain gets all 64, in 65 minutes and 640,000 pixels.
- **Scattered.** 100 grains at random among 100 by 100 cells, with `steps=100,2 time=4h setup=5s`
  and `PROPOSE step=2 dwell=200us`. The grains have 250,000 pixels in all. Of 20 such samples, 8
  ended at `lacking=quota` with over three hours left, and the worst never reached 45 grains.
- **The 500 scans run out in the same way.** 900 grains in columns and rows 0, 3 … 87 of 90 by 90,
  with `steps=100,10 turnaround=100ms` and `PROPOSE step=10 dwell=20ms`. Each gets a scan of its
  own, so 400 are never reached, with 2h26m left. Thirty quoted strips get all 900 in 89 minutes.

### For the owner to decide

The numbers carry on from the list above.

6. **With over 20 scans' worth of grains, a margin can cost whole grains.** Take 30 grains, in
   columns 10, 30 … 90 and rows 10, 25 … 85 of 100 by 100, with `steps=100,10 time=5m` and the
   overheads above. `PROPOSE step=10 dwell=10ms` gets all 30 in two rounds, with 1m30s to spare.
   With `margin=100`, the first 20 scans take 4m59.94s, and the other ten grains get `lacking=time`.
   That meets the ticket's details, but hardly its "A margin never costs me ground". Should margins
   leave time for the ground that's waiting for a later round?
7. **A wide gap stops filling in once it's been proposed at a finer step.** Survey `900 - - - - -`
   with `steps=100,50,10`, ask for `WANT rich Cu threshold=100`, and report 900 everywhere. Proposing
   at step 100 fills all five gaps. Proposing at 50 first fills one, and after refining that, every
   step says `lacking=patches`, with two thirds of the sample unmeasured right beside readings of
   900. README.md allows it, though rule 8 in NOTES.md reads as if it didn't. Should a finer reading
   give promise to a gap where the survey's step has none?
8. **Proposals are still worked out for callers who have gone.** Sixty connections each sent a
   3-second `PROPOSE` and closed, as a client that times out and retries would. Another visitor's
   `WANT … threshold=100`, on a survey of one cell, waited a minute and got `ERR busy`.
9. **Swapping the data folder under a running server can lose a confirmed charge.** Just after I
   replaced the folder with a copy, an `APPROVE` got `OK`. The store noticed within three seconds
   and refused later changes, but after a restart the scan's time and exposure were gone. Should
   README.md say to stop the server before moving or restoring its data?

To add to 5: on that full server, `FINISH` of a large session resets the connection too, with no map
and no `ERR unsure`. The session is finished all the same, and `DISCARD` then makes room.

### What else I tried, with nothing found

- 60 random samples of round grains, well within the quotas, with just over the time that one scan
  for each grain would take. The rounds always covered every grain, and ended at `lacking=patches`.
- A whole session sent at once and then half closed, CRLF, a byte order mark, Unicode spaces, a blank
  line with 50,000 requests behind it, and the server's own replies sent back to it.
- Eight large maps dropped midway, `FINISH` and `DISCARD` during a proposal and a map, and SIGTERM
  during a proposal, which gets `ERR down` and leaves the offers as they were.
- A data folder behind a link, one that's deleted in use, and one whose files are replaced in use.
  With the last two, no later change was confirmed.
- 500 scans of 100,000 rows in all, with the same map and status after SIGKILL.
- Three of the largest proposals and three maps at once, with 16 goals and conditions. The last reply
  took 38 s, memory peaked at 1.2 GB, and another visitor's `QUOTE` never waited over 30 ms.

## Since then

Both bugs above are fixed, and so are questions 1, 6 and 7. The owner has settled the other
questions as the program stands.
