# X-ray map refinement

Visitors to a synchrotron have a few hours to map the metals in a rock slice with a narrow X-ray
beam. That's too little to scan all of it finely, and too much beam damages the sample. This TCP
server takes a coarse survey of the sample and proposes finer scans of the parts that matter. It
approves no scan that would overrun the beam time, or take any spot past its exposure limit. It
doesn't drive the beam: you run each scan, and report what it read.

## Running it

Build the server and start it:

    stet build
    tmp/main --listen 127.0.0.1:7000 --data data

Sessions are saved in the data folder, and outlive a connection or a crash. There's no sign-in and
no encryption. Anyone who can connect can open sessions, so keep it on a trusted network.

## How a visit goes

A scan is a rectangle of square pixels. Its *step* is a pixel's side in micrometers, and its *dwell*
is the beam's time on each pixel. The survey is the first and coarsest scan, and its pixels are
called *cells*.

1. **Send the survey.** `OPEN` describes the sample, the steps that you can scan at, the beam time
   and the exposure limit. Keep the token in its reply, since `RESUME` needs it if you lose the
   connection. Then send each of the survey's rows with `ROW`.
2. **Set your goals.** Each `WANT` asks for the places that are rich in an element, or for its
   boundaries. The places that a goal asks for are *promising*. You can also skip ground with
   `REGION`, and give fragile ground a lower limit with `PROTECT`.
3. **Scan in rounds at the next step.** `PROPOSE` offers scans of the promising ground, best first,
   in place of any earlier offers. `APPROVE` one, run it, and send its rows with `ROW`, or `ABORT`
   it if the beam fails. Do the same with the other offers that you want, and then propose again.
   A proposal can leave ground for a later round without saying so, so propose until the reply
   says `lacking=`.
4. **Do the same at each finer step.** The readings that you've sent decide what's promising there.
5. **Finish.** `FINISH` replies with a map of the finest step that was measured everywhere, and
   `MAP` gives an element's readings. `DISCARD` deletes the session once you have those.

To try it, connect with any line-based client, and type the lines marked `>`. Your token will
differ. This visitor surveys 4 by 3 cells, and refines the two that are rich in iron at step 50. At
step 10, the exposure limit calls for a shorter dwell, and the beam fails after one row.

    > OPEN elements=Fe,Cu columns=4 rows=3 steps=100,50,10 dwell=10ms limit=100ms time=1m setup=2s turnaround=500ms
    OK token=5f0c9a7e41d2b86c03e7a1f49b2d6c58 left=1m0s state=scanning scan=0 next=0
    > ROW 0 0 10,5 10,5 10,5 10,5
    OK left=1m0s state=scanning scan=0 next=1
    > ROW 0 1 10,5 900,5 800,5 10,5
    OK left=1m0s state=scanning scan=0 next=2
    > ROW 0 2 10,5 10,5 10,5 -
    OK left=1m0s state=ready
    > WANT rich Fe
    OK threshold=15
    > PROPOSE step=50 dwell=50ms
    OFFER 1 x=100 y=100 columns=4 rows=2 step=50 dwell=50ms time=3.4s
    OK offers=1 time=3.4s
    > APPROVE 1
    OK left=56.6s state=scanning scan=1 next=0
    > ROW 1 0 10,5 3000,5 3000,5 10,5
    OK left=56.6s state=scanning scan=1 next=1
    > ROW 1 1 10,5 10,5 10,5 10,5
    OK left=56.6s state=ready
    > PROPOSE step=50 dwell=50ms
    OK offers=0 time=0s lacking=patches
    > PROPOSE step=10 dwell=50ms
    OK offers=0 time=0s lacking=exposure
    > PROPOSE step=10 dwell=40ms
    OFFER 2 x=150 y=100 columns=10 rows=5 step=10 dwell=40ms time=6.5s
    OK offers=1 time=6.5s
    > APPROVE 2
    OK left=50.1s state=scanning scan=2 next=0
    > ROW 2 0 3000,5 3000,5 3000,5 3000,5 3000,5 3000,5 3000,5 3000,5 3000,5 3000,5
    OK left=50.1s state=scanning scan=2 next=1
    > ABORT 2 exposed=1
    OK left=53.7s state=ready
    > FINISH
    AREA x=0 y=0 width=400 height=100 step=100
    AREA x=0 y=100 width=100 height=100 step=100
    AREA x=100 y=100 width=50 height=50 step=50
    AREA x=150 y=100 width=100 height=10 step=10
    AREA x=250 y=100 width=50 height=50 step=50
    AREA x=300 y=100 width=100 height=100 step=100
    AREA x=150 y=110 width=100 height=40 step=50
    AREA x=100 y=150 width=200 height=50 step=50
    AREA x=0 y=200 width=300 height=100 step=100
    AREA x=300 y=200 width=100 height=100 unmeasured
    OK areas=10

## Limits

A session can have 8 elements, 6 steps, 16 goals, 32 regions, 32 zones, 500 scans and 2,000,000
pixels, and a scan can have 4,096 pixels on a side.

- A wide margin can use up the session's pixels, and no reply shows how many are left.
- At the largest sizes, allow a minute for a proposal to be worked out. The slowest that's been
  tried has the most regions and conditions (slow/aimed.py), and has taken from about 20 to 41
  seconds. Many gaps can double a proposal's time, and the largest took about 1.1 GB of memory.
- The server works on up to two proposals and four maps at once. A proposal is still worked out for
  a caller who has gone, and others wait for it.
- Sessions stay in memory until they're discarded. On a full server, other visitors' rows are
  refused, and a large request can lose its connection. `DISCARD` makes room, but needs a `FINISH`,
  which a full disk refuses.
- Stop the server before moving or restoring its data, or a confirmed charge can be lost.

## The protocol

A request is one line. A reply is any number of lines, of which the last begins with `OK` or `ERR`.
Lengths are whole micrometers from the sample's top left, and a *spot* is one square micrometer.
Times look like `250us`, `1.5s` or `2h30m`. A scan takes
`setup + rows × (columns × dwell + turnaround)`.

| Request | What it does |
|-|-|
| `OPEN elements= columns= rows= steps= dwell= limit= time= setup= turnaround= [until=]` | Starts a session, whose survey is scan 0. `columns`, `rows`, `dwell` and the first of the `steps` are the survey's, and each later step divides the one before. `limit` is the total dwell that any spot may get, `time` is the beam time, and `until` is when the shift ends, as in `2027-01-09T18:00:00Z`. |
| `RESUME token` | Carries on with a session, on any connection. |
| `ROW scan row pixel…` | Reports the running scan's next row, counting from 0. A pixel is its elements' readings joined by commas, or `-` if it wasn't measured. Readings are whole numbers, in a unit that doesn't depend on the dwell, such as ppm. The last row ends the scan. |
| `WANT rich element [weight=] [threshold=] [in=] [where=]` | Asks for the places whose reading reaches the threshold. Without one, the server chooses it from the survey. The weight is 1 unless you give one up to 100, and 0 drops the goal. `in` names a region, and `where` lists conditions. |
| `WANT edge element [weight=] [threshold=] [in=] [where=]` | Does the same for boundaries, where neighboring readings differ by at least the threshold. |
| `REGION name x= y= width= height= [skip=yes]` | Names a rectangle, or replaces the one of that name. A name is 1 to 16 letters or digits, and the edges are on the survey's grid. Regions may overlap, and change no charge, limit or map. |
| `FORGET name` | Removes a region, unless a goal uses it. |
| `PROTECT x= y= width= height= limit=` | Gives a fragile zone a lower limit, for good. |
| `PROPOSE step= dwell= [time=] [margin=]` | Offers up to 20 scans in place of all your earlier offers. They come best first, and together fit the time left and `time`. `margin` widens each one. If there are none, `lacking=` says `patches`, `step`, `exposure`, `time` or `quota`. |
| `QUOTE x= y= columns= rows= step= dwell=` | Offers a scan of your own in place of all your earlier offers. `x` and `y` are multiples of the step. |
| `APPROVE scan` | Checks an offer again, charges it in full and starts it. One scan runs at a time. |
| `ABORT scan exposed=` | Ends the running scan. `exposed` counts every row that the beam began, and the rest are given back. If you don't know, give all its rows. |
| `STATUS` | Lists the goals, zones, regions, scans and offers. |
| `MAP [element]` | Lists rectangles that cover the sample, each with the finest step measured there. With an element, each has its latest reading at that step too. |
| `FINISH` | Ends the session, and replies as `MAP` does, or with `ERR unsure` if the server is too busy for the map. Its maps can still be read. |
| `DISCARD` | Deletes a finished session. |

A `PROPOSE` or a `QUOTE` that gets `OK` replaces all of the earlier offers, even if it says
`offers=0`. You can then approve only the offers in its reply, so run the ones that you want before
you propose or quote again. One that's refused leaves the earlier offers as they were. After
`ERR unsure` or no reply, they may have been replaced.

`ERR` is followed by a code and a reason. The codes are `time`, `exposure`, `state`, `offer`,
`order`, `session`, `threshold`, `quota`, `bad`, `busy`, `down`, `unsure` and `unknown`. After
`ERR unsure` or no reply, a change may have been saved, and `STATUS` tells. It can't tell of a
request that's still on its way, or of a `WANT` or a `PROPOSE` that's still being worked out. It's
safe to repeat an `APPROVE`, a `ROW` or an `ABORT`. A line that isn't a command, or is over 512 KiB,
closes the connection.

### Regions and conditions

No proposed scan touches a skipped region, though a quoted one may. Skipping a region withdraws the
offers that overlap it. A goal's *ground* is its region, or else the whole sample, less all that's
skipped. Nothing outside it is promising for that goal, and the readings out there make no
boundary, give no promise to a gap and have no part in its default threshold. A goal follows its
region when that's replaced, and keeps its threshold however the regions change.

`where` has one to four conditions, joined by commas. This asks for a slice's low-sulfur copper:

    REGION slice x=400 y=0 width=2000 height=1500
    REGION clip x=2200 y=0 width=600 height=300 skip=yes
    WANT rich Cu in=slice where=S<2000,Cu/Fe>=2.5

Each compares a reading, or the ratio of two, with a number from 0 to 1,000,000,000, by `>=` or `<`.
A ratio's number may have three decimals, and the comparison is exact. A positive reading over zero
is above every number, and zero over zero meets no condition. A rich pixel is only promising if its
own latest readings meet every condition. Both pixels of a boundary are promising if either one's
do. A `WANT` replaces or drops only the goal with the same kind, element, region and set of
conditions, and goals add up.

### Default thresholds

The default threshold is five times the noise of the survey in the goal's ground, and for `rich`
that's added to its background there. If no pixel there both meets the conditions and reaches it,
the reply is `ERR threshold`, and the goals and offers stay as they were. Its "strongest signal", if
there is one, is that of the pixels there that meet them. A `WANT` with `threshold=` or `weight=0`
is never refused in this way. The default can't always be right: a small, busy or mostly rich survey
needs a threshold from you, and a few cells of a large noisy one can still pass.

### Gaps

A *gap* is a survey cell with no reading, which includes the rows that an aborted survey never
reported. It's promising if it's in a goal's ground, and shares a side with a pixel of the survey's
step that's promising for that goal. Where the cell beside it has no reading at that step, that
cell's finer pixels along their shared side count instead. A promising gap can be proposed at any
step, the survey's included. It passes nothing on to the next gap, so a wide one fills in over
several rounds. Until it's scanned it stays unmeasured on the map, and is never one side of a
boundary.

### How scans are chosen

`lacking=patches` means that no promising ground is left to refine at that step. A proposal keeps
off every pixel of which any part is already measured at its step or a finer one. `lacking=step`
means that this rules out all of the promising ground, and a finer step can reach it.

The planner first works out a *cover*, which is a set of scans that holds all of the promising
ground at the step. A proposal is the best 20 of those. A *grain* is promising ground that hangs
together, if only by a corner, and *dull* rock is ground that isn't promising. The planner tries
three covers in turn, and takes the first that fits the session's time, pixels and scans:
1. It looks for the quickest scans, which may cross dull rock.
2. It gives each grain a scan of its own.
3. It puts a *price* on each pixel or each scan, which counts as extra time. That keeps scans off
   dull rock, or makes grains share them. It tries up to 11 such prices.

If none fits, or `time` is too short for it, what's worth the most for its time comes first, and the
rest gets what's left. Ground that's worth over four times as much for its time as what lies around
it is then scanned by itself. Where pixels or scans would run out first, their prices count as time,
and are those that reach the most worth. These are simple rules, and have their limits:
- Ground that's less than four times better may share a scan with the rest. That's trimmed from its
  sides until it fits, and can lose some of the better ground.
- Scanning the better ground by itself takes more setups and turnarounds, which the rest pays for.
- A cover can be missed if it only just fits. Allow weighty grains about a fifth more time than a
  scan of each would take.
- If a scan for each grain would fit, no cover takes the pixels that any of them needs. Otherwise a
  cover may cross dull rock with the pixels of ground that it couldn't have reached anyway.
- With over about 80,000 promising cells or pixels, and blocked areas, fewer prices are tried, and
  with over 330,000, just one. A rich grain's core may then be parted from its rim even when there's
  time for both.
- Nothing is kept back for a finer step, or for a gap that isn't promising yet.

### Margins

`margin` takes in the rock around what's promising, as in `PROPOSE step=10 dwell=10ms margin=25`.
It's from 0 to 100,000 micrometers, is rounded up to whole pixels of the step, and holds for that
request alone. You get the same scans as without it, in the same order, or the same `lacking=`. Each
scan is widened by up to the margin on all four sides, and is then charged, reported and mapped like
any other. A margin may leave a goal's region. A side stops short at the sample's edge, at another
scan of the proposal, and at ground that's skipped, out of exposure or already measured that finely,
and the other sides still get theirs. Margins only use the time and pixels that the scans leave
spare. Where those run out, or two margins would meet, the earlier scan is served first.

Margins also leave the session room for the rest of the cover, which waits for a later round. They
keep back its scans, a quarter more than its time and pixels, and with `until`, a minute for each
round. If whole margins wouldn't leave that, they share what's spare and stop at the waiting ground.
If there's too little for it anyway, there's no margin. `time` still limits only this proposal.

## What's proved, and what's only tested

It's proved that no approved scan overruns the beam time or overexposes a spot. How good the
proposed scans are is only tested. The lists below give the details. `stet prove` checks the proofs,
and `stet test --scripts` runs the tests.

The proofs don't show that every request gets an answer, and they trust the store library. Most
begin with a request that's been parsed, and end before its reply is worded. Those two jobs are only
tested, apart from what's said below.

**Time and exposure** (src/logbook.stet, src/commands.stet)
- A scan is approved only if it fits the unspent beam time, turnarounds included, and would end by
  the end of the shift.
- A scan is approved only if every spot under it stays within the sample's limit and the limit of
  each zone that it's in, counting the survey and all overlapping scans.
- An offer that fits those limits, the grid and the quotas is approved, if the session is ready and
  the store can save it. When the check refuses a scan for time or exposure, the scan really doesn't
  fit, and the spot that it names really would go over.
- An abort gives back exactly the exposure and time of the rows beyond those that you say were
  exposed, and never a row that was reported. Reporting a row changes no charge.

**Saved sessions** (`State.rules` in src/state.stet). These hold for every change to the store,
including any command that's added later.
- A saved charge is never lost, apart from what the running scan's abort gives back. A session's
  setup, zones and rows stay as they are until it's finished and discarded. A new charge is for the
  whole of a scan that was on offer. These are also checked as each change is saved.
- A new charge fitted the time, the shift and the zones when it was saved.
- Every saved session is within its beam time and the sample's limit, and no scan's number is
  charged twice. That's proved of an empty store and kept by every change. Nothing checks it of a
  data folder that was written some other way.

**Refusals** (`respond` in src/talk.stet)
- Once the store has confirmed a request's change, the request is never refused. Choosing between
  `ERR down` and `ERR unsure` when the store fails isn't proved.

**Gaps and the map** (src/readings.stet, snapshot.stet, picture.stet, neighbors.stet, patches.stet)
- A `-` in a row gives no pixel. Each reading that's saved, zero included, gives one in its place.
- The map has each spot of the sample once. A spot is unmeasured exactly when no saved pixel covers
  it, and otherwise has the finest step measured there, and a reading that was taken there at that
  step. That it's the latest of several scans' readings is only tested. The proof relies on saved
  pixels lying on their grids, which is checked each time a map is made.
- The jump that makes a boundary is always between two measured neighbors, and a pixel is only
  promising if its reading or its jump reaches the threshold. Gathering those pixels into patches
  is only tested.
- What's found beside a cell is just the measured pixels of that step that share a side with it. A
  finer pixel that stands in for one was measured, and shares a side with the cell too. A gap only
  gets promise from one that reaches the threshold. Finding the gaps, choosing when finer pixels
  count, and giving each gap the worth of its best neighbor are only tested.

**Goals** (src/goals.stet, conditions.stet, snapshot.stet, patches.stet, planning.stet)
- A condition is compared exactly, zeros included. A goal's conditions rule out a pixel exactly when
  its own latest readings fail one of them.
- A pixel or a gap only gets promise if it's in the goal's ground, and from a pixel there that isn't
  ruled out, which may be the one across a boundary. The neighbors that it's compared with all lie
  in that ground. That both sides of a boundary do get it is only tested.
- A default threshold that's chosen for a goal is reached by a pixel of the survey that's in its
  ground and isn't ruled out, or for `edge` by that pixel's jump to a measured neighbor there. How
  high it is, and that it's only refused when nothing reaches it, are only tested.
- That each goal is worked out with its own region and conditions, and that readings outside its
  ground make no difference to its threshold or its patches, are only tested.

**Proposals** (src/planning.stet, planner.stet, margins.stet)
- No proposal offers a scan that touches skipped ground, even if it was skipped while the proposal
  was being worked out. Skipping a region withdraws exactly the offers that overlap it.

The other rules here are proved of the *plan*, which is the list of scans that the planner works
out. That the planner gets your `time` and `margin`, and that its plan is what you're offered, are
only tested.
- No scan, margin included, crosses a spot that's already measured at the step you asked for or a
  finer one. That the scans have exposure left is only tested, but `APPROVE` checks it again.
- The scans together, margins included, fit the time left and `time`.
- A margin gives you the same scans in the same order, or the same `lacking=`. Each scan holds all
  that it did, and reaches no farther past that than the rounded margin.
- If any scan gets a margin, the session still has the time and pixels for the scans that the
  planner set aside for later rounds. That those hold all of the ground that waits, and that a later
  round then reaches it, are only tested.
- Margins never make scans overlap. That they don't overlap to begin with is only tested.
- The code that widens scans stops a side short only if one more pixel would break a limit or run
  into another scan, and it serves earlier scans first. That it's given your whole margin, and no
  tighter limits than the session and its later rounds need, is only tested. So is that a scan's
  sides grow evenly.
- You get `lacking=patches` exactly when no promising ground was found. That all of it is found, and
  the choice among the other reasons, are only tested.

Nothing is proved about how good the scans are, or that they reach what you want. The planner is a
heuristic. That far better ground comes first, and that dull rock leaves the pixels and scans that
the grains need, are only tested, by playing out drawn visits.

**Privacy** (src/privacy.stet, `respond` in src/talk.stet)
- A request reads and changes only the session whose token its connection gave or was given.
- Other sessions make no difference to what `PROTECT`, `REGION`, `FORGET`, `QUOTE`, `APPROVE`, `ROW`
  or `ABORT` replies or saves, refusals included. Nor do they to the session and readings that a
  status, a map, a goal or a proposal is worked out from.
- That leaves out how long a reply takes, and the refusals of a server that's full or busy, which do
  depend on other visitors. It assumes that tokens can't be guessed, and that their hashes differ.

The rest is only tested. That includes that confirmed changes survive a crash, which is simulated
for approvals, rows, aborts, skips and discards. Random visits with gaps, aborts, regions,
conditions, margins and power cuts are compared with a model that keeps every spot
(src/model.tests). Others are played with and without a second visitor, and have to get the same
replies. test/visit.py plays a whole visit with a made-up rock.

## Where things are

- **talk**, **protocol**, **fields**, **replies** and **maps** are the dialogue, and **commands**
  and **planning** carry out its requests.
- **logbook** and **exposure** have the safety rules. **session** adds goals, regions and offers.
  **state** stores it all, and applies **audit**'s rules to each change. **privacy** is only a
  proof.
- **snapshot** is one session with its **readings**, and **picture** overlays those, with its lemmas
  in src/proofs/. **neighbors** finds the measured pixels around a place. **goals** and **patches**
  find what's promising, within what **regions** and **conditions** leave them.
- **cover** combines the patches into rectangles. It divides them by **cuts**, and **oversized**
  deals with those that are too large for one scan. **sweep** says what a scan costs and is worth.
- **budget** chooses a cover for the session's **room**, with the help of **grains**. **planner**
  takes one round's scans from that, and **margins** widens them as far as later rounds allow.
- **main** starts the server. **units**, **rect**, **scan**, **setup** and **refusal** have the
  small types that the rest share.

A module's own tests are beside it, and src/rounds.tests plays whole visits on the planner. The
tests in src/scenes/ talk to the whole server on a simulated network and disk, with a file for each
subject. The scripts in test/ run the built server, and slow/aimed.py is run by hand.
