# Reviews

## 2027-01-09, a second look after "Run an exercise again"

**Two bugs found,** both seen on the built server.

### Bugs
1. **A member who joins with an email address can never be a skipper.**
   - Input: `POST /join` with `{"name":"bob@example.org","password":"a long password"}`, which gets
     200. Ann then sends `POST …/boats` with
     `{"name":"Puffin","class":"inshore","skipper":"bob@example.org"}`.
   - Right answer: 201, with Bob as Puffin's skipper. NOTES.md says "A coordinator may name any member
     as a skipper, including themselves", and no page rules out such a name. Otherwise the join
     should have been refused.
   - What it did: 400, "skipper: isn't the name of a member". So does `PUT …/boats/1/skipper`, even
     after a restart. Bob can log in and start an exercise, but is refused as a skipper there too.
     No route changes a name, so he needs a new account, and nothing tells him why. `Bob@Station`
     and `bob @ home` are refused in the same way.
2. **A round's picture can say that a boat hasn't the fuel to get home, when it has.**
   - Input: the seed "gull", and one inshore boat with the whole chart. In rounds 1 and 2 it searches
     an `expanding_square` from (25000, 33000), with heading 0, spacing 800 and 9 legs. In round 3 it
     searches the same with heading 180 and 10 legs, which is `legs_that_fit`. Close that round, and
     get `…/rounds/3/chart.svg`.
   - Right answer: figures that show it can get home. It has 47.318 litres and needs 47.090, as
     `GET /exercises/:id` says. By rule 3, no boat is ever left without the fuel to get home.
   - What it did: the gauge reads "47 litres, and 48 to get home". It's only the picture, but it tells
     the crew that a boat is stranded. Of 80 squares cut to `legs_that_fit` in that round, 5 leave
     figures that would read like this.

### Also tried, with nothing wrong
- Names: case, accents, spaces and lookalikes. Joining under a name that was just deleted gives
  none of its boats, exercises or repeated replies. Titles and seeds with NUL, U+FFFF or a newline.
- A list of 160 exercises in pages, with deletions between pages, and with another member's cursor.
- 600 whole days with no sweeps, against their debriefs. The charts' top 40 squares promised 2,273
  hits and had 2,303. Witnesses promised 862 true reports and gave 867, each within its radius.
  `drift_ahead` was out by under 20 m on average in either direction, and by about 700 m in a round.
- One `idempotency-key` for two members or two bodies, and a close repeated after a kill.
- Closes during 96 of the slowest outlooks, on four cores and on one. With `STET_MEMORY` at 256M or
  less, a few requests got 503.
- A write that the disk refuses (507), a data folder behind a link, and one replaced while in use
  (503). Nothing that had been accepted was lost.

The pictures were read as XML, and still haven't been viewed, since there was nothing to render them.

### For the owner to decide
The six points of the review below still stand.

1. **A round's picture hides boats that are in one place.** Add three boats and close round 1 with no
   orders. All three markers are drawn on the same spot, and centred on the chart's edge, which cuts
   off half. The outlook's picture puts them side by side.
2. **A damaged `?from=` gives the list's first page,** with 200 and no warning. A script that cuts a
   cursor short could go round for ever.

## 2027-01-09, after "Run an exercise again"

**No bug found.**

Tried on the built server:
- About 1,100 random exercises, with up to eight boats and every kind of pattern. Fuel and places
  matched a separate model, and each round kept its outlook's promise. 277 were run again with the
  original deleted, and gave the same rounds and debrief. So did a round with a different skipper.
- The odds. Those rounds promised 694 finds, and had 682. About 7,000 thorough searches by eight
  boats promised 6,619, and had 6,628.
- The last metre of fuel and of time, extreme numbers, misspelt fields, huge trials, and names with
  markup, control characters or 80 emoji. The pictures stayed valid XML, but weren't viewed.
- A stranger on each exercise route, repeated writes, six closes at once, reruns racing for the 100th
  place, and 72 of the slowest outlooks at once (4.4 s in all).
- Killing the server during reruns and account deletions, a second server on the same data, and data
  saved by the first version. With its data file cut short, it logs that and goes back to the last
  whole change, or won't start.

### For the owner to decide
The first four are gaps that README.md or NOTES.md already names.

1. **A rerun's dinghy is no secret from the original's crew.** Play a drawn seed to dusk, and run it
   again. While the rerun is `searching`, its skippers can read the whole day's drift in the
   original's debrief. For the other watch to search blind, none of them can be a skipper there.
2. **A rerun can give away a search that's still on, if its seed was chosen.** Ann picks a seed that
   only she knows, runs the exercise again in round 1, and calls the rerun off. Her skipper is in both,
   and reads the seed in the rerun's debrief while the original is `searching`. You've accepted that
   a known seed can be played elsewhere, but here Ann tells it without meaning to.
3. **A drawn seed can't be run again in mid-search,** though the ticket says "however far that one
   got". It gets 409 `still_searching`. That's the open question in NOTES.md. Allowing it would open
   gap 2 for every exercise.
4. **A rerun can differ from an original that an earlier version played.** In the ticket's case 1, the
   first version's round has a `swept_percent` of 2.532, and a report from 07:16. Its rerun has 2.461
   and no report, with the same find. Where there's no find, the squares differ too: with the seed
   "gull", the likeliest after round 1 moved by 1 km. Rule 13 makes no exception for this.
5. **A pattern can be `too_long` by rounding alone.** The way out and the search are each rounded up
   to a minute. From the station, an inshore boat's route from (991, 24000) to (38832, 24000) takes
   just over 89 minutes at README.md's speeds, and is refused as taking 91. No page gives that rule.
6. **A round's picture doesn't shorten a long title,** as the outlook's does. It writes all of
   "Tuesday night training, the second watch, January" in 20-pixel bold, with 274 pixels of room.
