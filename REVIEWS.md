# Reviews

## 2027-01-09, after "Run an exercise again"

**No bug found.**

Tried on the built server:
- About 1,100 random exercises, with up to eight boats and every kind of pattern. Fuel and places
  matched a separate model, and each round kept its outlook's promise. 277 were run again with the
  original deleted, and gave the same rounds and debrief. So did a round with a different skipper.
- The odds. Those rounds promised 694 finds, and had 682. About 7,000 thorough searches by eight
  boats promised 6,619, and had 6,628.
- The last metre of fuel and of time, extreme numbers, misspelt fields, huge trials, and names with
  markup, control characters or 80 emoji. The pictures stayed valid XML, but weren't viewed.
- A stranger on each exercise route, repeated writes, six closes at once, reruns racing for the 100th
  place, and 72 of the slowest outlooks at once (4.4 s in all).
- Killing the server during reruns and account deletions, a second server on the same data, and data
  saved by the first version. With its data file cut short, it logs that and goes back to the last
  whole change, or won't start.

### For the owner to decide
The first four are gaps that README.md or NOTES.md already names.

1. **A rerun's dinghy is no secret from the original's crew.** Play a drawn seed to dusk, and run it
   again. While the rerun is `searching`, its skippers can read the whole day's drift in the
   original's debrief. For the other watch to search blind, none of them can be a skipper there.
2. **A rerun can give away a search that's still on, if its seed was chosen.** Ann picks a seed that
   only she knows, runs the exercise again in round 1, and calls the rerun off. Her skipper is in both,
   and reads the seed in the rerun's debrief while the original is `searching`. You've accepted that
   a known seed can be played elsewhere, but here Ann tells it without meaning to.
3. **A drawn seed can't be run again in mid-search,** though the ticket says "however far that one
   got". It gets 409 `still_searching`. That's the open question in NOTES.md. Allowing it would open
   gap 2 for every exercise.
4. **A rerun can differ from an original that an earlier version played.** In the ticket's case 1, the
   first version's round has a `swept_percent` of 2.532, and a report from 07:16. Its rerun has 2.461
   and no report, with the same find. Where there's no find, the squares differ too: with the seed
   "gull", the likeliest after round 1 moved by 1 km. Rule 13 makes no exception for this.
5. **A pattern can be `too_long` by rounding alone.** The way out and the search are each rounded up
   to a minute. From the station, an inshore boat's route from (991, 24000) to (38832, 24000) takes
   just over 89 minutes at README.md's speeds, and is refused as taking 91. No page gives that rule.
6. **A round's picture doesn't shorten a long title,** as the outlook's does. It writes all of
   "Tuesday night training, the second watch, January" in 20-pixel bold, with 274 pixels of room.
