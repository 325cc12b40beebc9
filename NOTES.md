# Notes

## Open questions about the spec
- Should boats that are close together, but not in exactly one place, be drawn side by side too? A
  marker is 1 km wide, so one can still cover another, as at (0, 24000) and (100, 24000). Rule 17 is
  read as being about the very same place, since anything wider would change the outlook's picture.

## Rules that must always hold
1. The dinghy drifts where the seed says. Nothing that we do moves it toward us or away. A seed
   gives the same briefing and dinghy in every version of the service.
2. The chart uses only the reports and sweeps that we know about. Nobody, not even the coordinator,
   is shown the real dinghy until the exercise is over, and no reply or refusal hints at it. A drawn
   seed stays secret until then too, so it isn't run again while its search is on. The exception is
   another exercise with the same seed: a rerun and its original share a dinghy, so either one's
   debrief shows it to that one's crew, even while the other is searching. The owner accepts that.
3. No boat is ever left without the fuel to get home, and a pattern that leaves enough isn't refused
   for fuel.
4. The chart's odds are honest. They add up to 100%, and an empty sweep counts only against the
   places that it could have seen, without ever ruling one out.
5. Only our crew sees our exercise. Only the coordinator assigns areas and closes rounds, and only
   a boat's skipper gives it orders.
6. A round is played once, and what happened in it is never rewritten.
7. No round is played with a report that's timed after its find, whether true or mistaken.
8. The debrief's reports are exactly those that we were given in the rounds, in order.
9. Up to the find, a seed brings the same reports wherever the boats go.
10. The chance that we're promised for a plan is exactly the chance that its round records.
11. A trial changes nothing, and answers exactly as the outlook would once its areas and orders were
    really given.
12. Outlooks and trials use only what the crew already knows. However many we ask for, they tell
    nothing of the real dinghy, or of a report or a find that's still to come.
13. A rerun is the same search as its original: the same boats, areas and orders bring the same
    charts, reports and find. It may differ from rounds that an earlier version played by older
    rules.
14. Running an exercise again changes nothing in the original, and nothing that we later do to either
    one, even deleting it, changes the other.
15. Anyone who can join can be named as a skipper, and the boat goes to that member and no other.
16. A picture never shows a boat with less fuel than it needs to get home.
17. In both pictures, every boat's marker is wholly on the chart, and boats in one place don't hide
    each other.

## Other rules
- A pattern that leaves its boat's area, or doesn't fit in the round, is refused.
- There's no fuel reserve. A boat may get home dry.
- The coordinator closes a round whenever they like, without waiting for orders. There are no
  deadlines.
- A coordinator may choose the seed, and the crew is told so. A seed that's known or guessed can be
  played elsewhere, which shows its dinghy. The owner accepts that. So an exercise whose
  `is_seed_chosen` is true, as a rerun's is, may be run again while its search is still on.
- The odds come from a sample of thousands of dinghies, which is close enough. README.md says how
  far out they've been, with three boats and with eight.
- There are no invitations. Anyone who can reach the service can join, name members as skippers and
  use up its memory, so it belongs on a network that only the crew can reach. README.md has to say
  so where it says how to run it.
- A coordinator may name any member as a skipper, including themselves, without asking. A member may
  skipper several boats, and may step down from one at any time.
- A skipper's name is matched as it is at login, ignoring case and spaces at either end. But "ß"
  isn't "SS" and "ı" isn't "I", since those may be another member's. A name that no member has gets
  400.
- A boat is never removed, but may be left without a skipper.
- Deleting an account deletes the exercises that it coordinates, shortly after the reply. Its boats
  in other exercises stay.
- A write that's repeated within a day under its `idempotency-key` gets its first reply. If that was
  a boat or a round, and the sender has left the crew or the exercise is deleted, it gets 404.
- An order replaces the boat's last one for that round, and a refused order changes nothing. A new
  skipper, or a new area that doesn't contain the pattern, puts the boat back to holding.
- A boat keeps its area from round to round. Areas may overlap.
- A boat may be added in any round, and starts at the station with a full tank.
- In the round of a find, every boat is still charged for its whole pattern.
- A report from the same minute as the find comes in. A later one plays no part in the chart.
- A round that an earlier version saved may have a report from after its find. The round, the
  picture and the debrief all still show it.
- Once an exercise is over, only its skippers can be changed.
- Lookouts search only along a pattern, and not on the way to it or home. Moderate visibility cuts
  their sight to 80%, and poor to 60%. The tide and wind don't move a lifeboat.
- A dinghy that's washed ashore stays there. One that drifts off the chart may drift back.
- A round that an earlier version closed keeps its `swept_percent`, which allowed a little for that
  round's own report.
- An outlook's squares at minute 0 are the saved chart's, even if an earlier version drew it. Later
  minutes come from the open round's larger sample, so minute 1 differs by more than a minute's drift.
- An outlook or a trial refuses in this order: someone outside the crew (404), a bad `minute` or body
  (400), `over`, `wrong_round`, the first boat that's unknown or listed again, and the first refused
  pattern.
- A trial's refusal of a pattern starts with the boat's number and name. An order's doesn't.
- A trial may list no boats, or a boat with neither an area nor an order. Its body may be as large as
  eight orders' bodies.
- A pattern that's refused with `no_area` has a `legs_that_fit` of 0.
- Both pictures round their figures to one decimal place, and always show it. A gauge's litres
  aboard and litres to get home are each the nearest tenth, with halves rounded up.
- Both pictures draw boats that are in the same place side by side, running toward the middle of the
  chart. Round 0's picture has no boats.
- Both pictures cut a title or a boat's name that doesn't fit, and end it in "…". A boat's number
  always shows. The viewer chooses the font, so what fits is judged for a wide one. A letter outside
  ASCII counts as very wide, so a name with many of those is cut early.
- A rerun refuses in this order: a bad body (400), someone outside the crew (404), `not_coordinator`,
  `still_searching`, and the limit of 100.
- A rerun's round 0 is its original's saved chart. Its later rounds are played by today's rules, even
  if an earlier version played the original's.
- A rerun that's repeated under its `idempotency-key` gets its first reply, even once either exercise
  is deleted.
- A damaged `?from=` gives the list's first page. One that isn't UTF-8 gets 400.
- A member may have eight requests open at once, and gets 429 beyond that.
