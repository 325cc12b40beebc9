# Notes

## Rules that must always hold
1. The dinghy drifts where the seed says. Nothing that we do moves it toward us or away. A seed
   gives the same briefing and dinghy in every version of the service.
2. Charts, outlooks and trials use only the reports and sweeps that we know about. Until an exercise
   is over, no reply or refusal tells anyone, even the coordinator, anything of the real dinghy, of
   a drawn seed, or of a report or a find that's still to come, however many we ask for. The one
   exception, which the owner accepts, is another exercise with the same seed: a rerun, or a chosen
   seed that's known or guessed.
3. No boat is ever left without the fuel to get home, and no picture shows one with less. There's no
   reserve, so a boat may get home dry, and a pattern that leaves enough isn't refused for fuel.
4. The chart's odds are honest, as nearly as a sample of thousands of dinghies allows. They add up
   to 100%, and an empty sweep counts only against the places that it could have seen, without ever
   ruling one out.
5. Only our crew sees our exercise. Only the coordinator assigns areas and closes rounds, and only
   a boat's skipper gives it orders.
6. Anyone who can join can be named as a skipper, and the boat goes to that member and no other.
7. A round is played once, and what happened in it is never rewritten.
8. Up to and including the minute of the find, a seed brings the same reports wherever the boats go.
   No round is played with a later one, whether true or mistaken. The debrief's reports are exactly
   those that we were given in the rounds, in order.
9. The chance that we're promised for a plan is exactly the chance that its round records.
10. A trial changes nothing, and answers exactly as the outlook would once its areas and orders were
    really given.
11. A rerun is the same search as its original: the same boats, areas and orders bring the same
    charts, reports and find, unless an earlier version played the original. Starting one changes
    nothing in the original, and nothing that we later do to either one, even deleting it, changes
    the other.
12. In both pictures, every boat's marker is wholly on the chart, and boats in exactly one place
    don't hide each other. Boats that are only close may.

## Other rules

### Members and skippers
- A coordinator may name any member as a skipper, including themselves, without asking. A member may
  skipper several boats, and may step down from one at any time.
- A skipper's name is matched as it is at login, ignoring case and spaces at either end. But "ß"
  isn't "SS" and "ı" isn't "I", since those may be another member's. A name that no member has gets
  400.
- Deleting an account deletes the exercises that it coordinates, shortly after the reply. Its boats
  in other exercises stay.
- README.md has to warn, where it says how to run the service, that anyone who can reach it can
  join.

### Boats and rounds
- A boat may be added in any round, and starts at the station with a full tank. It's never removed.
- A boat keeps its area from round to round. Areas may overlap.
- An order replaces the boat's last one for that round, and a refused order changes nothing. A new
  skipper, or a new area that doesn't contain the pattern, puts the boat back to holding.
- The coordinator closes a round whenever they like, without waiting for orders.
- In the round of a find, every boat is still charged for its whole pattern.
- Once an exercise is over, only its skippers can be changed.
- Lookouts search only along a pattern, and not on the way to it or home. Moderate visibility cuts
  their sight to 80%, and poor to 60%. The tide and wind don't move a lifeboat.
- A dinghy that's washed ashore stays there. One that drifts off the chart may drift back.

### Outlooks and trials
- After minute 0, an outlook's squares come from the open round's larger sample, so minute 1 differs
  from the latest chart by more than a minute's drift.
- A trial may list no boats, or a boat with neither an area nor an order.
- A trial's refusal of a pattern starts with the boat's number and name. An order's doesn't.

### Pictures
- Figures are rounded to one decimal place, which always shows. A gauge's litres aboard and litres
  to get home are each the nearest tenth, with halves rounded up.
- Boats that are in one place are drawn side by side, running toward the middle of the chart. Round
  0's picture has no boats.
- Of the rounds' pictures, only the latest outlines the boats' areas, and only while the search is
  on.
- A title or a boat's name that doesn't fit is cut, and ends in "…". A boat's number always shows.
  The viewer chooses the font, so what fits is judged for a wide one. A letter outside ASCII counts
  as very wide, so a name with many of those is cut early.

### Requests
- An outlook or a trial refuses in this order: someone outside the crew (404), a bad `minute` or
  body (400), `over`, `wrong_round`, the first boat that's unknown or listed again, and the first
  refused pattern.
- A rerun refuses in this order: a bad body (400), someone outside the crew (404),
  `not_coordinator`, `still_searching`, and the limit of 100.
- A write that's repeated within a day under its `idempotency-key` gets its first reply. If that was
  a boat or a round, and the sender has left the crew or the exercise is deleted, it gets 404. A
  rerun's repeat gets its first reply even once either exercise is deleted.
- A body of over 65,536 bytes gets 413. A trial's may be eight times as large.
- A damaged `?from=` gives the list's first page. One that isn't UTF-8 gets 400.
- A member may have eight requests open at once, and gets 429 beyond that.

### What an earlier version saved
- Its rounds and charts stand as they were saved. So a round may have a `swept_percent` that allowed
  a little for its own report, or a report from after its find, which the round, the picture and the
  debrief all still show. The saved chart is also an outlook's at minute 0, and a rerun's round 0. A
  rerun's later rounds are played by today's rules.
