# Search for the Dinghy

An HTTP service for a slow search exercise. A lifeboat crew has eight rounds of 90 minutes, from
06:00 to dusk, to find a dinghy that was last seen in the night. The coordinator assigns areas, the
skippers send patterns, and the coordinator closes the round, however many real days later. The
service drifts the real dinghy and thousands of possible ones with the tide and wind, weighs those
by what each sweep could have seen, and returns a new chart of chances and each boat's fuel. Some
rounds also bring a passer-by's report, which may be mistaken. The search ends at the find, so a
report that's timed after it never comes in. Before a round is closed, the crew can look ahead into
it, and try out areas and patterns.

## Running it

    stet build && tmp/main

It listens on `HOST` and `PORT` (127.0.0.1:8080), and saves its data in the folder `DATA` (data/).
There are no invitations. Anyone who can reach it can join, name members as skippers and use up its
memory, so it belongs on a network that only the crew can reach.

A member's name may be an email address, but the service sends no mail and nobody checks it. It's
only a name, and belongs to whoever joined under it first. So make sure that's your skipper before
you give them a boat.

Here Ann plays a round by herself:

    url=http://127.0.0.1:8080
    field() { sed "s/.*\"$1\":\"\([^\"]*\)\".*/\1/"; }
    token=$(curl -s $url/join --json '{"name":"ann","password":"a long password"}' | field token)
    ann() { curl -s -H "Authorization: Bearer $token" "$@"; }

    it=$url/exercises/$(ann $url/exercises --json '{"title":"Tuesday","seed":"gull"}' | field id)
    ann $it/rounds/0/chart.svg > launch.svg
    ann $it/boats --json '{"name":"Puffin","class":"inshore","skipper":"ann"}'
    ann $it/boats/1/area -X PUT --json '{"west":18000,"south":26000,"east":32000,"north":40000}'
    order='{"action":"search","pattern":{"type":"expanding_square",
      "start":{"x":25000,"y":33000},"heading":0,"spacing":800,"legs":9}}'
    ann $it/rounds/1/trial --json '{"boats":[{"number":1,"order":'"$order"'}]}' |
      grep -o '"plan_percent":[0-9.]*'
    ann $it/rounds/1/orders/1 -X PUT --json "$order"
    ann $it/rounds/1/outlook.svg > plan-1.svg
    ann $it/rounds/1/close -X POST
    ann $it/rounds/1/chart.svg > round-1.svg

## The API

Places are in metres, with `x` east from the shore and `y` north, each from 0 to 48000. The station
is at (0, 24000). Headings are compass degrees. Rounds and boats are numbered from 1.

| Route | Who | What |
|-|-|-|
| `POST /join`, `POST /login` | anyone | `{name, password}` gives a bearer `token` |
| `POST /logout`, `DELETE /me` | member | Logs out, or deletes the account |
| `POST /exercises` | member | `{title, seed?}` starts one, as its coordinator (100 each) |
| `POST /exercises/:id/rerun` | coordinator | `{title}` starts a new one with the same dinghy, boats and skippers |
| `GET /exercises` | member | Theirs, newest first. Pass a page's `next` as `?from=` |
| `GET /exercises/:id` | crew | The status, the boats and their orders, and the briefing |
| `DELETE /exercises/:id` | coordinator | Deletes it |
| `POST …/boats` | coordinator | `{name, class, skipper}` adds a boat (8 at most) |
| `PUT …/boats/:n/skipper` | coordinator | `{skipper}` names a member |
| `DELETE …/boats/:n/skipper` | coordinator or its skipper | Leaves the boat without one |
| `PUT …/boats/:n/area` | coordinator | `{west, south, east, north}` |
| `PUT …/rounds/:round/orders/:n` | its skipper | `{action}` is `search` with a `pattern`, `hold` or `return_home` |
| `GET …/rounds/:round/outlook` | crew | The open round at `?minute=` (0 to 90, or 45), and what its orders are worth |
| `GET …/rounds/:round/outlook.svg` | crew | The same as a picture, with the planned tracks and earlier sweeps |
| `POST …/rounds/:round/trial` | crew | `{boats: [{number, area?, order?}]}` gives the outlook that those would have. It takes `?minute=`, and saves nothing |
| `POST …/rounds/:round/close` | coordinator | Plays the round, and returns it |
| `GET …/rounds/:round` | crew | The chart, the fuel, and any report or find. Round 0 is the launch |
| `GET …/rounds/:round/chart.svg` | crew | The same as a picture |
| `POST …/call-off` | coordinator | Ends the search early |
| `GET …/debrief` | crew | Once it's over: the seed, the real drift, and which of the rounds' reports were true |

| Pattern `type` | Fields |
|-|-|
| `parallel_track` | `start`, `heading`, `leg`, `spacing`, `legs` (up to 100), `turn` (`left` or `right`) |
| `expanding_square` | `start`, `heading`, `spacing`, `legs` (up to 100) |
| `sector` | `start`, `heading`, `radius` |
| `route` | `waypoints` (2 to 200) |

| Boat `class` | Tank | Burns | Cruises at | Searches at | Sight, in good visibility |
|-|-|-|-|-|-|
| `inshore` | 240 litres | 2 a km | 990 m a minute | 430 m a minute | 800 m |
| `all_weather` | 1,200 litres | 6 a km | 770 m a minute | 370 m a minute | 1,200 m |

A boat cruises to its pattern's start, searches along it, and waits at its end. One with no order
holds its position and burns nothing. Going home takes a round, and fills the tank. A pattern gets
422 if it's `off_chart`, has `no_area`, is `outside_area`, leaves the boat `short_of_fuel` to get
home, or is `too_long` for the round. If it has `legs`, the refusal has `legs_that_fit`, which is the
most that would be accepted, or 0.

The way out to a pattern and the search along it are each rounded up to a whole minute, and together
they have to fit in the round's 90. So a pattern can be `too_long` by rounding alone.

A chart's `cells` are 1 km squares, named by their centres, with the likeliest first. They show the
end of the round, and the dinghy keeps moving, so aim ahead: `drift_ahead` is how far it's expected
to go in the next one. `swept_percent` is the chance that the round's sweeps had, which is
the `plan_percent` of its last outlook. A square whose chance rounds to 0.000% is left out, though
the dinghy could still be there.

An outlook has the `round`, the minute's `time`, and the `cells` and `off_chart_percent` for then.
Those allow for the closed rounds, but not for the open round's orders. `plan_percent` is the chance
that those orders find the dinghy in this round. Each of its `boats` is as the exercise shows it, with:

| Figure | What |
|-|-|
| `area_percent` | The squares whose centres are in its area, if it has one. The west and south edges count, but not the east and north |
| `alone_percent` | What `plan_percent` would be if every other boat held |
| `adds_percent` | How much `plan_percent` would fall if this boat held |

A trial assigns each area and then gives each order, for any boats, and is refused as those would
be. With eight boats in round 8, an outlook or a trial took about 0.12 s, and a close about 0.18 s.

A rerun is a second go at the same dinghy. It starts at 06:00 with the original's briefing, boats and
present skippers. Each boat is at the station with a full tank, has no area, and holds. From then on
it's an ordinary exercise, whose `is_seed_chosen` is true. An exercise can be run again at any
point, unless its seed was drawn and its search is still on. That gets 409 `still_searching`, since
the rerun would give its dinghy away, so finish it or call it off first.

## What's proved, and what's tested

The proofs cover what the service works out and saves, in requests that don't panic. They trust the
library's sign-in and store. That a request is read correctly, and that its reply or picture shows
the right figures, is only tested.

Proved of boats:
- A boat always has the fuel to get home, both now and after its pattern, which is inside its area.
- A boat accepts any track that's in its area, fits in the round and leaves enough fuel.
  `legs_that_fit` is the most legs that it would accept, or 0.
- When a round is played, each boat sails its order and is charged for just that distance, or is
  refuelled at home. Nothing else moves a boat, changes its fuel or removes it.

Proved of the dinghy:
- One seed decides an exercise's briefing and dinghy, and the debrief tells of that seed and dinghy.
  A drawn seed is 16 random bytes.
- No request changes the dinghy's drift. It's only ever found on that drift, and in a lookout's sight.
- While an exercise's search is on, its replies and refusals give away nothing of its seed, its
  dinghy or the lookouts' luck, of reports to come, or of which were true. The crew learns only the
  briefing, and each closed round's report and find. How long a reply takes isn't covered.
- A drawn seed can't be run again while its search is on.

**Another exercise with the same seed can still give the dinghy away.** A rerun and its original
share one, so either's debrief shows it while the other is still searching. And anyone who knows or
guesses a chosen seed can play it elsewhere.

Proved of rounds and charts:
- A round records each searching boat's track as swept, and any find that those sweeps made.
- A round brings the report that the seed gives, wherever the boats went, unless that's timed after
  the find. A round that an earlier version saved may still have such a late report.
- The debrief has exactly the rounds' reports, in order.
- A chart is drawn only from what the crew knows, and adds up to 100%.
- An empty sweep never adds weight to one of the chart's possible dinghies, never rules one out, and
  leaves alone those that were out of sight. Adding more of them after a report keeps their total
  weight. That the chart's squares follow those weights is only tested.
- A played round and its chart are never rewritten, and a search that's over stays over.

Proved of outlooks and trials:
- They save nothing, and give away nothing of the real dinghy or of news that's to come.
- A round's `swept_percent` is exactly the `plan_percent` of its outlook just before the close. That
  it's the true chance is only tested.
- An outlook's squares are the latest chart's at minute 0, and add up to 100% at other minutes.
- If a one-boat trial is answered, and its area and order are then really given, the outlook is the
  same as that answer. A trial of several boats treats each in that way, and alters nothing else.

Proved of reruns:
- A rerun starts with its original's briefing, dinghy, first chart, boats and skippers, and no
  rounds. Each boat holds at the station, with a full tank and no area.
- Starting one changes nothing that was already saved, and a refusal saves nothing.
- The coordinator is refused only for a bad title, the limit of 100, or a drawn seed in mid-search.
- If a rerun and its original have had the same rounds, and have the same boats, skippers, areas and
  orders, their next round and chart are the same too. The proof doesn't cover different skippers.
  It also assumes one version of the service: a round that an earlier one played may come out
  differently in a rerun.

Proved of who may do what:
- Only the crew can open an exercise or its charts, and the debrief only once the search is over.
  That a member's list has only their own exercises is only tested.
- Only its skipper sends a boat anywhere.
- Only the coordinator changes an exercise, apart from a skipper's changes to their own boat's order
  and skipper. A skipper can step down but can't name a successor, though that part isn't proved.
- No one change to the saved data touches two exercises.

For programmers: the proofs that hide the dinghy (src/secrecy.stet) take the functions in
src/replies.stet one by one. A route can call only those that package.stet lists, but it's up to
whoever lists a new one to write its proof. There's none for the account routes, and for starting an
exercise it's only proved that the new exercise holds nothing from its seed but the briefing.

Only tested:
- The drift and tide, the patterns' shapes and timing, and that lookouts find the dinghy as often as
  they should.
- That a chart counts every minute of each sweep, that an empty sweep lowers the odds at all, and how
  reports are weighed.
- What counts as inside an area, within sight and short enough for a round. The proofs use the
  code's own tests of those.
- That any member can be named as a skipper, and that the boat goes to them and no other.
- That a picture never shows a boat with less fuel than it needs to get home.
- That each boat's marker is wholly on the chart, and that boats in one place don't hide each other.
- That names fit beside the chart, going by an estimate of each letter's width.
- That a skipper's request becomes their boat's order.
- That an outlook's squares are in the right places after minute 0, and each boat's three figures.
- That a trial is refused just when the real requests would be, and with the same error.
- That the debrief is right about which reports were true.
- That a seed's briefing, drift, luck and reports stay the same from one version to the next. 501
  seeds are pinned to known numbers.
- The honesty of the odds, against a plain model of 50,000 to a million dinghies (src/odds.tests).
  The cases include dusk, several reports, unlikely reports and eight boats, and in each the chart's
  top 10, 40 and 100 squares are within 5 points. The chart is a sample, so that's no guarantee. Of
  1,900 charts measured by hand, about 99 in 100 were within 4 points, and the worst was 8 out. It's
  worse after a long, thorough search that finds nothing. Of 192 charts from rounds 3 to 8 with eight
  all-weather boats on the likeliest squares, 28 were over 5 points out, and the worst was 14.
  Late in long, empty searches by three boats, the top 40 squares of 71 charts were all within 3.5.
- That later requests to a rerun or its original leave the other one alone.
- That each route keeps crews apart, even when a write is repeated, and that a deleted account
  leaves all its exercises.
- Races, crashes and disk faults while a round closes or an exercise is run again.

The limits of 100 exercises and 8 boats are checked at run time.
