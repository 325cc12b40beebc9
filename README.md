# Search for the Dinghy

This is an HTTP service on which a lifeboat crew practises planning a search, between training
nights. They have eight rounds of 90 minutes, from 06:00 to dusk, to find an invented dinghy that
was last seen in the night. The coordinator assigns areas, the skippers send search patterns, and
the coordinator closes the round, however many real days later. Before that, anyone in the crew can
look ahead into the round, and try out areas and patterns.

The service drifts the real dinghy and thousands of possible ones with the tide and wind, and weighs
those by what each sweep could have seen. So each round returns a new chart of chances, and each
boat's fuel. Some rounds also bring a passer-by's report, which may be mistaken. Once the search is
over, a debrief shows where the dinghy really went.

Every exercise comes from a **seed**, which is a short text such as `gull`. It fixes the weather,
the last sighting, the dinghy's drift, the reports and the lookouts' luck, so the same seed always
sets the same puzzle. The coordinator may choose it, and the crew is then told that it was chosen.
Otherwise the service draws one at random, and keeps it secret until the debrief.

## Running it

    stet build && tmp/main

The service listens on `HOST` and `PORT` (127.0.0.1:8080), and saves its data in the folder `DATA`
(data/).

**There are no invitations.** Anyone who can reach the service can join, name members as skippers
and use up its memory, so it belongs on a network that only the crew can reach.

**Nobody checks an email address.** A member's name may be one, but the service sends no mail, and
the name belongs to whoever joined under it first. So make sure that's your skipper before you give
them a boat.

## Playing a round

Here Ann joins a new service, and plays a round by herself. Paste this into a second terminal, in a
folder where it can save three pictures.

    url=http://127.0.0.1:8080
    field() { sed "s/.*\"$1\":\"\([^\"]*\)\".*/\1/"; }
    figure() { grep -o "\"$1\":[0-9.]*"; }
    token=$(curl -fsS $url/join --json '{"name":"ann","password":"a long password"}' | field token)
    ann() { curl -fsS -H "Authorization: Bearer $token" "$@"; }

    it=$url/exercises/$(ann $url/exercises --json '{"title":"Tuesday","seed":"gull"}' | field id)
    ann $it/rounds/0/chart.svg > launch.svg
    ann $it/boats --json '{"name":"Puffin","class":"inshore","skipper":"ann"}' | figure fuel_litres
    area='{"west":18000,"south":26000,"east":32000,"north":40000}'
    ann $it/boats/1/area -X PUT --json "$area" > /dev/null

    order='{"action":"search","pattern":{"type":"expanding_square",
      "start":{"x":25000,"y":33000},"heading":0,"spacing":800,"legs":9}}'
    ann $it/rounds/1/trial --json '{"boats":[{"number":1,"order":'"$order"'}]}' | figure plan_percent
    ann $it/rounds/1/orders/1 -X PUT --json "$order" > /dev/null
    ann $it/rounds/1/outlook.svg > plan-1.svg

    ann $it/rounds/1/close -X POST | figure fuel_litres
    ann $it/rounds/1/chart.svg > round-1.svg

It prints these three lines:

    "fuel_litres":240.000
    "plan_percent":3.037
    "fuel_litres":146.858

Puffin starts with 240 litres, and the trial gives its pattern a 3% chance of finding the dinghy. It
finds nothing, and ends the round with about 147 litres. Now open the pictures in a browser. The
darker red a square is, the likelier it is to hold the dinghy.

- launch.svg shows where the dinghy may be at 06:00.
- plan-1.svg shows Puffin's area and planned track, over the chances at 06:45.
- round-1.svg shows the chances at 07:30, after that sweep, and Puffin's fuel.

## The API

Places are in metres, with `x` east from the shore and `y` north, each from 0 to 48000. The station
is at (0, 24000). Headings are compass degrees. Rounds and boats are numbered from 1.

| Route | Who | What |
|-|-|-|
| `POST /join`, `POST /login` | anyone | `{name, password}` gives a bearer `token` |
| `POST /logout`, `DELETE /me` | member | Logs out, or deletes the account |
| `POST /exercises` | member | `{title, seed?}` starts one, as its coordinator (100 each) |
| `POST /exercises/:id/rerun` | coordinator | `{title}` starts a new one with the same dinghy, boats and skippers |
| `GET /exercises` | member | Theirs, newest first. Pass a page's `next` as `?from=` |
| `GET /exercises/:id` | crew | The status, the boats and their orders, and the briefing |
| `DELETE /exercises/:id` | coordinator | Deletes it |
| `POST …/boats` | coordinator | `{name, class, skipper}` adds a boat (8 at most) |
| `PUT …/boats/:n/skipper` | coordinator | `{skipper}` names a member |
| `DELETE …/boats/:n/skipper` | coordinator or its skipper | Leaves the boat without one |
| `PUT …/boats/:n/area` | coordinator | `{west, south, east, north}` |
| `PUT …/rounds/:round/orders/:n` | its skipper | `{action}` is `search` with a `pattern`, `hold` or `return_home` |
| `GET …/rounds/:round/outlook` | crew | The open round at `?minute=` (0 to 90, or 45), and what its orders are worth |
| `GET …/rounds/:round/outlook.svg` | crew | The same as a picture, with the planned tracks and earlier sweeps |
| `POST …/rounds/:round/trial` | crew | `{boats: [{number, area?, order?}]}` gives the outlook that those would have. It takes `?minute=`, and saves nothing |
| `POST …/rounds/:round/close` | coordinator | Plays the round, and returns it |
| `GET …/rounds/:round` | crew | The chart, the fuel, and any report or find. Round 0 is the launch |
| `GET …/rounds/:round/chart.svg` | crew | The same as a picture |
| `POST …/call-off` | coordinator | Ends the search early |
| `GET …/debrief` | crew | Once it's over: the seed, the real drift, and which of the rounds' reports were true |

### Boats and patterns

| Pattern `type` | Fields |
|-|-|
| `parallel_track` | `start`, `heading`, `leg`, `spacing`, `legs` (up to 100), `turn` (`left` or `right`) |
| `expanding_square` | `start`, `heading`, `spacing`, `legs` (up to 100) |
| `sector` | `start`, `heading`, `radius` |
| `route` | `waypoints` (2 to 200) |

| Boat `class` | Tank | Burns | Cruises at | Searches at | Sight, in good visibility |
|-|-|-|-|-|-|
| `inshore` | 240 litres | 2 a km | 990 m a minute | 430 m a minute | 800 m |
| `all_weather` | 1,200 litres | 6 a km | 770 m a minute | 370 m a minute | 1,200 m |

A boat cruises to its pattern's start, searches along it, and waits at its end. One with no order
holds its position and burns nothing. Going home takes a round, and fills the tank. A pattern gets
422 if it's `off_chart`, has `no_area`, is `outside_area`, leaves the boat `short_of_fuel` to get
home, or is `too_long` for the round. If it has `legs`, the refusal has `legs_that_fit`, which is
the most that would be accepted, or 0.

The way out to a pattern and the search along it are each rounded up to a whole minute, and together
they have to fit in the round's 90. So a pattern can be `too_long` by rounding alone.

### Charts, outlooks and trials

A chart's `cells` are 1 km squares, named by their centres, with the likeliest first. They show the
end of the round, and the dinghy keeps moving, so aim ahead: `drift_ahead` is how far it's expected
to go in the next one. `swept_percent` is the chance that the round's sweeps had, which is
the `plan_percent` of its last outlook. A square whose chance rounds to 0.000% is left out, though
the dinghy could still be there.

An outlook has the `round`, the minute's `time`, and the `cells` and `off_chart_percent` for then.
Those allow for the closed rounds, but not for the open round's orders. `plan_percent` is the chance
that those orders find the dinghy in this round. Each of its `boats` is as the exercise shows it,
with:

| Figure | What |
|-|-|
| `area_percent` | The squares whose centres are in its area, if it has one. The west and south edges count, but not the east and north |
| `alone_percent` | What `plan_percent` would be if every other boat held |
| `adds_percent` | How much `plan_percent` would fall if this boat held |

A trial assigns each area and then gives each order, for any boats, and is refused as those would
be.

### Debriefs and reruns

A debrief's `drift` gives the real dinghy's place every ten minutes, from the earliest time that it
may have been last seen. It stops where the search ended, which is at the find, at dusk, or at the
end of the last round that was closed before the search was called off.

A rerun is a second go at the same dinghy. It starts at 06:00 with the original's briefing, boats
and present skippers. Each boat is at the station with a full tank, has no area, and holds. From
then on it's an ordinary exercise, whose `is_seed_chosen` is true. An exercise can be run again at
any point, unless its seed was drawn and its search is still on. That gets 409 `still_searching`,
since the rerun would give its dinghy away, so finish it or call it off first.

## What's proved, and what's tested

These are proved of what the service works out and saves:

- **Fuel.** A boat can always get home. It accepts just the tracks that are in its area, fit in the
  round and leave that much fuel, and only sailing its order moves it or changes its fuel.
- **The dinghy.** One seed decides the briefing and the drift, and no request changes them. The
  dinghy is only found on that drift, in a lookout's sight.
- **Secrecy.** While a search is on, its replies give away only the briefing and each closed round's
  report and find. A drawn seed can't be run again until it's over.
- **Rounds.** A round is never rewritten, and brings the seed's report unless that's timed after the
  find. The debrief has exactly the rounds' reports.
- **Charts.** A chart uses only what the crew knows, and adds up to 100%. An empty sweep never rules
  out a possible dinghy, adds to its weight, or changes one that was out of sight.
- **Plans.** Outlooks and trials save nothing, and a round records just the chance that its last
  outlook promised. A one-boat trial's answer is the outlook once that area and order are given.
- **Reruns.** Starting a rerun changes nothing else. With the same boats, skippers, areas and
  orders, it brings the same rounds as its original.
- **Roles.** Only the crew can open an exercise, and only a boat's skipper sends it anywhere. Only
  the coordinator changes anything else, except that a skipper may give up their own boat.

The proofs have limits:

- **Another exercise with the same seed can still give the dinghy away.** A rerun and its original
  share one, so either's debrief shows it while the other is still searching. And anyone who knows
  or guesses a chosen seed can play it elsewhere.
- They cover requests that don't panic, and trust the library's sign-in and store. They take the
  code's word for what's inside an area, in sight or short enough for a round.
- Secrecy doesn't cover how long a reply takes, or the account routes. Of a new exercise, it's only
  proved that it holds nothing from its seed but the briefing.
- A round that an earlier version played may have a report from after its find, and may come out
  differently in a rerun.
- A skipper who gives up a boat can't name a successor, but that isn't proved. The limits of 100
  exercises and 8 boats are checked at run time.

The rest is only tested, including:

- That a request is read correctly and becomes the right order, and that its reply shows the right
  figures.
- The drift and tide, the patterns' shapes and timing, how often lookouts find the dinghy, and that
  a seed gives the same exercise from one version to the next.
- That the odds are true. That takes in how reports and each minute of a sweep are weighed, that an
  empty sweep lowers the odds at all, the squares of charts and outlooks, and each boat's figures.
- That a trial is refused just as the real requests would be, and that the debrief is right about
  which reports were true.
- The pictures: that no gauge shows too little fuel to get home, that markers are on the chart and
  those in one place don't hide each other, and that names fit, going by an estimate of their width.
- That a boat goes to whichever member is named, and that lists, repeated writes and deleted
  accounts keep crews apart.
- That later requests to a rerun or its original leave the other alone.
- Races, crashes and disk faults while a round closes or an exercise is run again.

### How far to trust the odds

A chart is a sample, so its odds are not guaranteed. In the tests, its top 10, 40 and 100 squares
are within 5 points of a plain model with up to a million dinghies. Of 1,900 charts measured by
hand, about 99 in 100 were within 4 points, and the worst was 8 out.

The odds are worse after a long, thorough search that finds nothing. With three boats, the top 40
squares of 71 such charts were all within 3.5 points. With eight all-weather boats on the likeliest
squares, 28 of 192 charts were over 5 points out, and the worst was 14.

## Working on it

NOTES.md has the rules that a change has to keep. `stet prove --thorough` checks the proofs, and
`stet test --thorough --scripts` runs the tests.

A request goes from src/routes.stet through src/replies.stet to src/state.stet, and src/rules.stet
guards what it saves. A route may only call the replies that package.stet lists. Nothing checks that
a newly listed one keeps the dinghy secret, so write its proof in src/secrecy.stet first.

A module's own tests are beside it. Those that call the server are in src/scenes/, with a file for
each subject, and their shared helpers are in src/scenes/helpers/.
