// The chart's possible dinghies.
//
// A few reports can leave only a handful of dinghies that fit, and their squares would get far
// better odds than they deserve. So one that would carry too much of the chart shares its weight
// with others like it. Sweeps play no part in that, and no dinghy is dropped.
import random { Rng }
import ./briefing { Briefing }
import ./drift { Course, Dinghy, Drifter }
import ./report { Report }
import ./stretch { Stretch }
import ./sweep { Chance, Weight }

// The chances spread over more squares as the day goes on, and sweeps thin out the likely ones.
const dinghies_at_launch = 5000
const more_each_round = 1500

// The weight is cut into about this many parts after the latest report. Fewer will do after the
// earlier ones, which only have to leave enough dinghies to go on from.
const parts_after_latest = 5000
const parts_after_earlier = 1500

pub data Possible { dinghy: Dinghy, course: Course, weight: Weight }

// Allows for looks that saw nothing.
pub fn Possible.discount(edit self, stretches: [Stretch]) {
  claim 0 < @weight <= old @weight and @course == old @course
  claim if stretches.all(
    part => part.looks.all(look => not @course.at(look.minute).is_within(look.sight, look.from))
  ) {
    @weight == old @weight
  }

  @weight = @weight_after(stretches)
}

// What it would weigh if these looks saw nothing.
pub fn Possible.weight_after(self, stretches: [Stretch]) -> Weight {
  var left = @weight
  for part in stretches { left = part.discount(left, @course) }
  left
}

pub fn total_weight(cloud: [Possible]) -> Int { cloud.sum(possible => Int(possible.weight)) }

// A round's dinghies, split for the first `reports_used` reports. That's most of the work, and one
// more report wouldn't change it.
pub type Stock { rng: Rng, drifter: Drifter, cloud: List<Possible>, reports_used: Int = 0 }

// Every stock starts from the same random numbers, so a round's has the dinghies that the last
// round's started with, and `more_each_round` new ones. Those make two charts of an exercise differ
// a little, apart from time and what has been learned.
pub fn Stock.new(known: Briefing, round: Int, reports: [Report]) -> Stock {
  count = dinghies_at_launch + more_each_round * round
  weight = sweep.full_weight * dinghies_at_launch / count  // so that their total can't overflow
  drifter = Drifter(known)
  var rng = random.new(0), cloud = List<Possible>()
  for _ in 0..count {
    dinghy = drifter.any_dinghy(edit rng)
    course = drifter.drift(edit rng, dinghy)
    cloud.push(Possible { dinghy, course, weight })
  }

  var stock = Stock { rng, drifter, cloud }
  stock.split_for_all_but_latest(reports)
  stock
}

fn Stock.split_for_all_but_latest(edit self, reports: [Report]) {
  while @reports_used + 1 < reports.size {
    @reports_used += 1
    earlier = reports[..@reports_used]
    @cloud =
      split_heavy(edit @rng, @drifter, replace(edit @cloud, []), earlier, parts_after_earlier)
  }
}

// Its dinghies, once they're split for all of `reports`, which are those that it was made for and
// any since. The weights don't yet allow for them.
pub fn Stock.into_cloud(take self, reports: [Report]) -> List<Possible> {
  @split_for_all_but_latest(reports)
  if reports.is_empty() { return take @cloud }
  split_heavy(edit @rng, @drifter, take @cloud, reports, parts_after_latest)
}

// A report, and how much of its weight a dinghy keeps if it doesn't fit it.
pub type Doubt { heard: Report, kept: Chance }

// The cloud mustn't have been weighed yet, since it stands for the flotsam that a mistaken witness
// might have seen.
pub fn Doubt.new(cloud: [Possible], heard: Report) -> Doubt {
  claim result.kept > 0

  fitting =
    cloud.sum(possible => if heard.fits(possible.course) { Int(possible.weight) } else { 0 })
  unit = sweep.full_weight / 1_000_000  // so that Bayes' rule doesn't overflow
  Doubt { heard, kept: heard.doubt(fitting / unit, total_weight(cloud) / unit) }
}

// What's left of `weight` once the report is allowed for, for a dinghy on `course`.
pub fn Doubt.discount(self, weight: Weight, course: Course) -> Weight {
  if @heard.fits(course) { weight } else { sweep.scale(weight, @kept) }
}

fn split_heavy(
  edit rng: Rng,
  drifter: Drifter,
  take cloud: List<Possible>,
  reports: [Report],
  parts: Int,
) -> List<Possible> {
  claim total_weight(result) == total_weight(old cloud)

  weights = weights_given_reports(cloud, reports)
  one_part = weights.sum().ceil_div(parts)
  var finer = List<Possible>()
  for i, possible in take cloud {
    invariant finer.sum(each_one => Int(each_one.weight))
      == (old cloud)[..i].sum(each_one => Int(each_one.weight))

    count = max(weights[i] / one_part, 1)
    finer.append(family_of(edit rng, drifter, possible, count, reports))
  }

  finer
}

// What each dinghy will weigh once the reports are allowed for.
fn weights_given_reports(cloud: [Possible], reports: [Report]) -> List<Int> {
  doubts = reports.map(heard => Doubt(cloud, heard))
  cloud.map(possible => {
    var weight = possible.weight
    for doubt in doubts { weight = doubt.discount(weight, possible.course) }
    Int(weight)
  })
}

// Shares a dinghy's weight along a walk of `count` steps, each to a dinghy that's much like the
// last. A step that would fit different reports isn't taken, and its share stays where the walk is.
// That's Metropolis's rule, under which no kind of dinghy becomes likelier than it was.
fn family_of(
  edit rng: Rng,
  drifter: Drifter,
  take first: Possible,
  count: Int,
  reports: [Report],
) -> List<Possible> {
  require 1 <= count <= first.weight
  claim total_weight(result) == (old first).weight
  claim result.size > 0 and result[0].course == (old first).course

  share = first.weight / count
  var family = List<Possible>(), latest = first
  latest.weight -= (count - 1) * share
  for step in 1..count {
    invariant family.sum(each_one => Int(each_one.weight)) + latest.weight
      == (old first).weight - (count - step) * share

    dinghy = drifter.vary(edit rng, latest.dinghy)
    course = drifter.drift(edit rng, dinghy)
    if reports.all(heard => heard.fits(course) == heard.fits(latest.course)) {
      family.push(replace(edit latest, Possible { dinghy, course, weight: share }))
    } else {
      latest.weight += share
    }
  }

  family.push(latest)
  family
}
