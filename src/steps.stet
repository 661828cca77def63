// Finds the sudden, lasting changes in traffic, where the trend takes a step.
import ./evidence { slopes_to_measure_growth }
import ./jumps { Jump, min_change, sudden_days }
import ./medians { Point, median }
import ./observations { Group }

// `at` is the position of the first tracked day at the new level, and `rise` is a level.
pub data Step { at: Int, rise: Int }

// Takes a jump for a step, without asking whether it lasts.
pub fn Step.new(jump: Jump) -> Step { Step { at: jump.at, rise: jump.rise } }

// The level on each side of a step has to hold for this long.
const lasting_weeks = 26
const lasting_days = 7 * lasting_weeks

// The longest view in which 26 weeks decide the median.
const weeks_in_view = 2 * lasting_weeks - 1

// A drop has passed once traffic has been back for this long.
const recovery_days = 21

// Growth is measured between weeks this far apart, so that few pairs straddle any one change.
const growth_weeks = 8

// Returns the candidates that are steps. `days` has the tracked days' levels without their rhythms.
pub fn among(candidates: [Jump], days: [Point], noise: Int) -> List<Step> {
  points = without_growth(days)
  var found = List<Step>(), start = 0
  for jump in candidates {
    rise = step_between(points[start..jump.at], points[jump.at..]) else continue

    // Growth across a gap is only an estimate, so a step there has to be larger.
    grown = [jump.at - 1, jump.at].map(at => days[at].value - points[at].value)
    if rise.abs() < max(min_change, noise) + (grown[1] - grown[0]).abs() / 4 { continue }

    found.push(Step { at: jump.at, rise })
    start = jump.at
  }

  found
}

// Takes out the growth of the two years around each week, which carries on across any gap.
fn without_growth(points: [Point]) -> List<Point> {
  weeks = points.chunks_by(point => point.day.floor_div(7)).list()
  weekly = weeks.map(week => medians.middle(week))
  var flat = List<Point>(), grown = Point { day: points[0].day, value: 0 }
  for at, week in weeks {
    nearby = weekly[max(at - 52, 0)..min(at + 53, weekly.size)]
    slopes = List.filled_by(max(nearby.size - growth_weeks, 0), first => {
      medians.slope_between(nearby[first], nearby[first + growth_weeks])
    })

    growth = medians.line([grown], if slopes.is_empty() { 0 } else { median(slopes) })
    for point in week {
      grown = Point { day: point.day, value: growth.at(point.day) }
      flat.push(Point { day: point.day, value: point.value - grown.value })
    }
  }

  flat
}

// Returns the rise, if the first of the later days is a step. `earlier` goes back to the last one.
fn step_between(earlier: [Point], later: [Point]) -> Int? {
  if span(earlier) < lasting_days or span(later) < lasting_days { return none }
  before = Side(earlier.last_items(7 * weeks_in_view).reversed())
  after = Side(later.first_items(7 * weeks_in_view))
  rise = after.level - before.level
  if rise.abs() < min_change or not is_near(later[0].value, after.level) { return none }
  if not before.has_enough_weeks(after.level) or not after.has_enough_weeks(before.level) {
    return none
  }

  if not before.leads_for(sudden_days, after.level) { return none }
  if not after.leads_for(lasting_days, before.level) or not after.lasts(before.level) {
    return none
  }

  // A break in the old level doesn't matter if the site was already at it a year ago.
  was_settled = before.is_nearer(before.weeks[before.weeks.size - 1], after.level)
  if not was_settled and not before.lasts(after.level) { return none }

  // The end of a slump can be sudden where the change itself was gradual.
  sudden_rise = (try after.edge(before.level)) - (try before.edge(after.level))
  if sudden_rise * rise.sign() >= min_change { rise } else { none }
}

fn span(points: [Point]) -> Int { points[points.size - 1].day - points[0].day + 1 }

fn is_near(value: Int, level: Int) -> Bool { (value - level).abs() < min_change }

// What's in view on one side of a possible step. The days and the weeks lead away from it. In its
// methods, `other` is the level on the other side.
type Side { days: List<Point>, weeks: List<Int>, level: Int }

fn Side.new(points: [Point]) -> Side {
  all_weeks = points.chunks_by(point => (point.day - points[0].day).abs() / 7).list()
  in_view = all_weeks.first_items(weeks_in_view)
  weeks = in_view.map(week => medians.middle(week).value)
  Side { days: points[..in_view.sum(week => week.size)], weeks, level: median(weeks) }
}

fn Side.is_nearer(self, value: Int, other: Int) -> Bool {
  (value - @level).abs() < (value - other).abs()
}

fn Side.has_enough_weeks(self, other: Int) -> Bool {
  @weeks.count(week => @is_nearer(week, other)) >= lasting_weeks
}

// A day counts for this side's level or against it, unless it's far beyond the other one.
fn Side.vote(self, day: Point, other: Int) -> Int {
  if @is_nearer(day.value, other) { 1 } else if is_near(day.value, other) { -1 } else { 0 }
}

// Whether the step couldn't be better placed within this many days. In a tie, the odd ones are a
// drop.
fn Side.leads_for(self, days: Int, other: Int) -> Bool {
  var lead = 0
  for day in @days.first_items(days) {
    vote = @vote(day, other)
    lead += vote
    if lead < 0 or (lead == 0 and vote < 0 and @level < other) { return false }
  }

  true
}

// Whether this level is still seen 26 weeks from the step, and isn't a drop that passed before
// that.
fn Side.lasts(self, other: Int) -> Bool {
  var days_back = 0
  for day in @days {
    vote = @vote(day, other)
    if vote > 0 and (day.day - @days[0].day).abs() + 1 >= lasting_days { return true }
    days_back = max(days_back - vote, 0)
    if @level < other and days_back >= recovery_days { return false }
  }

  false
}

// The level of the days next to the step, leaving out spikes and drops that are beyond both levels.
fn Side.edge(self, other: Int) -> Int? {
  (low, high) = (min(@level, other) - min_change, max(@level, other) + min_change)
  values = @days.map(point => point.value).filter(value => low < value < high)
  if values.is_empty() { none } else { median(values.first_items(sudden_days)) }
}

// Returns the points as they would be without the steps. Each is measured again on all the like
// days that it comes between, less the growth of those that no step comes between.
pub fn without_steps(points: [Point], like_days: [Group], steps: [Step]) -> List<Point> {
  var level = copy points
  if steps.is_empty() { return level }
  for step in steps { lower(edit level[step.at..], step.rise) }

  pairs =
    like_days.flat_map(group => List.filled_by(group.size - 1, at => (group[at], group[at + 1])))
  if pairs.is_empty() { return level }
  unbroken = pairs.filter(((a, b)) => not steps.any(step => a < step.at <= b))
  measured = if unbroken.size >= slopes_to_measure_growth { unbroken[..] } else { pairs[..] }
  growth = median(measured.map(((a, b)) => medians.slope_between(level[a], level[b])))
  for step in steps {
    excesses = pairs
      .filter(((a, b)) => a < step.at <= b)
      .map(((a, b)) => level[b].value - medians.line([level[a]], growth).at(level[b].day))
    if not excesses.is_empty() { lower(edit level[step.at..], median(excesses)) }
  }

  level
}

fn lower(edit points: [Point], by_level: Int) {
  for edit point in points { point.value -= by_level }
}
