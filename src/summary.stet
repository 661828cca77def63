// The findings in words, for the terminal and for the picture's captions.
//
// They speak of a range's days. What was learned about those days comes from all that were
// analyzed, which are passed as `history`.
import time { Date }
import unicode
import ./analysis { Day, History }
import ./evidence
import ./ranges { DateRange, all_dates }
import ./visits { Count }

// Returns a few sentences, and a table of the unusual days.
pub fn render(history: History, range: DateRange = all_dates) -> Text {
  text = (findings(history, range) + cautions(history, range)).join("\n") + "\n"
  var rows: List<List<Text>> = [["date", "visits", "expected", "surprise", "when"]]
  for day in range.select(history.days) {
    if not day.verdict.is_unusual() { continue }
    parts = day.parts else panic("an unusual day was tracked")
    rows.push([
      day_name(day.date),
      parts.visits.with_commas(),
      parts.expected().with_commas(),
      signed(parts.surprise),
      day.place.title(),
    ])
  }

  if rows.size == 1 { return text }
  text + "\n" + unicode.format_table(rows, [:left, :right, :right, :right])
}

pub fn findings(history: History, range: DateRange = all_dates) -> List<Text> {
  require range.select(history.days).size > 0

  days = range.select(history.days)
  unusual = days.count(day => day.verdict.is_unusual()).with_noun("day is", "days are")
  broken = days.count(day => day.verdict == :broken).with_noun("day is", "days are")
  opening: List<Text> = [
    "Visits from {date_name(days[0].date)} to {date_name(days[days.size - 1].date)}.",
    describe_trend(
      days.filter_map(day => day.parts?.trend),
      history.days.any(day => day.is_fitted() and day.place.week.phase == :in_term),
    ),
  ]

  opening
    + describe_steps(history, range)
    + describe_holidays(days)
    + ["{unusual} unusual, and {broken} blank for broken tracking."]
}

fn describe_trend(trend: [Count], is_term_tracked: Bool) -> Text {
  (first, last) = (trend[0], trend[trend.size - 1])
  change = if first == last {
    "is level at"
  } else {
    "{if last > first { "rose" } else { "fell" }} from {first.with_commas()} to"
  }

  season = if is_term_tracked { "in term" } else { "out of term" }
  "The trend {change} {last.with_noun("visit")} on a typical day {season}."
}

// The day that a step is measured from may be before the range.
fn describe_steps(history: History, range: DateRange) -> List<Text> {
  var sentences = List<Text>(), previous: Count? = none
  for day in history.days {
    trend = day.parts?.trend else continue
    if day.is_step and range.has(day.date) {
      from = previous else panic("a step has tracked days before it")
      sentences.push(
        "A lasting change on {day_name(day.date)} took the trend "
          + "from {from.with_commas()} to {trend.with_commas()}."
      )
    }

    previous = trend
  }

  sentences
}

fn describe_holidays(days: [Day]) -> List<Text> {
  effects = days.filter(day => day.place.holiday is not none).filter_map(day => day.parts?.holiday)
  if effects.is_empty() { return [] }
  total = effects.sum()
  noun = if total.abs() == 1 { "visit" } else { "visits" }
  ["Holidays account for {signed(total)} {noun} on {effects.size.with_noun("tracked day")}."]
}

// Says where there's too little data to trust the findings.
pub fn cautions(history: History, range: DateRange = all_dates) -> List<Text> {
  var sentences = List<Text>()
  end = history.calendar_end
  last = history.days.last_where(day => day.parts is not none) else panic("a day was tracked")
  if last.date > end and last.place.week.phase == :after {
    sentences.push(
      "The calendar has no term or exams after {date_name(end)}, "
        + "so later days are taken for vacation."
    )
  }

  if not history.is_growth_measured {
    sentences.push(
      "Growth or decline can't be told from the term rhythm until a second year is tracked."
    )
  }

  // An empty day is the same in every year, so it votes for no growth.
  fitted = history.days.filter(day => day.is_fitted())
  if fitted.count(day => day.parts?.visits == 0) * 10 > fitted.size {
    sentences.push("So many days have no visits that growth or decline may be hidden.")
  }

  // The trend is the level of a middling week in term, among those that were tracked. So a week
  // that's hidden outside the range matters as much as one in it.
  hidden = history.days
    .filter(
      day => day.place.week.phase == :in_term and history.tally.years_with(day.place.week) == 0
    )
    .group_by(day => day.place.week)
    .count((_, week) => is_lost_to_tracking(week))
  if hidden > 0 {
    sentences.push(
      "Broken tracking hides {hidden.with_noun("week")} of term in every year, "
        + "so the trend may be too low or too high."
    )
  }

  days = range.select(history.days)
  shown = Set.of(days.map(day => day.place.week))
  thin = shown.count(week => 0 < history.tally.years_with(week) < evidence.years_to_outvote)
  if thin > 0 {
    sentences.push(
      "{thin.with_noun("academic week was", "academic weeks were")} tracked in under three years, "
        + "too few to tell an odd week from the rhythm."
    )
  }

  unjudged = days.count(day => day.verdict == :unjudged)
  if unjudged > 0 {
    sentences.push("{unjudged.with_noun("day has", "days have")} too few like days to be judged.")
  }

  sentences
}

// Whether broken tracking is why no year shows a week. Holidays can take up a whole week too.
fn is_lost_to_tracking(week: [Day]) -> Bool {
  week.any(day => day.place.holiday is none)
    and week.group_by(day => day.place.year).all((_, year) => year.any(day => day.parts is none))
}

pub fn signed(number: Int) -> Text {
  "{if number < 0 { "−" } else { "+" }}{number.abs().with_commas()}"
}

pub const weekday_names: [Str; 7] = ["Mon", "Tue", "Wed", "Thu", "Fri", "Sat", "Sun"]

pub fn month_name(date: Date) -> Text { time.month_names[date.month - 1].first_bytes(3) }

pub fn date_name(date: Date) -> Text { "{date.day} {month_name(date)} {date.year}" }

pub fn day_name(date: Date) -> Text { "{weekday_names[date.weekday() - 1]} {date_name(date)}" }
