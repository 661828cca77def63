// The findings in words, for the terminal and for the picture's captions.
//
// They speak of a range's days. What was learned about those days comes from the whole history.
import unicode
import ./analysis { Day, History }
import ./cautions
import ./formats { date_name, day_name, signed }
import ./ranges { DateRange, all_dates }
import ./visits { Count }

// Returns a few sentences, and a table of the unusual days.
pub fn render(history: History, range: DateRange = all_dates) -> Text {
  text = (findings(history, range) + cautions.find(history, range)).join("\n") + "\n"
  var rows: List<List<Text>> = [["date", "visits", "expected", "surprise", "when"]]
  for day in range.select(history.days) {
    if not day.verdict.is_unusual() { continue }
    parts = day.parts else panic("an unusual day was tracked")
    rows.push([
      day_name(day.date),
      parts.visits.with_commas(),
      parts.expected().with_commas(),
      signed(parts.surprise),
      day.place.title(),
    ])
  }

  if rows.size == 1 { return text }
  text + "\n" + unicode.format_table(rows, [:left, :right, :right, :right])
}

pub fn findings(history: History, range: DateRange = all_dates) -> List<Text> {
  require range.select(history.days).size > 0

  days = range.select(history.days)
  unusual = days.count(day => day.verdict.is_unusual()).with_noun("day is", "days are")
  broken = days.count(day => day.verdict == :broken).with_noun("day is", "days are")
  opening: List<Text> = [
    "Visits from {date_name(days[0].date)} to {date_name(days[days.size - 1].date)}.",
    describe_trend(
      days.filter_map(day => day.parts?.trend),
      history.days.any(day => day.is_fitted() and day.place.week.phase == :in_term),
    ),
  ]

  opening
    + describe_steps(history, range)
    + describe_holidays(days)
    + ["{unusual} unusual, and {broken} blank for broken tracking."]
}

fn describe_trend(trend: [Count], is_term_tracked: Bool) -> Text {
  (first, last) = (trend[0], trend[trend.size - 1])
  change = if first == last {
    "is level at"
  } else {
    "{if last > first { "rose" } else { "fell" }} from {first.with_commas()} to"
  }

  season = if is_term_tracked { "in term" } else { "out of term" }
  "The trend {change} {last.with_noun("visit")} on a typical day {season}."
}

// The day that a step is measured from may be before the range.
fn describe_steps(history: History, range: DateRange) -> List<Text> {
  var sentences = List<Text>(), previous: Count? = none
  for day in history.days {
    trend = day.parts?.trend else continue
    if day.is_step and range.has(day.date) {
      from = previous else panic("a step has tracked days before it")
      sentences.push(
        "A lasting change on {day_name(day.date)} took the trend "
          + "from {from.with_commas()} to {trend.with_commas()}."
      )
    }

    previous = trend
  }

  sentences
}

fn describe_holidays(days: [Day]) -> List<Text> {
  effects = days.filter(day => day.place.holiday is not none).filter_map(day => day.parts?.holiday)
  if effects.is_empty() { return [] }
  total = effects.sum()
  noun = if total.abs() == 1 { "visit" } else { "visits" }
  ["Holidays account for {signed(total)} {noun} on {effects.size.with_noun("tracked day")}."]
}
