// Says where there's too little data to trust the findings.
import ./analysis { Day, History }
import ./evidence { Tally, years_to_outvote }
import ./formats { date_name }
import ./ranges { DateRange, all_dates }

// The calendar and the trend stand behind every day, so their cautions go by the whole history.
pub fn find(history: History, range: DateRange = all_dates) -> List<Text> {
  shown = range.select(history.days)
  [
    calendar_ran_out(history),
    growth_unknown(history),
    empty_days(history),
    hidden_weeks(history),
    weeks_with_few_years(shown, history.tally),
    unjudged_days(shown),
  ].filter_map(caution => caution)
}

// The weekend after the calendar's end may still be counted with its term or exams.
fn calendar_ran_out(history: History) -> Text? {
  last = history.days.last_where(day => day.parts is not none) else panic("a day was tracked")
  if last.date <= history.calendar_end or last.place.week.phase != :after { return none }
  "The calendar has no term or exams after {date_name(history.calendar_end)}, "
    + "so later days are taken for vacation."
}

fn growth_unknown(history: History) -> Text? {
  if history.is_growth_measured { return none }
  "Growth or decline can't be told from the term rhythm until a second year is tracked."
}

// An empty day is the same in every year, so it votes for no growth.
fn empty_days(history: History) -> Text? {
  fitted = history.days.count(day => day.is_fitted())
  empty = history.days.count(day => day.is_fitted() and day.parts?.visits == 0)
  if empty * 10 <= fitted { return none }
  "So many days have no visits that growth or decline may be hidden."
}

// The trend is the level of a middling week in term, among those that were tracked.
fn hidden_weeks(history: History) -> Text? {
  hidden = history.days
    .filter(
      day => day.place.week.phase == :in_term and history.tally.years_with(day.place.week) == 0
    )
    .group_by(day => day.place.week)
    .count((_, week) => is_lost_to_tracking(week))
  if hidden == 0 { return none }
  "Broken tracking hides {hidden.with_noun("week")} of term in every year, "
    + "so the trend may be too low or too high."
}

// Whether broken tracking is why no year shows a week. Holidays can take up a whole week too.
fn is_lost_to_tracking(week: [Day]) -> Bool {
  week.any(day => day.place.holiday is none)
    and week.group_by(day => day.place.year).all((_, year) => year.any(day => day.parts is none))
}

fn weeks_with_few_years(shown: [Day], tally: Tally) -> Text? {
  weeks = Set.of(shown.map(day => day.place.week))
  count = weeks.count(week => 0 < tally.years_with(week) < years_to_outvote)
  if count == 0 { return none }
  "{count.with_noun("academic week was", "academic weeks were")} tracked in under three years, "
    + "too few to tell an odd week from the rhythm."
}

fn unjudged_days(shown: [Day]) -> Text? {
  count = shown.count(day => day.verdict == :unjudged)
  if count == 0 { return none }
  "{count.with_noun("day has", "days have")} too few like days to be judged."
}
