// The visits and their parts, one above the other. They share a scale, so the bars add up.
import ../analysis { Day }
import ../formats { signed }
import ../parts { Parts }
import ./canvas { Canvas, Spot, left_edge, px, right_edge }
import ./labels { Labels }
import ./scale { Axis }
import ./timeline

table Strip | class: Str       | heading: Str       | note: Str {
  visits    | "visits"         | "Daily visits"     | "Point at a day for its exact parts"
  trend     | "trend"          | "= Trend"          | "The long-term level of a typical day"
  term      | "term-rhythm"    | "+ Term rhythm"    | "What the academic week and application dates add or take"
  weekday   | "weekday-rhythm" | "+ Weekday rhythm" | "What the day of the week adds or takes"
  holiday   | "holiday-effect" | "+ Holidays"       | "What holidays and closures add or take"
  surprise  | "surprise"       | "+ Surprises"      | "What the calendar doesn't explain"
}

const ceiling_height = 200.0

fn Strip.value(self, parts: Parts) -> Int {
  match self {
    :visits => parts.visits
    :trend => parts.trend
    :term => parts.term
    :weekday => parts.weekday
    :holiday => parts.holiday
    :surprise => parts.surprise
  }
}

// Returns how many visits a day's bar stands for, or none if it has no bar.
fn Strip.bar(self, day: Day, ceiling: Int) -> Int? {
  proved require scale.rhythms_fit(day, ceiling)

  claim (result is none) == (day.parts is none)

  // No bar is so long that its axis would shorten it.
  claim if result is some(length) { -ceiling <= length <= ceiling }

  @value((try day.parts).cut_off(ceiling))
}

// A tracked day's five lower bars add up to its top one, which shows as many of its visits as fit.
pub proof fn bars_add_up(day: Day, ceiling: Int) {
  require ceiling >= 1 and scale.rhythms_fit(day, ceiling)

  spec part_strips = [Strip.trend, :term, :weekday, :holiday, :surprise]
  claim if day.parts is some(parts) {
    Strip.visits.bar(day, ceiling) == min(parts.visits, ceiling)
      and part_strips.sum(strip => strip.bar(day, ceiling) else 0) == min(parts.visits, ceiling)
  }
}

pub fn draw(edit page: Canvas, days: [Day], lists_holidays: Bool) {
  timeline.draw_calendar(edit page, days)
  top = page.bottom + 36.0
  for strip in Strip.all {
    if strip == :holiday and not lists_holidays { continue }
    page.write_heading(strip.heading, strip.note)
    if strip == :surprise {
      draw_surprises(edit page, days)
    } else {
      _ = draw_strip(edit page, days, strip)
    }

    if strip is :visits | :surprise { timeline.draw_dates(edit page, days) }
  }

  for at, day in days {
    page.rect("day", scale.band(days, days[at..at + 1], top, page.bottom - top), describe(day))
  }
}

pub fn describe(day: Day) -> Text {
  when = "{formats.day_name(day.date)}, {day.place.title()}"
  parts = day.parts else return "{when}: broken tracking"
  holiday = if day.place.holiday is none { "" } else { "{signed(parts.holiday)} holiday " }
  "{when}: {parts.visits.with_commas()} visits = {parts.trend.with_commas()} trend "
    + "{signed(parts.term)} term {signed(parts.weekday)} weekday {holiday}"
    + "{signed(parts.surprise)} surprise"
}

fn draw_surprises(edit page: Canvas, days: [Day]) {
  (above, below) = (Labels.new(days, :high), Labels.new(days, :low))
  page.bottom += above.height()
  top = page.bottom
  axis = draw_strip(edit page, days, :surprise)
  above.draw(edit page, days, axis, top)
  below.draw(edit page, days, axis, page.bottom)
  page.bottom += below.height()
}

fn draw_strip(edit page: Canvas, days: [Day], strip: Strip) -> Axis {
  var axis = Axis { zero: 0.0, height: ceiling_height, ceiling: scale.ceiling(days) }
  values = days.map(day => strip.bar(day, axis.ceiling))
  var lowest = 0, highest = 0
  for value in values {
    visits = value else continue
    lowest = min(lowest, visits)
    highest = max(highest, visits)
  }

  top = page.bottom
  axis.zero = top + 6.0 + axis.length(highest)
  page.bottom = axis.y(lowest) + if lowest < 0 { 6.0 } else { 0.0 }

  for run in days.chunks_by(day => day.place.week.phase.season) {
    season = run[0].place.week.phase.season
    if season == :vacation { continue }
    page.rect("{season.name} wash", scale.band(days, run, top, page.bottom - top))
  }

  step = scale.round_step(axis.ceiling, 10)
  for tick in lowest / step..=highest / step {
    y = axis.y(tick * step)
    page.horizontal(if tick == 0 { "axis" } else { "grid" }, y, left_edge, right_edge)
    is_total = strip is :visits | :trend
    name = if is_total or tick == 0 { (tick * step).with_commas() } else { signed(tick * step) }
    page.text("tick end", left_edge - 6.0, y + 3.5, name)
  }

  page.path(strip.class, bars(days, values, axis))
  for at, value in values {
    if value is some(visits) and days[at].parts is some(parts) and visits < strip.value(parts) {
      page.arrowhead("overflow", Spot { x: scale.day_middle(days, at), y: axis.y(visits) - 3.0 })
    }
  }

  axis
}

// A broken day has no bar, and nothing is drawn across it.
fn bars(days: [Day], values: [Int?], axis: Axis) -> Text {
  zero = px(axis.zero)
  var outline = ""
  for at, value in values {
    visits = value else continue
    (left, right) = (scale.day_start(days, at), scale.day_start(days, at + 1))
    outline += "M{px(left)} {zero}V{px(axis.y(visits))}H{px(right)}V{zero}"
  }

  outline
}
