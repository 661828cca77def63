// The calendar above the stacked parts, and the dates below them.
import ../analysis { Day }
import ../formats { date_name }
import ./canvas { Canvas, Spot, text_width }
import ./scale

pub fn draw_calendar(edit page: Canvas, days: [Day]) {
  top = page.bottom + 36.0
  for year in days.chunks_by(day => day.place.year[..]) {
    band = scale.band(days, year, top, 18.0)
    name = year[0].place.year
    page.vertical("axis", band.x, top - 18.0, top)
    if text_width(name) + 5.0 < band.width { page.text("strong", band.x + 5.0, top - 7.0, name) }
  }

  for period in days.chunks_by(day => period_name(day)) {
    band = scale.band(days, period, top, 18.0)
    name = period_name(period[0])
    page.rect(period[0].place.week.phase.season.name, band, "{name}, {date_range(period)}")
    if text_width(name) < band.width {
      page.text("tick middle", band.x + band.width / 2.0, top + 12.5, name)
    }
  }

  for run in days.chunks_by(day => day.verdict == :broken) {
    if run[0].verdict != :broken { continue }
    page.rect(
      "broken",
      scale.band(days, run, top + 20.0, 4.0),
      "Broken tracking, {date_range(run)}",
    )
  }

  for at, day in days {
    if day.place.application is some(near) and near.offset == 0 {
      center = Spot { x: scale.day_middle(days, at), y: top + 23.0 }
      page.dot("application", center, 3.5, "{near.name}, {date_name(day.date)}")
    }
  }

  for run in days.chunks_by(day => day.place.holiday) {
    holiday = run[0].place.holiday else continue
    band = scale.band(days, run, 0.0, 0.0)
    center = Spot { x: band.x + band.width / 2.0, y: top + 32.0 }
    page.holiday_mark(center, band.width, "{holiday.name}, {date_range(run)}")
  }

  page.bottom = top + 22.0
}

fn period_name(day: Day) -> Text {
  week = day.place.week
  if week.phase.season == :vacation { "Vacation" } else { week.landmark }
}

pub fn date_range(run: [Day]) -> Text {
  (first, last) = (run[0].date, run[run.size - 1].date)
  if first == last { return date_name(first) }
  if first.year_month() == last.year_month() { return "{first.day}–{date_name(last)}" }
  "{date_name(first)} – {date_name(last)}"
}

// Marks Mondays on a short timeline, and otherwise as many months as there's room for. A few
// days with no Monday have their first one marked.
pub fn draw_dates(edit page: Canvas, days: [Day]) {
  months = days.size / 30
  months_apart = [1, 2, 3, 6].first_where(step => step * 18 >= months)
    else (12 * scale.round_step(months / 12, 18))
  has_monday = days.any(day => day.date.weekday() == 1)
  for at, day in days {
    date = day.date
    is_marked = if months < 3 {
      date.weekday() == 1 or (at == 0 and not has_monday)
    } else {
      date.day == 1 and (date.year * 12 + date.month - 1) % months_apart == 0
    }

    if not is_marked { continue }

    x = scale.day_start(days, at)
    name = if months < 3 { date_name(date) } else { "{formats.month_name(date)} {date.year}" }
    page.vertical("axis", x, page.bottom, page.bottom + 5.0)
    page.text("tick middle", x, page.bottom + 16.0, name)
  }

  page.bottom += 16.0
}
