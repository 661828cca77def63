// A small panel for each academic week, with all of its years drawn over each other.
import time
import ../analysis { Day }
import ../formats
import ../weeks { Week }
import ./canvas { Area, Canvas, Spot, left_edge, px, right_edge, text_width }
import ./scale { Axis }
import ./stack

const columns = 8
const gap = 10.0
const panel_width = (right_edge - left_edge + gap) / F64(columns) - gap
const title_height = 17.0
const plot_height = 76.0
const row_height = 126.0

// The latest years have colors of their own, and any before them share one.
const year_classes: [Str; 5] = ["year-0", "year-1", "year-2", "year-3", "year-older"]

type Panel { week: Week, days: List<Day> }

pub fn draw(edit page: Canvas, days: [Day]) {
  page.bottom += 14.0
  page.write_heading("Week by week", "Daily visits, with the years aligned by their academic dates")
  latest_first = Set.of(days.map(day => day.place.year)).keys().reversed()
  draw_key(edit page, latest_first)

  ceiling = scale.ceiling(days)
  for row in in_academic_order(days).chunks(columns) {
    axis = Axis {
      zero: page.bottom + title_height + 6.0 + plot_height,
      height: plot_height,
      ceiling,
    }

    for tick in ticks(axis) {
      page.text("tick end", left_edge - 6.0, axis.y(tick) + 3.5, tick.with_commas())
    }

    for column, panel in row {
      left = left_edge + F64(column) * (panel_width + gap)
      draw_frame(edit page, panel.week, left, axis)
      draw_years(edit page, panel.days, latest_first, left, axis)
    }

    page.bottom += row_height
  }
}

// Merges the years' orders, starting with the longest year. A week that only some years have goes
// after the week that it follows there, or else before the first known week that it precedes.
fn in_academic_order(days: [Day]) -> List<Panel> {
  var order = List<Week>()
  for year in days.chunks_by(day => day.place.year[..]).sorted_by(year => -year.size) {
    its_weeks =
      Set.of(year.map(day => day.place.week)).keys().filter(week => not week.is_off_calendar())
    var next = its_weeks.filter_map(week => order.find(week)).first() else order.size
    for week in its_weeks {
      if order.find(week) is some(known) { next = known } else { order.insert(next, week) }
      next += 1
    }
  }

  by_week = days.group_by(day => day.place.week)
  order.map(week => Panel { week, days: by_week[week] })
}

fn draw_key(edit page: Canvas, latest_first: [Text]) {
  var x = left_edge
  for age, year in reverse latest_first.first_items(year_classes.size) {
    is_shared = age == year_classes.size - 1 and latest_first.size > year_classes.size
    name = if is_shared { "{year} and earlier" } else { "{year}" }
    page.horizontal("year {year_classes[age]}", page.bottom + 4.0, x, x + 20.0)
    page.text("note", x + 25.0, page.bottom + 8.0, name)
    x += text_width(name) + 45.0
  }

  page.bottom += 20.0
}

fn ticks(axis: Axis) -> List<Int> {
  step = scale.round_step(axis.ceiling, 4)
  List.filled_by(axis.ceiling / step + 1, tick => tick * step)
}

fn weekday_x(left: F64, weekday: Int) -> F64 { left + panel_width * (F64(weekday) - 0.5) / 7.0 }

fn draw_frame(edit page: Canvas, week: Week, left: F64, axis: Axis) {
  top = page.bottom
  heading = Area { x: left, y: top, width: panel_width, height: title_height }
  page.rect(week.phase.season.name, heading, week.title())
  page.rect("{week.phase.season.name} wash", Area { ..heading, height: axis.zero - top })
  page.text("panel-title middle", left + panel_width / 2.0, top + 12.0, short_title(week))
  for tick in ticks(axis) {
    page.horizontal(if tick == 0 { "axis" } else { "grid" }, axis.y(tick), left, left + panel_width)
  }

  for at, name in formats.weekday_names {
    page.text("tick middle", weekday_x(left, at + 1), axis.zero + 11.0, name[..1])
  }
}

// Cuts the middle out of a long name, since "Semester 1" and "Semester 2" differ only at the end.
fn short_title(week: Week) -> Text {
  max_letters = 27
  excess = week.title().char_count() - max_letters
  if excess <= 0 { return week.title() }

  kept = week.landmark.char_count() - excess - 1
  var landmark = ""
  for at, letter in week.landmark.char_list() {
    if at == kept / 2 { landmark += "…" }
    if at < kept / 2 or at > kept / 2 + excess { landmark.push_char(letter) }
  }

  Week { ..week, landmark }.title()
}

// A line joins only days that follow each other, so it never bridges a broken one.
fn draw_years(edit page: Canvas, days: [Day], latest_first: [Text], left: F64, axis: Axis) {
  // These go first, so that they hide no year's line or dot.
  for day in days {
    if day.place.holiday is not none and day.parts is some(parts) {
      spot = Spot { x: weekday_x(left, day.place.weekday), y: axis.y(parts.visits) }
      page.holiday_mark(spot, tip: stack.describe(day))
    }
  }

  for at, day in days {
    parts = day.parts else continue
    age = latest_first.find(day.place.year) else panic("every day's year is listed")
    class = "year {year_classes[min(age, year_classes.size - 1)]}"
    spot = Spot { x: weekday_x(left, day.place.weekday), y: axis.y(parts.visits) }
    if days.get(at + 1) is some(next)
        and next.parts is some(next_parts)
        and time.days_between(day.date, next.date) == 1
        and next.place.weekday > 1 {
      next_x = weekday_x(left, next.place.weekday)
      page.path(class, "M{px(spot.x)} {px(spot.y)}L{px(next_x)} {px(axis.y(next_parts.visits))}")
    }

    if parts.visits > axis.ceiling { page.arrowhead("overflow", spot) }
    if day.verdict.is_unusual() {
      page.dot(day.verdict.name, spot, 3.2, stack.describe(day))
    } else if day.place.application?.offset == 0 {
      page.dot("application", spot, 2.6, stack.describe(day))
    } else {
      page.dot(class, spot, 0.9, stack.describe(day))
    }
  }
}
