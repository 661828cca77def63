// These tests read the finished SVG, since the rules are about what's displayed.
import time
import ../campus { analyzed, traffic }
import ../helpers { later, on, range_of, stretch }
import ../steady { Site, two_terms }

// Returns each piece of `text` that's between an `opening` and the next `closing`.
fn between(text: Str, opening: Str, closing: Str) -> List<Text> {
  text.split_text(opening).list()[1..].map(piece => "{piece.cut_text(closing).0}")
}

fn texts(svg: Str, class: Str) -> List<Text> {
  between(svg, "<text class='{class}", "<").map(text => "{text.cut('>').1 else ""}")
}

fn number(text: Str) -> F64 {
  text.replace(",", "").replace("−", "-").to_float() else panic("the picture has a number here")
}

// Returns the left edge and the height of each bar in a strip.
fn bars(svg: Str, class: Str) -> List<(F64, F64)> {
  between(between(svg, "<path class='{class}' d='", "'")[0], "M", "H").map(bar => {
    numbers = bar.replace("V", " ").words().map(word => number(word))
    (numbers[0], numbers[1] - numbers[2])
  })
}

const part_classes: [Str; 4] = ["trend", "term-rhythm", "weekday-rhythm", "surprise"]

// The timeline is 1,170 wide, so each of these days is one pixel.
fn with_outage() -> List<Int> {
  var counts = traffic(days: 1170, noise: 0.2)
  for at in 500..520 { counts[at] = 0 }
  counts
}

test "the numbers shown for each day add up to the count that was supplied" {
  counts = with_outage()
  history = campus.history(counts)
  tips = between(render(history, ""), "<rect class='day'", "</title>")
  expect tips.size == counts.size
  for at, tip in tips {
    expect tip.ends_with(": broken tracking") == (counts[at] == 0)
    if counts[at] == 0 { continue }
    words = between(tip, ": ", "<")[0].words().map(word => "{word}")
    expect number(words[0]) == F64(counts[at])
    expect [3, 5, 7, 9].sum(position => number(words[position])) == F64(counts[at])

    shown = [3, 5, 7, 9].map(position => (words[position + 1], number(words[position])))
    expect history.days[at].parts is some(p)
      and shown == [
        ("trend", F64(p.trend)),
        ("term", F64(p.term)),
        ("weekday", F64(p.weekday)),
        ("surprise", F64(p.surprise)),
      ]
  }
}

// A spike may be cut off in the visits alone, or be too tall even for the surprises.
test "the bars add up too, even where a spike is cut off" {
  (vacation_day, term_day) = (380, 1150)
  var counts = with_outage()
  if each(none, some(3000), some(20_000)) is some(spike) {
    counts[each(vacation_day, term_day)] = spike
  }

  svg = render(campus.history(counts), "")
  strips = part_classes.map(class => bars(svg, class))
  for at, (_, height) in bars(svg, "visits") {
    expect (strips.sum(strip => strip[at].1) - height).abs() <= 0.05
  }
}

test "each strip shows its own part, on the same scale" {
  history = campus.history(with_outage())
  svg = render(history, "")
  tracked = history.days.filter_map(day => day.parts)
  per_visit = bars(svg, "visits")[0].1 / F64(tracked[0].visits)
  for position, class in part_classes {
    for at, (_, height) in bars(svg, class) {
      day = tracked[at]
      part = [day.trend, day.term, day.weekday, day.surprise][position]
      expect (height - per_visit * F64(part)).abs() <= 0.05
    }
  }
}

test "a spike's dot and arrowhead are at the end of its shortened bar" {
  var counts = List.filled(1170, 1000)
  counts[500] = 2000
  svg = render(campus.history(counts), "")
  bar = between(between(svg, "<path class='surprise' d='", "'")[0], "M570.00 ", "H")[0]
  (zero, some(top)) = bar.cut('V') else panic("a bar has two ends")

  // The axis ends at 1,250 visits, and is 200 high.
  expect (number(zero) - number(top) - 40.0).abs() <= 0.01
  expect svg.contains("<circle class='high' cx='570.50' cy='{top}'")
  expect svg.contains("<path class='overflow' d='M570.50 {canvas.px(number(top) - 3.0)}h")
}

test "every strip has a bar for just the tracked days" {
  svg = render(campus.history(with_outage()), "")
  tracked = List.filled_by(1170, at => at).filter(at => at < 500 or at >= 520)
  for class in ["visits", "trend", "term-rhythm", "weekday-rhythm", "surprise"] {
    expect bars(svg, class).map(bar => bar.0) == tracked.map(at => left_edge + F64(at))
  }
}

test "the timeline marks just the days with broken tracking" {
  marks = between(render(campus.history(with_outage()), ""), "<rect class='broken' ", "</rect>")
  [_in_key, mark] = marks else panic("there's one outage")
  expect mark.starts_with("x='570.00'") and mark.contains("width='20.00'")
  expect mark.contains("Broken tracking, 14 Dec 2023 – 2 Jan 2024")
}

test "just the unusual days are labeled, with their dates and exact surprise" {
  var counts = List.filled(140, 1000)
  counts[58] = 90_000
  counts[65] = 100
  counts[66] = 200
  svg = render(campus.history(counts), "")
  expect texts(svg, "label") == [
    "28 Sep 2022: +89,000",
    "Autumn week 1",
    "5–6 Oct 2022: −1,700",
    "2 days, starting Autumn week 2",
  ]

  // The spike runs off the top of the visits, the surprises and its week's panel.
  expect svg.count("<path class='overflow'") == 3
}

test "a step is drawn on its day, and told after the trend" {
  svg = render(campus.history(List.filled(600, 999) + List.filled(570, 499)), "")
  expect texts(svg, "lead")[1..3] == [
    "The trend fell from 999 to 499 visits on a typical day in term.",
    "A lasting change on Sat 23 Mar 2024 took the trend from 999 to 499.",
  ]

  expect bars(svg, "trend").chunks_by(bar => bar.1 > 120.0).map(run => run.size) == [600, 570]
}

const holiday_rows = """
  Y0,holiday,Arts & Crafts,2022-10-12,2022-10-13
  Y1,holiday,Arts & Crafts,2023-10-18,2023-10-19
  Y2,holiday,Arts & Crafts,2024-10-02,2024-10-03
  Y1,holiday,Snow day,2024-02-06,
  """

// The holiday halves the traffic, and its last year has a real drop. The snow day is broken.
fn with_holidays() -> List<Int> {
  var counts = List.filled(1170, 999)
  for at in [72, 73, 443, 444] { counts[at] = 499 }
  for at in [793, 794] { counts[at] = 99 }
  counts[554] = 0
  counts
}

fn holiday_picture(counts: [Int]) -> Text { render(campus.history(counts, holiday_rows), "", true) }

test "a calendar with no holiday leaves no trace of them" {
  expect not render(campus.history(with_outage()), "").lower_ascii().contains("holiday")
}

test "holidays have a strip above the surprises, and a total among the findings" {
  svg = holiday_picture(with_holidays())
  expect texts(svg, "heading")[3..6] == ["+ Weekday rhythm", "+ Holidays", "+ Surprises"]
  expect svg.contains(">Holidays account for −3,000 visits on 6 tracked days.<")

  heights = bars(svg, "holiday-effect").filter(bar => bar.1 != 0.0)
  expect heights.map(bar => bar.0 - left_edge) == [72.0, 73.0, 443.0, 444.0, 793.0, 794.0]
  expect heights.all(bar => (bar.1 + 100.1).abs() <= 0.02)
}

test "the five bars add up, whatever a holiday adds or takes" {
  var counts = with_holidays()
  for at in [72, 443, 793][..each(1, 3)] {
    for offset in 0..2 { counts[at + offset] = each(1, 50_000) }
  }

  svg = holiday_picture(counts)
  strips = (part_classes[..] + ["holiday-effect"]).map(class => bars(svg, class))
  expect strips.all(strip => strip.size == counts.size - 1)
  for at, (_, height) in bars(svg, "visits") {
    expect (strips.sum(strip => strip[at].1) - height).abs() <= 0.05
  }
}

test "the key, the timeline and the panels mark holidays, and a broken one has no dot to mark" {
  svg = holiday_picture(with_holidays())
  expect svg.contains(">Holiday</text>")
  marks = between(svg, "<rect class='holiday' ", "</rect>")
  expect marks.size == 1 + 4 + 6
  expect marks[1].starts_with("x='138.50'") and marks[1].contains("width='9.00'")
  expect marks[1].contains("Arts &amp; Crafts, 12–13 Oct 2022")
  expect marks[3].contains("Snow day, 6 Feb 2024")
  expect marks[5..].all(mark => mark.contains("−500 holiday"))
}

test "pointing at a day gives its holiday and part, and a label names the holiday that it starts on" {
  svg = holiday_picture(with_holidays())
  tips = between(svg, "<rect class='day'", "</title>")
  expect tips[793].ends_with(
    "Autumn week 2, Arts &amp; Crafts: 99 visits = 999 trend +0 term +0 weekday −500 holiday −400 surprise"
  )
  expect tips[554].ends_with("Snow day: broken tracking")
  expect texts(svg, "label")
    == ["2–3 Oct 2024: −800", "2 days, starting Autumn week 2, Arts &amp; Crafts"]
}

// The first day of the steady site's last Autumn term, a Monday.
const last_autumn = on("2024-09-23")

test "a range's days fill the width, with the parts that they have in the whole picture" {
  var site = Site()
  site.add_outage(stretch(later(last_autumn, -5), 7))
  history = site.history()
  svg = render(history, "", range: range_of(last_autumn, 30))
  for class in part_classes[..] + ["visits"] {
    expect bars(svg, class).map(bar => bar.0)
      == List.filled_by(28, at => left_edge + 39.0 * F64(at + 2))
  }

  [tips, all_tips] = [svg, render(history, "")].map(picture => {
    between(picture, "<rect class='day'", "</title>").map(tip => between(tip, "<title>", "<")[0])
  }) else panic("there are two pictures")

  first = time.days_between(steady.first_day, last_autumn)
  expect tips == all_tips[first..first + 30]
  expect texts(svg, "lead")[0] == "Visits from 23 Sep 2024 to 22 Oct 2024."
  expect not svg.contains("second year") and not svg.contains("under three years")
}

test "a range's scale fits its own days, however busy the others were" {
  var site = Site()
  site.add_holiday("Open day", [later(last_autumn, -1)], 500.0)
  svg = render(site.history(), "", true, range_of(last_autumn, each(1, 75)))
  expect (bars(svg, "visits")[0].1 - 200.0).abs() <= 0.01
  expect not svg.contains("Open day")
}

test "a range has panels for its own weeks, with dots for its own days" {
  svg = render(Site().history(), "", range: range_of(later(last_autumn, -1), 9))
  expect texts(svg, "panel-title") == ["1 week before Autumn", "Autumn week 1", "Autumn week 2"]
  expect svg.count("<circle class='year") == 9
}

test "a label totals only the days in the range" {
  var site = Site()
  site.set_visits(stretch(on("2024-10-01"), 3), 2999)
  history = site.history()
  expect texts(render(history, "", range: range_of(on("2024-10-02"), 66)), "label")
    == ["2–3 Oct 2024: +4,000", "2 days, starting Autumn week 2"]
  expect texts(render(history, "", range: range_of(last_autumn, 9)), "label")
    == ["1 Oct 2024: +2,000", "Autumn week 2"]
  expect texts(render(history, "", range: range_of(last_autumn, 8)), "label") == []
}

// The names of terms have this class too, but no year.
fn axis_dates(svg: Str) -> List<Text> {
  texts(svg, "tick middle").filter(text => text.contains(" 202"))
}

// There's an axis under the visits, and another under the surprises.
test "a Tuesday to a Saturday has its first day on the time axis" {
  svg = render(Site().history(), "", range: range_of(on("2024-10-15"), 5))
  expect axis_dates(svg) == ["15 Oct 2024", "15 Oct 2024"]
}

test "every picture has a date on its time axis, wherever it starts and however long it is" {
  set_time_limit(120s)
  history = Site().history()
  for first in stretch(on("2021-08-30"), 7) {
    for length in [1, 2, 3, 4, 5, 6, 7, 8, 89, 90, 570, 1110] {
      expect axis_dates(render(history, "", range: range_of(first, length))) != []
    }
  }
}

test "the cautions about the calendar and about growth are drawn in order, whatever the range" {
  var site = Site.with_calendar(two_terms(1), "2021-08-02", "2022-04-30")
  site.scale(stretch(steady.first_day, 41), 0.0)
  svg = render(
    site.history(keep_zeros: true),
    "",
    range: each(all_dates, range_of(on("2021-10-01"), 11)),
  )
  expect texts(svg, "note")[..3] == [
    "The calendar has no term or exams after 25 Mar 2022, so later days are taken for vacation.",
    "Growth or decline can&#39;t be told from the term rhythm until a second year is tracked.",
    "So many days have no visits that growth or decline may be hidden.",
  ]
}
