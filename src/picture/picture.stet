// The whole SVG picture, from top to bottom.
import markup
import ../analysis { History }
import ../cautions
import ../ranges { DateRange, all_dates }
import ../summary
import ../weeks { Season }
import ./canvas { Area, Canvas, Spot, left_edge, text_width }
import ./panels
import ./stack

const holiday_style: Html = embed "holiday-style.html"

pub fn render(
  history: History,
  title: Str,
  lists_holidays: Bool = false,
  range: DateRange = all_dates,
) -> Text {
  var page = Canvas.new()
  if lists_holidays { page.add_style(holiday_style) }
  page.write_line("title", 32.0, title)
  page.bottom += 6.0
  for finding in summary.findings(history, range) { page.write_line("lead", 21.0, finding) }
  for caution in cautions.find(history, range) { page.write_line("note", 19.0, caution) }
  draw_key(edit page, lists_holidays)

  days = range.select(history.days)
  stack.draw(edit page, days, lists_holidays)
  panels.draw(edit page, days)
  page.to_svg(title)
}

fn draw_key(edit page: Canvas, lists_holidays: Bool) {
  page.bottom += 28.0
  y = page.bottom
  var x = left_edge
  for season in Season.all {
    page.rect(season.name, Area { x, y: y - 10.0, width: 12.0, height: 12.0 })
    x = name_symbol(edit page, x, season.title)
  }

  page.dot("application", Spot { x: x + 8.0, y: y - 4.0 }, 3.5)
  x = name_symbol(edit page, x, "Application date")
  if lists_holidays {
    page.holiday_mark(Spot { x: x + 8.0, y: y - 4.0 })
    x = name_symbol(edit page, x, "Holiday")
  }

  page.dot("high", Spot { x: x + 8.0, y: y - 4.0 }, 3.0)
  x = name_symbol(edit page, x, "Unusually high")
  page.dot("low", Spot { x: x + 8.0, y: y - 4.0 }, 3.0)
  x = name_symbol(edit page, x, "Unusually low")
  page.rect("broken", Area { x, y: y - 6.0, width: 12.0, height: 4.0 })
  _ = name_symbol(edit page, x, "Broken tracking")
}

// Returns where the next symbol goes.
fn name_symbol(edit page: Canvas, x: F64, name: Str) -> F64 {
  page.text("note", x + 17.0, page.bottom, name)
  x + text_width(name) + 36.0
}
