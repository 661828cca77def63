import ../campus { analyzed, traffic }

test "each day is in the one panel of its week" {
  days = analyzed(traffic(days: each(1, 400, campus.four_years)))
  panels = in_academic_order(days)
  expect Set.of(panels.map(panel => panel.week)).size == panels.size
  expect panels.all(panel => panel.days.all(day => day.place.week == panel.week))
  expect panels.flat_map(panel => panel.days).sorted_by(day => day.date) == days
}

test "panels follow the academic year, though its vacations vary in length" {
  titles = in_academic_order(analyzed(traffic())[each(0, 200)..]).map(panel => panel.week.title())
  last_of_term = titles.find("Autumn week 11") else panic("Autumn has 11 weeks")
  expect titles[last_of_term + 1..last_of_term + 10].join(", ")
    == "1 week after Autumn, 2 weeks after Autumn, 3 weeks after Autumn, 4 weeks after Autumn, "
      + "4 weeks before Spring, 3 weeks before Spring, 2 weeks before Spring, "
      + "1 week before Spring, Spring week 1"
}

test "a broken day has no dot, and no line crosses it" {
  var page = Canvas.new()
  draw(edit page, analyzed([5, 6, 0, 7, 8, 3, 2]))
  expect page.to_svg("").count("<circle class='year") == 6
  key_lines = 1
  expect page.to_svg("").count("<path class='year") == 4 + key_lines
}

test "a panel puts each day's own count at its weekday, in its year's color" {
  var counts = List.filled(800, 1000)
  (first_wednesday, second_friday) = (58, 438)
  counts[first_wednesday] = 990
  counts[second_friday] = 1010
  days = analyzed(counts)
  var page = Canvas.new()
  axis = Axis { zero: 2000.0, height: 2000.0, ceiling: 2000 }
  draw_years(edit page, [days[first_wednesday], days[second_friday]], ["Y1", "Y0"], 0.0, axis)
  svg = page.to_svg("")
  expect svg.contains("class='year year-1' cx='{px(panel_width * 2.5 / 7.0)}' cy='1010.00'")
  expect svg.contains("class='year year-0' cx='{px(panel_width * 4.5 / 7.0)}' cy='990.00'")
}

expect short_title(Week { landmark: "Undergraduate Semester 2", phase: :before, number: 3 })
  == "3 weeks before Under…ster 2"
