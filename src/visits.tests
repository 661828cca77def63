import ./helpers { on }

fn refusal(text: Str) -> Text {
  _ = parse(text) catch e { return e.message }
  "accepted"
}

test "days may come in any order, and a blank one has no count" {
  log = parse("date,visits\n2026-01-03,7\n2026-01-05,\n2026-01-01,N/A\n2026-01-02,0\n")
  expect log.first == on("2026-01-01") and log.last == on("2026-01-05")
  expect log.counts == Map.of_pairs([(on("2026-01-02"), 0), (on("2026-01-03"), 7)])
}

test "a spreadsheet's export is read as it is" {
  log = parse("\u{feff}Pages;Date; VISITS\r\n90;2026-01-01; 12 \r\n;;\r\n")
  expect log.counts == Map.of_pairs([(on("2026-01-01"), 12)])
}

test "a mistake is reported with its line" {
  expect refusal("") == `the first line has no column called "date"`
  expect refusal("date,users\n") == `the first line has no column called "visits"`
  expect refusal("date,visits\n") == "it lists no days"
  expect refusal("date,visits\n2026-02-30,1")
    == `line 2: date should look like 2026-09-28, but is "2026-02-30"`
  expect refusal("date,visits\n2026-01-01,\n2026-01-01,2") == "line 3: 2026-01-01 is listed twice"
  expect refusal("date,visits\n2026-01-01,\"2") == "line 2: a quote isn't closed"
}

test "a count has to be a whole number in range" {
  cell = each("-1", "1.5", "many", "1000000000001", "99999999999999999999")
  expect refusal("date,visits\n2026-01-01,{cell}")
    == "line 2: visits should be blank or a whole number up to a trillion, but is \"{cell}\""
}
