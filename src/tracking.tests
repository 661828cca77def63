import ./helpers { on }

const one_week = """
  date,visits
  2026-01-01,10
  2026-01-03,
  2026-01-04,0
  2026-01-05,2
  2026-01-06,3
  2026-01-07,12
  """

fn believed(keep_zeros: Bool) -> List<Count?> {
  outages = [Outage { start: on("2026-01-05"), end: on("2026-01-06") }]
  readings(visits.parse(one_week), outages, keep_zeros).map(reading => reading.visits)
}

test "a day is broken if it's missing, blank, zero or in an outage" {
  expect believed(false) == [10, none, none, none, none, none, 12]
}

test "zeros can be kept" { expect believed(true) == [10, none, none, 0, none, none, 12] }
