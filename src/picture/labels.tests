import random
import time
import ../campus { analyzed, traffic }

test "crowded surprises all get a label, and no two labels overlap" {
  var counts = traffic(noise: 0.1)
  first = each(0, 700, counts.size - 58)
  for at in first..first + 60 by 3 { counts[at] *= 5 }
  placed = Labels.new(analyzed(counts), :high).placed
  expect placed.size == 20
  for at, label in placed {
    expect canvas.left_edge <= label.left and label.right <= right_edge
    for other in placed[..at] {
      expect label.row != other.row or label.right <= other.left or other.right <= label.left
    }
  }
}

test "scattered surprises share rows, and each label still points at its own day" (seed: u64) {
  var rng = random.new(seed), counts = List.filled(400, 1000)
  spikes = List.filled_by(25, fortnight => 14 * (fortnight + 1) + rng.below(12))
  for at in spikes { counts[at] = 5000 }
  days = analyzed(counts)
  found = days.filter(day => day.verdict == :high)
  labels = Labels.new(days, :high)
  expect labels.placed.size == found.size and labels.rows < found.size
  for at, label in labels.placed {
    day = found[found.size - 1 - at]
    expect label.heading == "{formats.date_name(day.date)}: +4,000"
    expect (label.x - scale.day_middle(days, time.days_between(days[0].date, day.date))).abs()
      < 0.01
    for other in labels.placed[..at] { expect label.row != other.row or label.right <= other.left }
  }
}
