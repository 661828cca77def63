import ../campus { analyzed, traffic }

test "crowded surprises all get a label, and no two labels overlap" {
  var counts = traffic(noise: 0.1)
  first = each(0, 700, counts.size - 58)
  for at in first..first + 60 by 3 { counts[at] *= 5 }
  placed = Labels.new(analyzed(counts), :high).placed
  expect placed.size == 20
  for at, label in placed {
    expect canvas.left_edge <= label.left and label.right <= right_edge
    for other in placed[..at] {
      expect label.row != other.row or label.right <= other.left or other.right <= label.left
    }
  }
}
