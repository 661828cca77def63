import ./campus { analyzed }
import ./helpers { day }

test "a range has just the days between its ends, and is refused if none was tracked" {
  counts = [0, 5, 0, 0, 7, 0]
  days = analyzed(counts)
  ends: List<Int?> = [none, -9000, -1, 0, 1, 2, 3, 4, 5, 6, 9000]
  for from in ends {
    for to in ends {
      range = DateRange { from: from.map(at => day(at)), to: to.map(at => day(at)) }
      inside = [0, 1, 2, 3, 4, 5].filter(at => (from else 0) <= at <= (to else 5))
      expect range.select(days) == inside.map(at => days[at])
      if inside.any(at => counts[at] > 0) {
        range.refuse_if_untracked(days)
      } else {
        expect range.refuse_if_untracked(days) fails InputError { .. }
      }
    }
  }
}

test "a tracked holiday is enough for a range, and so is a 0 that's kept" {
  range = DateRange { from: day(1) }
  range.refuse_if_untracked(analyzed([5, 7], "Y0,holiday,Open day,{day(1)},\n"))
  range.refuse_if_untracked(analyzed([5, 0], keep_zeros: true))
}
