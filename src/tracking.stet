// Decides which days' counts can be believed. A broken day's count goes no further than this.
import time { Date }
import ./calendar { Outage }
import ./visits { Count, VisitLog }

// `visits` is none if tracking was broken that day.
pub data Reading { date: Date, visits: Count? }

pub spec fn is_broken(log: VisitLog, outages: [Outage], keep_zeros: Bool, date: Date) -> Bool {
  not log.counts.has(date)
    or (log.counts.get(date) == 0 and not keep_zeros)
    or any outage in outages { outage.start <= date <= outage.end }
}

// Returns a reading for every day from the log's first to its last.
pub fn readings(log: VisitLog, outages: [Outage], keep_zeros: Bool) -> List<Reading> {
  claim result.map(reading => reading.date) == log.first.through(log.last)
  claim every reading in result {
    if is_broken(log, outages, keep_zeros, reading.date) {
      reading.visits is none
    } else {
      reading.visits == log.counts.get(reading.date)
    }
  }

  log.first.through(log.last).map(date => {
    Reading { date, visits: tracked_count(log, outages, keep_zeros, date) }
  })
}

fn tracked_count(log: VisitLog, outages: [Outage], keep_zeros: Bool, date: Date) -> Count? {
  if outages.any(outage => outage.start <= date <= outage.end) { return none }
  count = try log.counts.get(date)
  if count > 0 or keep_zeros { count } else { none }
}
