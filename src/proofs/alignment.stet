part of alignment

// The runs from `first` up to `after` are those that touch the days from `start` up to `end`.
proof fn joins_the_touched(
  now: [Period],
  runs: [Period],
  first: Int,
  after: Int,
  joined: Period,
  start: Int,
  end: Int,
) {
  require 0 <= first <= after <= runs.size, start < end, are_apart(runs)
  require now == runs[..first] + [joined] + runs[after..]
  require every at, run in runs {
    (at < first) == (run.end() < start) and (at < after) == (run.start() <= end)
  }

  require joined.start() == if first == after { start } else { min(start, runs[first].start()) }
  require joined.end() == if first == after { end } else { max(end, runs[after - 1].end()) }
  claim every day: Int {
    includes(now, day) == (includes(runs, day) or start <= day < end)
  }

  claim every day in start..end { includes(runs[first..after], day) == includes(runs, day) }

  touched = runs[first..after]
  prove every day: Int {
    joined.has(day) == (includes(touched, day) or start <= day < end)
  }
}

// `more` has the unused days of the contract at `at`.
proof fn credits_one_more(
  unused: [Unused],
  more: [Unused],
  prepaid: [Period],
  at: Int,
  start: Int,
  end: Int,
) {
  require 0 <= at < prepaid.size, every each in more { each.contract == at }
  require every day: Int {
    times_credited(more, day)
      == Int(day >= start and prepaid[at].has(day) and (day >= end or includes(prepaid[..at], day)))
  }

  require are_spare_days(unused, prepaid, end), has_every_overlap(unused, prepaid[..at], start, end)
  claim are_spare_days(unused + more, prepaid, end)
  claim has_every_overlap(unused + more, prepaid[..at + 1], start, end)

  prove every each in more {
    every day in each.period.start()..each.period.end() { times_credited(more, day) > 0 }
  }

  prove are_spare_days(more, prepaid, end)
  prove every day in start..end {
    if prepaid[at].has(day) and includes(prepaid[..at], day) {
      times_credited(more, day) > 0
        and any each in more { each.contract == at and each.period.has(day) }
    }
  }
}
