// Finds the days of support to charge and to credit, so that support ends on a chosen day.
import time { DayNumber }
import ./period { Period }

pub data Alignment {
  unpaid: List<Period> = [],  // Days that are needed, and that no contract paid for.
  unused: List<Unused> = [],
}

// Days that a contract paid for, which are past the end or which an earlier contract paid for too.
pub data Unused { contract: Size, period: Period }

// Support is needed from `start` up to `end`. Earlier days are left as they are. `prepaid` has the
// periods of the contracts, and an Unused names a contract by its position there.
pub fn align(prepaid: [Period], start: DayNumber, end: DayNumber) -> Alignment {
  require start <= end, is_in_order(prepaid)

  // Each day that's needed ends up paid for once, and each later day not at all.
  claim every day: Int {
    if day >= start {
      times_in(prepaid, day) + times_in(result.unpaid, day) - times_credited(result.unused, day)
        == Int(day < end)
    }
  }

  claim every day: Int {
    times_in(result.unpaid, day) == Int(is_owed(prepaid, start, end, day))
  }

  claim are_own_days(result.unused, prepaid, start), are_spare_days(result.unused, prepaid, end)

  Alignment { unpaid: unpaid_days(prepaid, start, end), unused: unused_days(prepaid, start, end) }
}

fn unpaid_days(prepaid: [Period], start: DayNumber, end: DayNumber) -> List<Period> {
  require start <= end, is_in_order(prepaid)
  claim every day: Int {
    times_in(result, day) == Int(is_owed(prepaid, start, end, day))
  }

  var unpaid = List<Period>(), paid_until = start
  for at, period in prepaid {
    invariant start <= paid_until <= end
    invariant every earlier in prepaid[..at] { min(earlier.end(), end) <= paid_until }
    invariant every day: Int {
      times_in(unpaid, day) == Int(is_owed(prepaid, start, paid_until, day))
    }

    hole_end = min(period.start(), end)
    prove every later in prepaid[at..] { period.start() <= later.start() }
    if paid_until < hole_end { unpaid.push(Period.between(paid_until, hole_end)) }
    paid_until = max(paid_until, min(period.end(), end))
  }

  if paid_until < end { unpaid.push(Period.between(paid_until, end)) }
  unpaid
}

fn unused_days(prepaid: [Period], start: DayNumber, end: DayNumber) -> List<Unused> {
  require start <= end, is_in_order(prepaid)
  claim every day: Int {
    if day >= start { times_credited(result, day) == surplus(prepaid, end, day) }
  }

  claim are_own_days(result, prepaid, start), are_spare_days(result, prepaid, end)

  var unused = List<Unused>(), paid_until = start
  for contract, period in prepaid {
    invariant start <= paid_until <= end
    invariant every earlier in prepaid[..contract] { min(earlier.end(), end) <= paid_until }
    invariant paid_until == start
      or any earlier in prepaid[..contract] { paid_until <= earlier.end() }
    invariant every day: Int {
      if day >= start {
        times_credited(unused, day) == surplus(prepaid[..contract], end, day)
      }
    }

    invariant are_own_days(unused, prepaid[..contract], start)

    from = max(period.start(), start)
    overlap_end = min(period.end(), paid_until)

    // No earlier contract starts after this one, so they leave no hole before `paid_until`.
    prove every day in from..end {
      (times_in(prepaid[..contract], day) > 0) == (day < paid_until)
    }

    spec before = unused
    if from < overlap_end {
      unused.push(Unused { contract, period: Period.between(from, overlap_end) })
    }

    prove every day: Int {
      times_credited(unused, day) == times_credited(before, day) + Int(from <= day < overlap_end)
    }

    if end < period.end() {
      unused.push(Unused { contract, period: Period.between(max(from, end), period.end()) })
    }

    paid_until = max(paid_until, min(period.end(), end))
  }

  unused
}

pub fn is_in_order(periods: [Period]) -> Bool { periods.map(period => period.start()).is_sorted() }

pub spec fn times_in(periods: [Period], day: Int) -> Int {
  periods.count(period => period.has(day))
}

pub spec fn times_credited(unused: [Unused], day: Int) -> Int {
  unused.count(each => each.period.has(day))
}

// Whether the day is needed, and no contract paid for it.
pub spec fn is_owed(prepaid: [Period], start: Int, end: Int, day: Int) -> Bool {
  start <= day < end and every period in prepaid { not period.has(day) }
}

// How many of the payments for a day aren't needed.
spec fn surplus(prepaid: [Period], end: Int, day: Int) -> Int {
  max(0, times_in(prepaid, day) - Int(day < end))
}

// A contract is credited only for its own days from `start` on, and for each at most once.
pub spec fn are_own_days(unused: [Unused], prepaid: [Period], start: Int) -> Bool {
  every at, each in unused {
    each.contract < prepaid.size
      and max(start, prepaid[each.contract].start()) <= each.period.start()
      and each.period.end() <= prepaid[each.contract].end()
      and every earlier in unused[..at] {
        earlier.contract != each.contract or earlier.period.end() <= each.period.start()
      }
  }
}

// A day that's needed is credited only to a contract that comes after another that paid for it.
pub spec fn are_spare_days(unused: [Unused], prepaid: [Period], end: Int) -> Bool {
  every each in unused {
    each.contract < prepaid.size and every day in each.period.start()..min(each.period.end(), end) {
      times_in(prepaid[..each.contract], day) > 0
    }
  }
}
