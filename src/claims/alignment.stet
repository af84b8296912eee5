// Defines the terms of the claims about the days to charge and to credit.
part of alignment

// Each ends before the next begins.
spec fn are_by_date(periods: [Period]) -> Bool {
  every b in 0..periods.size {
    every a in 0..b { periods[a].end() <= periods[b].start() }
  }
}

// They're by date, with at least a day between any two.
spec fn are_apart(runs: [Period]) -> Bool {
  every b in 0..runs.size {
    every a in 0..b { runs[a].end() < runs[b].start() }
  }
}

spec fn includes(periods: [Period], day: Int) -> Bool {
  any period in periods { period.has(day) }
}

pub spec fn times_in(periods: [Period], day: Int) -> Int {
  periods.count(period => period.has(day))
}

pub spec fn times_credited(unused: [Unused], day: Int) -> Int {
  unused.count(each => each.period.has(day))
}

// Whether the day is needed, and no contract paid for it.
pub spec fn is_owed(prepaid: [Period], start: Int, end: Int, day: Int) -> Bool {
  start <= day < end and every period in prepaid { not period.has(day) }
}

// How many of the payments for a day aren't needed.
spec fn surplus(prepaid: [Period], end: Int, day: Int) -> Int {
  max(0, times_in(prepaid, day) - Int(day < end))
}

// A contract is credited only for its own days from `start` on, and for each at most once. The
// credits are in the order of the contracts, and then by date.
pub spec fn are_own_days(unused: [Unused], prepaid: [Period], start: Int) -> Bool {
  every at, each in unused {
    each.contract < prepaid.size
      and max(start, prepaid[each.contract].start()) <= each.period.start()
      and each.period.end() <= prepaid[each.contract].end()
      and every earlier in unused[..at] {
        earlier.contract < each.contract
          or (earlier.contract == each.contract and earlier.period.end() <= each.period.start())
      }
  }
}

// A day that's needed is credited only to a contract that comes after another that paid for it.
pub spec fn are_spare_days(unused: [Unused], prepaid: [Period], end: Int) -> Bool {
  every each in unused {
    each.contract < prepaid.size and every day in each.period.start()..min(each.period.end(), end) {
      times_in(prepaid[..each.contract], day) > 0
    }
  }
}

// Of any two contracts that paid for a day that's needed, the second is credited for it.
pub spec fn has_every_overlap(unused: [Unused], prepaid: [Period], start: Int, end: Int) -> Bool {
  every at, period in prepaid {
    every day in start..end {
      if period.has(day) and includes(prepaid[..at], day) {
        any each in unused { each.contract == at and each.period.has(day) }
      }
    }
  }
}
