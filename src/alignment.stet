// Finds the days of support to charge and to credit, so that support ends on a chosen day.
import time { DayNumber }
import ./period { Period }

part claims/alignment, proofs/alignment

pub data Alignment {
  unpaid: List<Period> = [],  // Days that are needed, and that no contract paid for.
  unused: List<Unused> = [],
}

// Days that a contract paid for, which are past the end or which one before it paid for too.
pub data Unused { contract: Size, period: Period }

// Support is needed from `start` up to `end`. Earlier days are left as they are. `prepaid` has the
// periods of the contracts, and an Unused names a contract by its position there. Of those that
// paid for one day, the first in that list stays, whenever the others begin.
pub fn align(prepaid: [Period], start: DayNumber, end: DayNumber) -> Alignment {
  require start <= end

  // Each day that's needed ends up paid for once, and each later day not at all.
  claim every day: Int {
    if day >= start {
      times_in(prepaid, day) + times_in(result.unpaid, day) - times_credited(result.unused, day)
        == Int(day < end)
    }
  }

  claim every day: Int {
    times_in(result.unpaid, day) == Int(is_owed(prepaid, start, end, day))
  }

  claim are_own_days(result.unused, prepaid, start), are_spare_days(result.unused, prepaid, end)
  claim has_every_overlap(result.unused, prepaid, start, end)

  var paid = List<Period>(), unused = List<Unused>()
  for contract, period in prepaid {
    // Runs that touch are joined, so that an overlap isn't credited in pieces.
    invariant are_apart(paid)
    invariant every day: Int {
      includes(paid, day) == (start <= day < end and includes(prepaid[..contract], day))
    }

    invariant every day: Int {
      if day >= start {
        times_credited(unused, day) == surplus(prepaid[..contract], end, day)
      }
    }

    invariant are_own_days(unused, prepaid[..contract], start)

    spare = spend(edit paid, period, start, end)
    more = spare.map(days => Unused { contract, period: days })
    proof credits_one_more(unused, more, prepaid, contract, start, end)
    unused.append(more)
  }

  Alignment { unpaid: unpaid_days(paid, start, end), unused }
}

// Adds a contract's days from `start` up to `end` to those that are paid. Returns the ones that
// were paid already, and then the ones from `end` on.
fn spend(
  edit paid: List<Period>,
  period: Period,
  start: DayNumber,
  end: DayNumber,
) -> List<Period> {
  proved require start <= end, are_apart(paid)
  claim are_apart(paid), are_by_date(result)
  claim every day: Int {
    includes(paid, day) == (includes(old paid, day) or (start <= day < end and period.has(day)))
  }

  claim every day: Int {
    times_in(result, day)
      == Int(day >= start and period.has(day) and (day >= end or includes(old paid, day)))
  }

  claim every each in result {
    max(start, period.start()) <= each.start() and each.end() <= period.end()
  }

  from = max(period.start(), start)
  until = min(period.end(), end)
  var spare = if from < until { merge(edit paid, from, until) } else { List<Period>() }
  if end < period.end() { spare.push(Period.between(max(from, end), period.end())) }
  spare
}

// Joins the days from `start` up to `end` with the runs that they touch, and returns the overlaps.
fn merge(edit runs: List<Period>, start: DayNumber, end: DayNumber) -> List<Period> {
  proved require start < end, are_apart(runs)
  claim are_apart(runs), are_apart(result)
  claim every day: Int {
    includes(runs, day) == (includes(old runs, day) or start <= day < end)
  }

  claim every day: Int {
    times_in(result, day) == Int(start <= day < end and includes(old runs, day))
  }

  claim every each in result { start <= each.start() and each.end() <= end }

  first = runs.partition_point(run => run.end() < start)
  after = runs.partition_point(run => run.start() <= end)
  overlaps = days_within(runs[first..after], start, end)
  joined = if first == after {
    Period.between(start, end)
  } else {
    Period.between(min(start, runs[first].start()), max(end, runs[after - 1].end()))
  }

  runs.remove_range(first, after)
  runs.insert(first, joined)
  proof joins_the_touched(runs, old runs, first, after, joined, start, end)
  overlaps
}

fn days_within(runs: [Period], start: DayNumber, end: DayNumber) -> List<Period> {
  proved require are_apart(runs)
  claim are_apart(result)
  claim every day: Int {
    times_in(result, day) == Int(start <= day < end and includes(runs, day))
  }

  claim every each in result { start <= each.start() and each.end() <= end }

  var parts = List<Period>()
  for at, run in runs {
    invariant every each in parts { at == runs.size or each.end() < runs[at].start() }
    invariant every day: Int {
      times_in(parts, day) == Int(start <= day < end and includes(runs[..at], day))
    }

    from = max(run.start(), start)
    until = min(run.end(), end)
    if from < until { parts.push(Period.between(from, until)) }
  }

  parts
}

fn unpaid_days(prepaid: [Period], start: DayNumber, end: DayNumber) -> List<Period> {
  require start <= end, is_in_order(prepaid)
  claim every day: Int {
    times_in(result, day) == Int(is_owed(prepaid, start, end, day))
  }

  var unpaid = List<Period>(), paid_until = start
  for at, period in prepaid {
    invariant start <= paid_until <= end
    invariant every earlier in prepaid[..at] { min(earlier.end(), end) <= paid_until }
    invariant every day: Int {
      times_in(unpaid, day) == Int(is_owed(prepaid, start, paid_until, day))
    }

    hole_end = min(period.start(), end)
    prove every later in prepaid[at..] { period.start() <= later.start() }
    if paid_until < hole_end { unpaid.push(Period.between(paid_until, hole_end)) }
    paid_until = max(paid_until, min(period.end(), end))
  }

  if paid_until < end { unpaid.push(Period.between(paid_until, end)) }
  unpaid
}

fn is_in_order(periods: [Period]) -> Bool { periods.map(period => period.start()).is_sorted() }
