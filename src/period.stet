// Runs of whole days. A day is a Date in the records and the quote, and its day number in between.
import time { Date, DayNumber }

// Both days are included.
pub data Period { first_day: Date, last_day: Date }
  where first_day.day_number() <= last_day.day_number(), "last_day is before first_day"

// The days from `start` up to `end`, which isn't included.
internal fn Period.between(start: DayNumber, end: Int) -> Period {
  require start < end, DayNumber.of(end - 1) is not none
  claim result.start() == start and result.end() == end
  claim every day: Int { result.has(day) == (start <= day < end) }

  Period { first_day: Date.from_day_number(start), last_day: Date.from_day_number(end - 1) }
}

internal fn Period.start(self) -> DayNumber { @first_day.day_number() }

// The day after the last one.
internal fn Period.end(self) -> Int { @last_day.day_number() + 1 }

pub fn Period.days(self) -> Int {
  // The claim on credits counts days with this too, so it has to be right on its own.
  claim every day: Int { @has(day) == (@start() <= day < @start() + result) }

  @end() - @start()
}

pub spec fn Period.has(self, day: Int) -> Bool {
  @first_day.day_number() <= day <= @last_day.day_number()
}
