// Days, as the company counts them.
import time { Date }
import tzdata

// Both days are included.
pub data Period { first_day: Date, last_day: Date }
  where first_day <= last_day, "The last day can't be before the first."

pub fn Period.has(self, day: Date) -> Bool { @first_day <= day <= @last_day }

pub fn Period.length(self) -> Int { time.days_between(@first_day, @last_day) + 1 }

// Returns a period of the same length that begins on `first_day`, or none if that runs past the
// year 9999.
pub fn Period.moved_to(self, first_day: Date) -> Period? {
  last_day = try first_day.plus_days(@length() - 1)
  Period { first_day, last_day }
}

// Returns the part of this period that's on `day` or later, or none if it has ended by then.
pub fn Period.rest_from(self, day: Date) -> Period? {
  if @last_day < day { return none }
  Period { first_day: if @first_day < day { day } else { @first_day }, last_day: @last_day }
}

// Returns the days that are in both periods, or none if there aren't any.
pub fn Period.shared_with(self, other: Period) -> Period? {
  claim every day: Date {
    (result is some(both) and both.has(day)) == (@has(day) and other.has(day))
  }

  first_day = if @first_day < other.first_day { other.first_day } else { @first_day }
  last_day = if @last_day < other.last_day { @last_day } else { other.last_day }
  if last_day < first_day { return none }
  Period { first_day, last_day }
}

const brasilia = tzdata.load("America/Sao_Paulo") else panic("the zone is built in")

pub fn today(now: Moment) -> Date { brasilia.to_local(now).date }
