// Days, as the company counts them.
import time { Date }
import tzdata

// Both days are included.
pub data Period { first_day: Date, last_day: Date }
  where first_day <= last_day, "The last day can't be before the first."

const brasilia = tzdata.load("America/Sao_Paulo") else panic("the zone is built in")

pub fn today(now: Moment) -> Date { brasilia.to_local(now).date }
