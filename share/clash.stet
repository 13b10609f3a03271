// Finds whether two trials would give anyone different values, and someone whom they would.
import time { Date }
import ./audience { Audience, Customer }
import ./period { Period }
import ./trial { Trial }

// The customers and the days that two trials disagree about.
pub data Overlap { audience: Audience, period: Period }

// `customer` is an example of those in the overlap, as they are on its first day.
pub data Clash { overlap: Overlap, customer: Customer }

pub fn Clash.day(self) -> Date { @overlap.period.first_day }

// The harm that the app is there to prevent.
pub spec fn is_caught(customer: Customer, day: Date, a: Trial, b: Trial) -> Bool {
  a.setting == b.setting
    and a.value != b.value
    and a.applies_to(customer, day)
    and b.applies_to(customer, day)
}

pub spec fn catch_nobody(a: Trial, b: Trial) -> Bool {
  every customer: Customer {
    every day: Date { not is_caught(customer, day, a, b) }
  }
}

pub spec fn catch_nobody_from(today: Date, a: Trial, b: Trial) -> Bool {
  every customer: Customer {
    every day: Date { day < today or not is_caught(customer, day, a, b) }
  }
}

pub fn exists(a: Trial, b: Trial) -> Bool {
  claim result == not catch_nobody(a, b)

  if a.setting != b.setting or a.value == b.value { return false }
  period = a.period.shared_with(b.period) else return false
  ages = a.audience.ages.shared_with(b.audience.ages) else return false
  plan = a.audience.plans.first_where(it => b.audience.plans.has(it)) else return false
  region = a.audience.regions.first_where(it => b.audience.regions.has(it)) else return false
  prove is_caught(Customer { plan, region, account_age: ages.youngest }, period.first_day, a, b)
  true
}

// Returns what's still to come of the clash between two trials, counting today.
pub fn find(a: Trial, b: Trial, today: Date) -> Clash? {
  // The example fits both audiences, on a day when both run.
  claim if result is some(found) {
    found.day() >= today and is_caught(found.customer, found.day(), a, b)
  }

  claim (result is none) == catch_nobody_from(today, a, b)

  // The overlap has everyone who would be caught, and nobody else. So no clash is missed.
  claim every customer: Customer {
    every day: Date {
      (day >= today and is_caught(customer, day, a, b))
        == (result is some(found)
          and found.overlap.audience.has(customer)
          and found.overlap.period.has(day))
    }
  }

  if a.setting != b.setting or a.value == b.value { return none }
  period = try (try a.period.shared_with(b.period)).rest_from(today)
  audience = try a.audience.shared_with(b.audience)
  customer = audience.typical_customer(0)
  Clash { overlap: Overlap { audience, period }, customer }
}
