// Finds whether anyone would be caught between two trials, and someone who would.
import time { Date }
import ./audience { Audience, Customer }
import ./buckets { Bucket, BucketRange, covers, stretches }
import ./period { Period }
import ./trial { Trial }

// The customers and the days that two trials disagree about. `buckets` has the lowest first.
pub data Overlap { audience: Audience, period: Period, buckets: List<BucketRange> }

// `customer` is an example of those in the overlap, as they are on its first day.
pub data Clash { overlap: Overlap, customer: Customer }

pub fn Clash.day(self) -> Date { @overlap.period.first_day }

// The harm that the app is there to prevent: a customer gets two values, or gets one where they
// were promised the usual value.
pub spec fn is_caught(customer: Customer, day: Date, a: Trial, b: Trial) -> Bool {
  (gets_a, gets_b) = (a.applies_to(customer, day), b.applies_to(customer, day))
  a.setting == b.setting
    and ((gets_a and gets_b and a.value != b.value)
      or (gets_a and b.holds_back(customer, day))
      or (gets_b and a.holds_back(customer, day)))
}

pub spec fn catch_nobody(a: Trial, b: Trial) -> Bool {
  every customer: Customer {
    every day: Date { not is_caught(customer, day, a, b) }
  }
}

pub spec fn catch_nobody_from(today: Date, a: Trial, b: Trial) -> Bool {
  every customer: Customer {
    every day: Date { day < today or not is_caught(customer, day, a, b) }
  }
}

pub fn exists(a: Trial, b: Trial) -> Bool {
  claim result == not catch_nobody(a, b)

  if a.setting != b.setting { return false }
  bucket = contested_bucket(a, b) else return false
  period = a.period.shared_with(b.period) else return false
  ages = a.audience.ages.shared_with(b.audience.ages) else return false
  plan = a.audience.plans.first_where(it => b.audience.plans.has(it)) else return false
  region = a.audience.regions.first_where(it => b.audience.regions.has(it)) else return false
  prove is_caught(
    Customer { plan, region, account_age: ages.youngest, bucket },
    period.first_day,
    a,
    b,
  )
  true
}

// Whether `find` would find a clash. This is much quicker, so count with it.
pub fn exists_from(today: Date, a: Trial, b: Trial) -> Bool {
  claim result == not catch_nobody_from(today, a, b)

  today <= a.period.last_day and today <= b.period.last_day and exists(a, b)
}

// Returns what's still to come of the clash between two trials, counting today.
pub fn find(a: Trial, b: Trial, today: Date) -> Clash? {
  // The example is caught, and nobody in a lower bucket is.
  claim if result is some(found) {
    found.day() >= today and is_caught(found.customer, found.day(), a, b)
  }

  claim if result is some(found) {
    every customer: Customer {
      every day: Date {
        not is_caught(customer, day, a, b) or found.customer.bucket <= customer.bucket
      }
    }
  }

  claim (result is none) == catch_nobody_from(today, a, b)

  // The overlap has everyone who would be caught, and nobody else. So no clash is missed.
  claim every customer: Customer {
    every day: Date {
      (day >= today and is_caught(customer, day, a, b))
        == (result is some(found)
          and found.overlap.audience.has(customer)
          and found.overlap.period.has(day)
          and covers(found.overlap.buckets, customer.bucket))
    }
  }

  if a.setting != b.setting or contested_bucket(a, b) is none { return none }
  period = try (try a.period.shared_with(b.period)).rest_from(today)
  audience = try a.audience.shared_with(b.audience)
  caught = stretches(bucket => is_contested(bucket, a, b))
  customer = audience.typical_customer(caught[0].first)
  Clash { overlap: Overlap { audience, period, buckets: caught }, customer }
}

// Whether a customer in this bucket is caught, if the trials share their setting and are both aimed
// at them.
pub fn is_contested(bucket: Bucket, a: Trial, b: Trial) -> Bool {
  match (a.buckets.group_of(bucket), b.buckets.group_of(bucket)) {
    (some(:trial), some(:trial)) => a.value != b.value
    (some(:trial), some(:control)) | (some(:control), some(:trial)) => true
    else => false
  }
}

// Two ranges that overlap share the first bucket of one of them, so this needn't try the rest.
fn contested_bucket(a: Trial, b: Trial) -> Bucket? {
  if a.buckets.control is none and b.buckets.control is none and a.value == b.value { return none }
  for range in [
    some(a.buckets.trial),
    some(b.buckets.trial),
    a.buckets.control,
    b.buckets.control,
  ] {
    if range is some(it) and is_contested(it.first, a, b) { return it.first }
  }

  none
}
