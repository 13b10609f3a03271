// Customers, and the groups of them that an experiment can aim at.
import ./buckets { Bucket }

pub table Plan | label: Str {
  free         | "Free"
  plus         | "Plus"
  premium      | "Premium"
  business     | "Business"
}

pub table Region | label: Str {
  norte          | "Norte"
  nordeste       | "Nordeste"
  centro_oeste   | "Centro-Oeste"
  sudeste        | "Sudeste"
  sul            | "Sul"
}

// A customer on one day. `account_age` is in days, and is 0 on the day that they sign up.
pub data Customer { plan: Plan, region: Region, account_age: Size, bucket: Bucket = 0 }

// A form shows the message that follows each `where`.
pub type AccountAge = Int where 0 <= it <= 36_500, "Enter a number of days from 0 to 36,500."

// Both ends are included. With no `oldest`, there's no upper limit.
pub data AgeRange { youngest: AccountAge, oldest: AccountAge? }
  where youngest <= (oldest else youngest), "The oldest account can't be younger than the youngest."

pub type Plans = List<Plan> where 1 <= it.size <= Plan.all.size, "Choose at least one plan."
pub type Regions = List<Region> where 1 <= it.size <= Region.all.size, "Choose at least one region."

// An audience has customers in every bucket.
pub data Audience { plans: Plans, regions: Regions, ages: AgeRange }

pub fn AgeRange.has(self, age: Int) -> Bool { @youngest <= age <= (@oldest else age) }

// Returns the ages that are in both ranges, or none if there aren't any.
pub fn AgeRange.shared_with(self, other: AgeRange) -> AgeRange? {
  youngest = max(@youngest, other.youngest)
  oldest: AccountAge? = match (@oldest, other.oldest) {
    (some(mine), some(theirs)) => min(mine, theirs)
    (some(only), none) | (none, some(only)) => only
    (none, none) => none
  }

  if youngest > (oldest else youngest) { return none }
  AgeRange { youngest, oldest }
}

pub fn Audience.has(self, customer: Customer) -> Bool {
  @plans.has(customer.plan) and @regions.has(customer.region) and @ages.has(customer.account_age)
}

// Returns the customers who are in both audiences, or none if there aren't any.
pub fn Audience.shared_with(self, other: Audience) -> Audience? {
  claim every customer: Customer {
    (result is some(both) and both.has(customer)) == (@has(customer) and other.has(customer))
  }

  plans = try Plans.of(@plans.filter(plan => other.plans.has(plan)))
  regions = try Regions.of(@regions.filter(region => other.regions.has(region)))
  Audience { plans, regions, ages: try @ages.shared_with(other.ages) }
}

// Picks a customer from the middle of the range of ages, who is more typical than one at its edge.
pub fn Audience.typical_customer(self, bucket: Bucket) -> Customer {
  claim @has(result) and result.bucket == bucket

  oldest = @ages.oldest else (@ages.youngest + 365)
  account_age = (@ages.youngest + oldest) / 2
  Customer { plan: @plans[0], region: @regions[0], account_age, bucket }
}

// Returns a customer who is in this audience and not in `other`, or none if there's nobody.
pub fn Audience.someone_outside(self, other: Audience) -> Customer? {
  claim if result is some(found) { @has(found) and not other.has(found) }
  claim if result is none {
    every customer: Customer {
      if @has(customer) { other.has(customer) }
    }
  }

  plan = @plans.first_where(it => not other.plans.has(it)) else @plans[0]
  region = @regions.first_where(it => not other.regions.has(it)) else @regions[0]
  just_too_old = (other.ages.oldest else 0) + 1
  reaches_older = other.ages.has(@ages.youngest) and @ages.has(just_too_old)
  account_age = if reaches_older { just_too_old } else { @ages.youngest }
  candidate = Customer { plan, region, account_age }
  if other.has(candidate) { none } else { candidate }
}
