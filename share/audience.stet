// Customers, and the groups of them that an experiment can aim at.

pub table Plan | label: Str {
  free         | "Free"
  plus         | "Plus"
  premium      | "Premium"
  business     | "Business"
}

pub table Region | label: Str {
  norte          | "Norte"
  nordeste       | "Nordeste"
  centro_oeste   | "Centro-Oeste"
  sudeste        | "Sudeste"
  sul            | "Sul"
}

// A customer on one day. `account_age` is in days, and is 0 on the day that they sign up.
pub data Customer { plan: Plan, region: Region, account_age: Size }

// A form shows the message that follows each `where`.
pub type AccountAge = Int where 0 <= it <= 36_500, "Enter a number of days from 0 to 36,500."

// Both ends are included. With no `oldest`, there's no upper limit.
pub data AgeRange { youngest: AccountAge, oldest: AccountAge? }
  where youngest <= (oldest else youngest), "The oldest account can't be younger than the youngest."

pub type Plans = List<Plan> where not it.is_empty(), "Choose at least one plan."
pub type Regions = List<Region> where not it.is_empty(), "Choose at least one region."

pub data Audience { plans: Plans, regions: Regions, ages: AgeRange }
