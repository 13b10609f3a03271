// Gives an example customer a made-up name and a home town, so that they're easier to picture.
import locale
import time { Date }
import ../../share/audience { Customer, Region }
import ./words

const names: [Str] = [
  "Camila", "João", "Luana", "Rafael", "Beatriz", "Thiago", "Mariana", "Davi", "Yasmin", "Caio",
  "Helena",
]

table town(region: Region) -> Str {
  :norte        => "Manaus"
  :nordeste     => "Recife"
  :centro_oeste => "Goiânia"
  :sudeste      => "Belo Horizonte"
  :sul          => "Porto Alegre"
}

pub fn name(customer: Customer) -> Str {
  Customer { plan, region, account_age, bucket } = customer
  names[(Int(plan) * 5 + Int(region) + account_age + bucket) % names.size]
}

pub fn introduction(customer: Customer) -> Text {
  "{name(customer)} lives in {town(customer.region)} ({customer.region.label}), is on the {customer.plan.label} plan, and is in bucket {customer.bucket}."
}

pub fn account_on(customer: Customer, day: Date) -> Text {
  if customer.account_age == 0 {
    return "They sign up on {locale.date(day)}, and that day they'd get both:"
  }

  opened = day.plus_days(-customer.account_age) else panic("no account is thousands of years old")
  "Their account dates from {locale.date(opened)}, so on {locale.date(day)} it's {words.days(customer.account_age)} old, and they'd get both:"
}
