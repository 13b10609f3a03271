import ./audience { AgeRange }
import ./samples { Sketch, days, everyone_reached, green_button, march, orange_button }

fn clashes_with_green(change: fn(edit Trial)) -> Bool {
  var orange = orange_button().trial
  change(edit orange)
  exists(green_button().trial, orange)
}

test "a clash has who and when the two share, and an example from among them" {
  found = find(green_button().trial, orange_button().trial, march(1)) else panic("they clash")
  ages = AgeRange { youngest: 30, oldest: 90 }
  expect found.overlap.audience == Audience { plans: [:plus], regions: [:sudeste], ages }
  expect found.overlap.period == days(15, 21)
  expect found.customer == Customer { plan: :plus, region: :sudeste, account_age: 60 }
  expect found.day() == march(15)
}

test "one shared day or age is enough for a clash" {
  expect clashes_with_green(trial => trial.period = days(21, 28))
  expect not clashes_with_green(trial => trial.period = days(22, 28))
  expect clashes_with_green(trial => trial.audience.ages.youngest = 90)
  expect not clashes_with_green(trial => trial.audience.ages.youngest = 91)
}

test "there's no clash over another setting, or with the same value" {
  expect not clashes_with_green(trial => trial.setting = "checkout.button_size")
  expect not clashes_with_green(trial => trial.value = "green")
  expect clashes_with_green(trial => trial.value = "Green")
}

test "an example is never from a day that has passed" {
  (green, orange) = (green_button().trial, orange_button().trial)
  expect find(green, orange, march(21))?.day() == march(21)
  expect find(green, orange, march(22)) is none
}

test "a clash is found just when a search of every customer and day finds one" (
  first: Sketch,
  second: Sketch,
) {
  (a, b) = (first.trial(), second.trial())
  reached_by_b = everyone_reached(b)
  var is_anyone_in_both = false
  for visit in everyone_reached(a) {
    if reached_by_b.has(visit) { is_anyone_in_both = true }
  }

  expected =
    is_anyone_in_both and first.is_banner == second.is_banner and first.is_on != second.is_on
  expect exists(a, b) == expected and exists(b, a) == expected
  expect (find(a, b, march(1)) is not none) == expected
}
