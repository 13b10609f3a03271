import ../share/samples { Sketch, days, green_button, march, orange_button }

test "the orange button can give up Plus, the Sudeste, young accounts or its first week" {
  (orange, green) = (orange_button().trial, green_button().trial)
  found = narrowings(orange, green)
  expect found.map(it => it.change) == [:plans, :regions, :ages, :first_day]
  expect found[0].trial.audience.plans == [:premium]
  expect found[1].trial.audience.regions == [:sul]
  expect found[2].trial.audience.ages == AgeRange { youngest: 91, oldest: none }
  expect found[3].trial.period == days(22, 28)
}

test "the green button can give up older accounts or its last week" {
  found = narrowings(green_button().trial, orange_button().trial)
  expect found[2].trial.audience.ages == AgeRange { youngest: 0, oldest: 29 }
  expect found[3].change is :last_day and found[3].trial.period == days(8, 14)
}

test "every narrowing is one, and ends the clash" (first: Sketch, second: Sketch) {
  (trial, rival) = (first.trial(), second.trial())
  for remedy in narrowings(trial, rival) {
    expect remedy.trial.is_within(trial) and not clash.exists(remedy.trial, rival)
  }
}

test "a postponement is to the first start that's free" (
  own: Sketch,
  others: List<Sketch>,
  late: Bool,
) {
  (trial, rivals, today) = (own.trial(), others.map(it => it.trial()), if late { 12 } else { 1 })
  length = trial.period.length()
  var start = max(trial.period.first_day.day, today + 1)
  while rivals.any(
    it => clash.exists(Trial { ..trial, period: days(start, start + length - 1) }, it)
  ) {
    start += 1
  }

  expect postponement(trial, rivals, march(today))?.trial
    == Trial { ..trial, period: days(start, start + length - 1) }
}

test "nothing can be postponed past a rival that runs to the end of the calendar" {
  var endless = green_button().trial
  endless.period.last_day = Date.of(9999, 12, 31) else panic("that's a date")
  expect postponement(orange_button().trial, [endless], march(1)) is none
  expect narrowings(orange_button().trial, endless).size == 3
}
