import ../share/samples { Sketch, days, green_button, march, orange_button, split }

test "the orange button can give up Plus, the Sudeste, young accounts or its first week" {
  (orange, green) = (orange_button().trial, green_button().trial)
  found = narrowings(orange, green)
  expect found.map(it => it.change) == [:plans, :regions, :ages, :first_day]
  expect found[0].trial.audience.plans == [:premium]
  expect found[1].trial.audience.regions == [:sul]
  expect found[2].trial.audience.ages == AgeRange { youngest: 91, oldest: none }
  expect found[3].trial.period == days(22, 28)
}

test "the green button can give up older accounts or its last week" {
  found = narrowings(green_button().trial, orange_button().trial)
  expect found[2].trial.audience.ages == AgeRange { youngest: 0, oldest: 29 }
  expect found[3].change is :last_day and found[3].trial.period == days(8, 14)
}

test "every narrowing is one, and ends the clash" (first: Sketch, second: Sketch) {
  (trial, rival) = (first.trial(), second.trial())
  for remedy in narrowings(trial, rival) {
    expect remedy.trial.is_within(trial) and not clash.exists(remedy.trial, rival)
  }
}

test "a postponement is to the first start that's free" (
  own: Sketch,
  others: List<Sketch>,
  late: Bool,
) {
  (trial, rivals, today) = (own.trial(), others.map(it => it.trial()), if late { 12 } else { 1 })
  length = trial.period.length()
  var start = max(trial.period.first_day.day, today + 1)
  while rivals.any(
    it => clash.exists(Trial { ..trial, period: days(start, start + length - 1) }, it)
  ) {
    start += 1
  }

  expect postponement(trial, rivals, march(today))?.trial
    == Trial { ..trial, period: days(start, start + length - 1) }
}

test "nothing can be postponed past a rival that runs to the end of the calendar" {
  var endless = green_button().trial
  endless.period.last_day = Date.of(9999, 12, 31) else panic("that's a date")
  expect postponement(orange_button().trial, [endless], march(1)) is none
  expect narrowings(orange_button().trial, endless).size == 3
}

fn green_in(buckets: Split) -> Trial { Trial { ..green_button().trial, buckets } }
fn orange_in(buckets: Split) -> Trial { Trial { ..orange_button().trial, buckets } }

fn narrowed(mine: Trial, theirs: Split) -> Split? {
  narrowings(mine, green_in(theirs)).first_where(it => it.change is :buckets)?.trial.buckets
}

test "each range keeps its longest stretch that isn't caught, and the lowest on a tie" {
  everyone = orange_in(split((0, 99)))
  expect narrowed(everyone, split((39, 59))) == split((60, 99))
  expect narrowed(everyone, split((40, 59))) == split((0, 39))
  expect narrowed(everyone, split((10, 19), control: (80, 89))) == split((20, 79))

  halves = split((0, 49), control: (50, 99))
  theirs = split((45, 54), control: (90, 99))
  expect narrowed(orange_in(halves), theirs) == split((0, 44), control: (55, 99))
  expect narrowed(green_in(halves), theirs) == split((0, 49), control: (55, 99))
}

test "the buckets aren't narrowed if either range would be left empty" {
  mine = orange_in(split((0, 9), control: (10, 19)))
  expect narrowed(mine, split(each((0, 9), (10, 19)))) is none
}

test "a move slides both ranges to the lowest buckets that are free, whether up or down" {
  (mine, theirs, expected) = each<(Split, Split, Split?)>(
    (split((99, 99)), split((1, 99)), split((0, 0))),
    (split((0, 0)), split((0, 98)), split((99, 99))),
    (split((60, 69), control: (50, 54)), split((60, 69)), split((10, 19), control: (0, 4))),
    (
      split((10, 19), control: (0, 9)),
      split((0, 9), control: (10, 19)),
      split((20, 29), control: (10, 19)),
    ),
    (split((0, 0), control: (99, 99)), split((0, 0)), none),
  )
  expect move(orange_in(mine), [green_in(theirs)], march(1))?.trial
    == expected.map(it => orange_in(it))
}
