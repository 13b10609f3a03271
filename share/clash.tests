import ./audience { AgeRange }
import ./buckets { Split }
import ./samples {
  Sketch, SplitSketch, days, everyone_reached, green_button, march, orange_button, split,
}

fn clashes_with_green(change: fn(edit Trial)) -> Bool {
  var orange = orange_button().trial
  change(edit orange)
  exists(green_button().trial, orange)
}

test "a clash has who and when the two share, and an example from among them" {
  found = find(green_button().trial, orange_button().trial, march(1)) else panic("they clash")
  ages = AgeRange { youngest: 30, oldest: 90 }
  expect found.overlap.audience == Audience { plans: [:plus], regions: [:sudeste], ages }
  expect found.overlap.period == days(15, 21)
  expect found.customer == Customer { plan: :plus, region: :sudeste, account_age: 60 }
  expect found.day() == march(15)
}

test "one shared day or age is enough for a clash" {
  expect clashes_with_green(trial => trial.period = days(21, 28))
  expect not clashes_with_green(trial => trial.period = days(22, 28))
  expect clashes_with_green(trial => trial.audience.ages.youngest = 90)
  expect not clashes_with_green(trial => trial.audience.ages.youngest = 91)
}

test "there's no clash over another setting, or with the same value" {
  expect not clashes_with_green(trial => trial.setting = "checkout.button_size")
  expect not clashes_with_green(trial => trial.value = "green")
  expect clashes_with_green(trial => trial.value = "Green")
}

test "an example is never from a day that has passed" {
  (green, orange) = (green_button().trial, orange_button().trial)
  expect find(green, orange, march(21))?.day() == march(21)
  expect find(green, orange, march(22)) is none
}

fn caught_stretches(mine: Split, theirs: Split, value: Str = "orange") -> List<(Int, Int)> {
  green = Trial { ..green_button().trial, buckets: theirs }
  found = find(Trial { ..green, value, buckets: mine }, green, march(1)) else return []
  found.overlap.buckets.map(it => (Int(it.first), Int(it.last)))
}

test "a control clashes with any trial value, and not with another control" {
  theirs = split((0, 9), control: (10, 19))
  value = each("green", "orange")
  expect caught_stretches(split((19, 29)), theirs, value: value) == [(19, 19)]
  expect caught_stretches(split((20, 29), control: (9, 19)), theirs, value: value) == [(9, 9)]
  expect caught_stretches(split((20, 29), control: (10, 19)), theirs, value: value) == []
}

test "the buckets that are caught are in up to three stretches, and those that touch are one" {
  (mine, theirs) = (split((10, 30), control: (0, 5)), split((3, 15), control: (20, 99)))
  expect caught_stretches(mine, theirs) == [(3, 5), (10, 15), (20, 30)]
  expect caught_stretches(mine, theirs, value: "green") == [(3, 5), (20, 30)]
  expect caught_stretches(split((0, 99)), split((50, 99), control: (0, 49))) == [(0, 99)]
}

// Returns the buckets in which a search of every customer and day finds someone who is caught.
fn search(a: Trial, b: Trial) -> List<Int> {
  reached_by_b = everyone_reached(b)
  var found = Set<Int>()
  for visit, mine in everyone_reached(a) {
    theirs = reached_by_b.get(visit) else continue
    if a.setting == b.setting and (mine != theirs or (mine is :trial and a.value != b.value)) {
      found.add(visit.0.bucket)
    }
  }

  found.into_list().sorted()
}

test "a clash is found just when a search of every customer and day finds one" (
  first: Sketch,
  second: Sketch,
) {
  (a, b) = (first.trial(), second.trial())
  expected = not search(a, b).is_empty()
  expect exists(a, b) == expected and exists(b, a) == expected
  expect (find(a, b, march(1)) is not none) == expected
  for today in 9..=17 {
    expect exists_from(march(today), a, b) == (find(a, b, march(today)) is not none)
  }
}

test "a clash has the buckets that the search finds, and its example is in the lowest" (
  sketch: Sketch,
  other: SplitSketch,
  is_on: Bool,
) {
  (a, b) = (sketch.trial(), Sketch { ..sketch, buckets: other, is_on }.trial())
  (found, expected) = (find(a, b, march(1)), search(a, b))
  var listed = List<Int>()
  for range in found?.overlap.buckets else [] {
    for bucket in range.first..=range.last { listed.push(bucket) }
  }

  expect listed == expected and found?.customer.bucket == expected.first()
}
