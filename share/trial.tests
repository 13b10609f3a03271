import ./audience { Plan, Plans }
import ./samples { Sketch, days, everyone_reached, green_button, split }

fn narrows_green(change: fn(edit Trial)) -> Bool {
  var edited = green_button().trial
  change(edit edited)
  edited.is_within(green_button().trial)
}

test "taking away plans, regions, ages or days is narrowing" {
  expect narrows_green(trial => trial.audience.plans = [:plus])
  expect narrows_green(trial => trial.audience.regions = [:sudeste, :nordeste, :sudeste])
  expect narrows_green(trial => trial.audience.ages.oldest = 89)
  expect narrows_green(trial => trial.period = days(9, 21))
}

test "adding anything isn't, even if more is taken away" {
  expect not narrows_green(trial => trial.audience.plans = [:premium])
  expect not narrows_green(trial => trial.audience.regions = [:sul])
  expect not narrows_green(trial => trial.audience.ages.oldest = 91)
  expect not narrows_green(trial => trial.audience.ages.oldest = none)
  expect not narrows_green(trial => trial.period = days(20, 22))
  expect not narrows_green(trial => trial.value = "lime")
  expect not narrows_green(trial => trial.setting = "cart.button_color")
}

test "a change of buckets is a narrowing just when no bucket joins a group" {
  ranges = [(0, 0), (0, 1), (0, 2), (1, 1), (1, 2), (2, 2), (2, 99), (99, 99), (0, 99)]
  var splits = ranges.map(trial => split(trial))
  for trial in ranges {
    for control in ranges {
      if control.1 < trial.0 or trial.1 < control.0 { splits.push(split(trial, control: control)) }
    }
  }

  for was in splits {
    for now in splits {
      var is_any_new = false
      for bucket in 0..=99 {
        if now.group_of(bucket) is some(group) and was.group_of(bucket) != group {
          is_any_new = true
        }
      }

      original = Trial { ..green_button().trial, buckets: was }
      expect Trial { ..original, buckets: now }.is_within(original) != is_any_new
    }
  }
}

test "a trial is within another just when a search finds nobody new" (
  first: Sketch,
  second: Sketch,
) {
  var edited = first.trial()
  original = second.trial()
  (edited.setting, edited.value) = (original.setting, original.value)
  reached_before = everyone_reached(original)
  var is_anyone_new = false
  for visit, group in everyone_reached(edited) {
    if reached_before.get(visit) != group { is_anyone_new = true }
  }

  expect edited.is_within(original) != is_anyone_new
}

test "a setting has one spelling, and a value has no stray spaces" {
  expect SettingKey.of("checkout.step_2") is not none
  expect SettingKey.of(each("", "Checkout", "checkout ", "check-out", "botão")) is none
  expect TrialValue.of("R$ 9,90 por mês") is not none
  expect TrialValue.of(each("", " ", "green ")) is none
}

test "a caller can't pad an audience with repeats" {
  expect Plans.of(Plan.all) is not none and Plans.of(List.filled(5, Plan.free)) is none
}
