// Experiments for tests to start from. A scene begins on Monday, March 1, 2027.
import time { Date }
import ./audience { AccountAge, AgeRange, Audience, Customer, Plan, Plans, Region, Regions }
import ./buckets { BucketRange, Group, Split }
import ./period { Period }
import ./proposal { Proposal }
import ./trial { Trial }

pub fn march(day: Int) -> Date { Date.of(2027, 3, day) else panic("March has no day {day}") }

pub fn days(first: Int, last: Int) -> Period {
  Period { first_day: march(first), last_day: march(last) }
}

pub fn during(take proposal: Proposal, period: Period) -> Proposal {
  proposal.trial.period = period
  proposal
}

pub fn bucket_range(ends: (Int, Int)) -> BucketRange { BucketRange { first: ends.0, last: ends.1 } }

pub fn split(trial: (Int, Int), control: (Int, Int)? = none) -> Split {
  Split { trial: bucket_range(trial), control: control.map(ends => bucket_range(ends)) }
}

pub fn in_buckets(take proposal: Proposal, buckets: Split) -> Proposal {
  proposal.trial.buckets = buckets
  proposal
}

pub fn green_button() -> Proposal {
  Proposal {
    title: "Green button",
    hypothesis: "More people will finish paying.",
    trial: Trial {
      setting: "checkout.button_color",
      value: "green",
      audience: Audience {
        plans: [:free, :plus],
        regions: [:nordeste, :sudeste],
        ages: AgeRange { youngest: 0, oldest: 90 },
      },
      period: days(8, 21),
    },
  }
}

// This clashes with the green button for Plus customers in the Sudeste whose accounts are 30 to 90
// days old, from March 15 to 21.
pub fn orange_button() -> Proposal {
  Proposal {
    title: "Orange button",
    hypothesis: "",
    trial: Trial {
      setting: "checkout.button_color",
      value: "orange",
      audience: Audience {
        plans: [:plus, :premium],
        regions: [:sudeste, :sul],
        ages: AgeRange { youngest: 30, oldest: none },
      },
      period: days(15, 28),
    },
  }
}

// ## A world that's small enough to search

pub type Few = Int where 0 <= it <= 3

// A test generates one of these in place of a Trial, so that two of them often overlap.
pub data Sketch {
  is_banner: Bool,
  is_on: Bool,
  plans: (Plan, Plan),
  regions: (Region, Region),
  youngest: Few,
  more_ages: Few?,
  start: Few,
  more_days: Few,
  buckets: SplitSketch,
}

pub fn Sketch.trial(self) -> Trial {
  Trial {
    setting: if @is_banner { "banner" } else { "button" },
    value: if @is_on { "on" } else { "off" },
    audience: Audience {
      plans: [@plans.0, @plans.1],
      regions: [@regions.0, @regions.1],
      ages: AgeRange { youngest: @youngest, oldest: @more_ages.map(more => @youngest + more) },
    },
    period: days(10 + @start, 10 + @start + @more_days),
    buckets: @buckets.split(),
  }
}

// The control, if there is one, is `gap` buckets away from the trial.
pub data SplitSketch { lowest: Few, more_below: Few, gap: Few, more_above: Few, control: Side? }
pub type Side = below | above

pub fn SplitSketch.split(self) -> Split {
  lower = (@lowest, @lowest + @more_below)
  upper = (lower.1 + 1 + @gap, lower.1 + 1 + @gap + @more_above)
  match @control {
    none => split((lower.0, upper.1))
    some(:below) => split(upper, control: lower)
    some(:above) => split(lower, control: upper)
  }
}

// Lists every customer and day of March that a trial reaches, with their group, by counting through
// its fields. An account of 9 days stands for all the older ones.
pub fn everyone_reached(trial: Trial) -> Map<(Customer, Int), Group> {
  var groups = Map<Int, Group>()
  for bucket in trial.buckets.trial.first..=trial.buckets.trial.last { groups[bucket] = :trial }
  if trial.buckets.control is some(control) {
    for bucket in control.first..=control.last { groups[bucket] = :control }
  }

  var reached = Map<(Customer, Int), Group>()
  for plan in trial.audience.plans {
    for region in trial.audience.regions {
      for account_age in trial.audience.ages.youngest..=(trial.audience.ages.oldest else 9) {
        for day in trial.period.first_day.day..=trial.period.last_day.day {
          for bucket, group in groups {
            reached[(Customer { plan, region, account_age, bucket }, day)] = group
          }
        }
      }
    }
  }

  reached
}
