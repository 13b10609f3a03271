// The app's main rule, and the search for an approved experiment that stands in a trial's way.
import time { Date }
import ../share/audience { Customer }
import ../share/clash
import ../share/trial { Trial }
import ./state { Experiment, State }

// No two approved experiments give one customer different values for a setting on the same day, and
// none gives a value to a customer in another's control group. `State.invariants` proves that every
// change keeps this true.
pub spec fn is_harmless(db: State) -> Bool {
  opaque

  every first: Int {
    every second: Int {
      if db.experiments.row(first) is some(a) and db.experiments.row(second) is some(b) {
        if a.status is :approved and b.status is :approved {
          clash.catch_nobody(a.proposal.trial, b.proposal.trial)
        }
      }
    }
  }
}

// The promise to a control group, in words that don't depend on what counts as a clash. `first` and
// `second` may be the same experiment.
pub proof fn control_gets_no_value(
  db: State,
  first: Int,
  second: Int,
  customer: Customer,
  day: Date,
) {
  require is_harmless(db)
  claim if db.experiments.row(first) is some(promiser)
      and db.experiments.row(second) is some(giver)
      and promiser.status is :approved
      and giver.status is :approved
      and promiser.proposal.trial.setting == giver.proposal.trial.setting
      and promiser.proposal.trial.holds_back(customer, day) {
    not giver.proposal.trial.applies_to(customer, day)
  }
}

pub spec fn is_unopposed(db: State, number: Int, trial: Trial) -> Bool {
  every other: Int {
    if other != number and db.experiments.row(other) is some(rival) { leaves_room(rival, trial) }
  }
}

spec fn leaves_room(rival: Experiment, trial: Trial) -> Bool {
  rival.status is not :approved or clash.catch_nobody(trial, rival.proposal.trial)
}

// Returns an approved experiment, other than `number`, that clashes with this trial.
pub fn approved(db: State, number: Int, trial: Trial) -> Int? {
  claim (result is none) == is_unopposed(db, number, trial)

  rows = db.experiments.all_with_key(it => it.approved, trial.setting).to_list()
  prove every other: Int {
    if db.experiments.row(other) is some(rival)
        and rival.status is :approved
        and rival.proposal.trial.setting == trial.setting {
      any i in 0..rows.size { rows[i].0 == other }
    }
  }

  for done, (other, rival) in rows {
    invariant every i in 0..done { rows[i].0 == number or leaves_room(rows[i].1, trial) }

    if other != number and clash.exists(trial, rival.proposal.trial) { return other }
  }

  none
}

// Whether the approved experiments are all free of approved rivals.
pub fn are_all_clear(db: State) -> Bool {
  claim result == is_harmless(db)

  rows = db.experiments.all().to_list()
  for done, (number, saved) in rows {
    invariant every i in 0..done {
      rows[i].1.status is not :approved or is_unopposed(db, rows[i].0, rows[i].1.proposal.trial)
    }

    if saved.status is :approved and approved(db, number, saved.proposal.trial) is not none {
      return false
    }
  }

  true
}
