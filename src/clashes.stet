// Which experiments stand in a trial's way.
import time { Date }
import server/backend { Now, User }
import ../share/clash { Clash }
import ../share/event { Effect }
import ../share/period
import ../share/trial { Trial }
import ./access { Caller }
import ./changes
import ./outcome
import ./spelling
import ./state { Experiment, State }
import ./summary { Summary, lasting_until }
import ./ways_out { WayOut }

pub data Conflict { rival: Summary, clash: Clash }

// How things stand for `trial`, or would if it were saved. `is_new_setting` says that no other
// experiment has its key, apart from any that were withdrawn.
pub data Outlook {
  trial: Trial,
  conflicts: List<Conflict>,
  ways_out: List<WayOut>,
  effect: Effect,
  problem: Text?,
  is_new_setting: Bool,
}

// Each conflict is with another saved experiment, and has an example who is caught between them.
pub spec fn are_real(
  found: [Conflict],
  db: State,
  number: Int?,
  trial: Trial,
  today: Date,
) -> Bool {
  every conflict in found {
    conflict.rival.is_true_to(db)
      and is_rival(db, conflict.rival.number, number, trial, today)
      and conflict.has_example(trial, today)
  }
}

// No experiment that clashes with the trial is left out.
spec fn are_complete(
  found: [Conflict],
  db: State,
  number: Int?,
  trial: Trial,
  today: Date,
) -> Bool {
  every other: Int {
    if is_rival(db, other, number, trial, today) {
      any conflict in found { conflict.rival.number == other }
    }
  }
}

pub spec fn is_rival(db: State, other: Int, number: Int?, trial: Trial, today: Date) -> Bool {
  other != number
    and db.experiments.row(other) is some(saved)
    and saved.status is not :withdrawn
    and not clash.catch_nobody_from(today, trial, saved.proposal.trial)
}

// The last line brings in `find`'s claims, which say who else is caught.
spec fn Conflict.has_example(self, trial: Trial, today: Date) -> Bool {
  @clash.day() >= today
    and clash.is_caught(@clash.customer, @clash.day(), trial, @rival.proposal.trial)
    and clash.find(trial, @rival.proposal.trial, today) == @clash
}

spec fn Outlook.has_just_the_clashes(self, db: State, number: Int?, today: Date) -> Bool {
  are_real(@conflicts, db, number, @trial, today)
    and are_complete(@conflicts, db, number, @trial, today)
}

// Returns none for an experiment that has finished or been withdrawn.
export query of(user: User, now: Now, db: State, number: Int) -> Outlook? {
  claim succeeds == db.experiments.has(number)
  claim if succeeds {
    db.experiments.row(number) is some(saved) and match result {
      some(shown) => shown.trial == saved.proposal.trial
        and shown.has_just_the_clashes(db, number, period.today(now))
        and shown.is_new_setting != spelling.is_in_use(db, shown.trial.setting, number)
      none => not changes.is_still_open(saved, period.today(now))
    }
  }

  caller = Caller(user.id, user.role, now)
  saved = access.experiment(db, number)
  if saved.stage(caller.today).is_over() { return none }
  outlook(db, caller, number, saved.proposal.trial)
}

// `number` is the experiment that's being edited, or none for a new one.
export query preview(user: User, now: Now, db: State, number: Int?, trial: Trial) -> Outlook {
  claim succeeds == (number is not some(edited) or db.experiments.has(edited))
  claim if succeeds {
    result.trial == trial and result.has_just_the_clashes(db, number, period.today(now))
  }

  claim if succeeds {
    result.is_new_setting != spelling.is_in_use(db, trial.setting, number)
  }

  outlook(db, Caller(user.id, user.role, now), number, trial)
}

fn outlook(db: State, caller: Caller, number: Int?, trial: Trial) -> Outlook {
  saved: Experiment? = if number is some(edited) { access.experiment(db, edited) } else { none }
  planned = outcome.of_saving(saved, trial, caller.today)
  others = lasting_until(db, caller, caller.today).filter(it => it.number != number)
  Outlook {
    trial,
    conflicts: conflicts(trial, blockers_first(others), caller.today),
    ways_out: ways_out.find(saved, trial, others, caller.today),
    effect: planned.effect,
    problem: planned.problem?.message,
    is_new_setting: spelling.is_new_setting(db, number, trial),
  }
}

pub fn blockers_first(rivals: [Summary]) -> List<Summary> {
  claim every rival in rivals { result.has(rival) }
  claim every rival in result { rivals.has(rival) }

  rivals.sorted_by(it => not it.stage.blocks_rivals())
}

// Gives the clashes in the rivals' order. Each has a copy of its rival, so ask for no more than
// will be shown.
pub fn conflicts(
  trial: Trial,
  rivals: [Summary],
  today: Date,
  at_most: Int? = none,
) -> List<Conflict> {
  // Each example is sent with the rival that it's about.
  claim every found in result { rivals.has(found.rival) and found.has_example(trial, today) }

  // No clash goes without one, unless there's no room for it.
  claim result.size == at_most or every rival in rivals {
    clash.catch_nobody_from(today, trial, rival.proposal.trial)
      or any found in result { found.rival == rival }
  }

  var found = List<Conflict>()
  for rival in rivals {
    if found.size == at_most { return found }
    if clash.find(trial, rival.proposal.trial, today) is some(between) {
      found.push(Conflict { rival, clash: between })
    }
  }

  found
}
