// Which experiments stand in a trial's way.
import time { Date }
import server/backend { Now, User }
import ../share/clash { Clash }
import ../share/event { Effect }
import ../share/trial { Trial }
import ./access { Caller }
import ./outcome
import ./state { Experiment, State }
import ./summary { Summary, lasting_until }
import ./ways_out { WayOut }

pub data Conflict { rival: Summary, clash: Clash }

// How things stand for `trial`, or would if it were saved. `is_new_setting` says that no other
// experiment has had its key.
pub data Outlook {
  trial: Trial,
  conflicts: List<Conflict>,
  ways_out: List<WayOut>,
  effect: Effect,
  date_problem: Text?,
  is_new_setting: Bool,
}

// Returns none for an experiment that has finished or been withdrawn.
export query of(user: User, now: Now, db: State, number: Int) -> Outlook? {
  caller = Caller(user.id, user.role, now)
  saved = access.experiment(db, number)
  if saved.stage(caller.today).is_over() { return none }
  outlook(db, caller, number, saved.proposal.trial)
}

// `number` is the experiment that's being edited, or none for a new one.
export query preview(user: User, now: Now, db: State, number: Int?, trial: Trial) -> Outlook {
  outlook(db, Caller(user.id, user.role, now), number, trial)
}

fn outlook(db: State, caller: Caller, number: Int?, trial: Trial) -> Outlook {
  saved: Experiment? = if number is some(edited) { access.experiment(db, edited) } else { none }
  planned = outcome.of_saving(saved, trial, caller.today)
  others = lasting_until(db, caller, caller.today).filter(it => it.number != number)
  Outlook {
    trial,
    conflicts: conflicts(trial, others, caller.today),
    ways_out: ways_out.find(saved, trial, others, caller.today),
    effect: planned.effect,
    date_problem: planned.problem?.message,
    is_new_setting: is_new_setting(db, number, trial),
  }
}

pub fn is_new_setting(db: State, number: Int?, trial: Trial) -> Bool {
  db.experiments.all_with_key(it => it.setting, trial.setting).keys().all(other => other == number)
}

// Gives the clashes with approved experiments first.
pub fn conflicts(trial: Trial, rivals: [Summary], today: Date) -> List<Conflict> {
  // Each example is sent with the rival that it's about.
  claim every found in result {
    clash.is_caught(found.clash.customer, found.clash.day(), trial, found.rival.proposal.trial)
  }

  var found = List<Conflict>()
  for rival in rivals {
    if clash.find(trial, rival.proposal.trial, today) is some(between) {
      found.push(Conflict { rival, clash: between })
    }
  }

  found.sort_by(it => not it.rival.stage.is_approved())
  found
}
