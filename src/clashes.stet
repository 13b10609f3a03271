// Which experiments stand in a trial's way.
import time { Date }
import server/backend { Now, User }
import ../share/clash { Clash }
import ../share/event { Effect }
import ../share/trial { Trial }
import ./access { Caller }
import ./outcome
import ./state { Experiment, State }
import ./summary { Summary, lasting_until }

pub data Conflict { rival: Summary, clash: Clash }

// Gives the clashes with approved experiments first.
export query of(user: User, now: Now, db: State, number: Int) -> List<Conflict> {
  caller = Caller(user.id, user.role, now)
  saved = access.experiment(db, number)
  if saved.stage(caller.today).is_over() { return [] }
  conflicts(saved.proposal.trial, others(db, caller, number), caller.today)
}

// What would come of saving `trial`. `is_new_setting` says that no other experiment has had its
// key.
pub data Outlook {
  trial: Trial,
  conflicts: List<Conflict>,
  effect: Effect,
  date_problem: Text?,
  is_new_setting: Bool,
}

// `number` is the experiment that's being edited, or none for a new one.
export query outlook(user: User, now: Now, db: State, number: Int?, trial: Trial) -> Outlook {
  caller = Caller(user.id, user.role, now)
  saved: Experiment? = if number is some(edited) { access.experiment(db, edited) } else { none }
  planned = outcome.of_saving(saved, trial, caller.today)
  users_of_setting = db.experiments.all_with_key(it => it.setting, trial.setting).keys()
  Outlook {
    trial,
    conflicts: conflicts(trial, others(db, caller, number), caller.today),
    effect: planned.effect,
    date_problem: planned.problem?.message,
    is_new_setting: users_of_setting.all(other => other == number),
  }
}

// Returns the experiments, apart from `number`, that have days still to come.
fn others(db: State, caller: Caller, number: Int?) -> List<Summary> {
  upcoming = lasting_until(db, caller, caller.today).filter(it => it.number != number)
  upcoming.sorted_by(it => not it.stage.is_approved())
}

pub fn conflicts(trial: Trial, rivals: [Summary], today: Date) -> List<Conflict> {
  // Each example is sent with the rival that it's about.
  claim every found in result {
    clash.is_caught(found.clash.customer, found.clash.day(), trial, found.rival.proposal.trial)
  }

  var found = List<Conflict>()
  for rival in rivals {
    if clash.find(trial, rival.proposal.trial, today) is some(between) {
      found.push(Conflict { rival, clash: between })
    }
  }

  found
}
