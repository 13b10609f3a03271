// The proposals that an analyst may approve, with all that they need to decide on each.
part of reviews

const examples_per_case = 3

// `conflicts` has only the first few, out of `clash_count`.
pub data Case {
  experiment: Summary,
  conflicts: List<Conflict>,
  clash_count: Int,
  is_new_setting: Bool,
  objection: Objection?,
}

// It shows the saved experiment with true examples, and has none only if there's no clash. Its
// setting is called new just when no other experiment uses it, and it has any open objection.
spec fn Case.is_true_to(self, db: State, today: Date) -> Bool {
  (number, trial) = (@experiment.number, @experiment.proposal.trial)
  @experiment.is_true_to(db)
    and @is_new_setting != spelling.is_in_use(db, trial.setting, number)
    and history.is_open_objection(@objection, db, number)
    and clashes.are_real(@conflicts, db, number, trial, today)
    and (@conflicts.size > 0
      or every other: Int { not clashes.is_rival(db, other, number, trial, today) })
}

// `others` has the blockers first, so a blocked proposal's few examples show what blocks it.
fn Case.new(
  db: State,
  experiment: Summary,
  count: ClashCount,
  others: [Summary],
  today: Date,
) -> Case {
  proved require experiment.is_true_to(db) and summary.are_those_lasting(others, db, today)
  claim result.is_true_to(db, today)

  trial = experiment.proposal.trial
  Case {
    experiment,
    conflicts: clashes.conflicts(trial, others, today, at_most: examples_per_case),
    clash_count: count.clashes,
    is_new_setting: spelling.is_new_setting(db, experiment.number, trial),
    objection: history.open_objection(db, experiment.number),
  }
}

pub data Queue { today: Date, ready: List<Case> = [], blocked: List<Case> = [] }

export query queue(staff: Staff, now: Now, db: State) -> Queue {
  claim if succeeds {
    every case in result.ready { case.is_true_to(db, period.today(now)) }
  }

  claim if succeeds {
    every case in result.blocked { case.is_true_to(db, period.today(now)) }
  }

  caller = Caller(staff.id, staff.role, now)
  upcoming = lasting_until(db, caller, caller.today)
  others = clashes.blockers_first(upcoming)
  var found = Queue { today: caller.today }
  for experiment in upcoming {
    if not experiment.allowed.has(:approve) { continue }
    count = ClashCount.of(experiment.proposal.trial, others, caller.today)
    case = Case(db, experiment, count, others, caller.today)
    if count.is_blocked() { found.blocked.push(case) } else { found.ready.push(case) }
  }

  found
}

export query ready_count(staff: Staff, now: Now, db: State) -> Int {
  caller = Caller(staff.id, staff.role, now)
  upcoming = lasting_until(db, caller, caller.today)
  blocking = upcoming.filter(it => it.stage.blocks_rivals())  // The rest would only take time.
  upcoming.count(it => {
    it.allowed.has(:approve)
      and not ClashCount.of(it.proposal.trial, blocking, caller.today).is_blocked()
  })
}
