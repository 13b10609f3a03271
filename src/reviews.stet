// What analysts decide.
import calls { CallError, Seen }
import time { Date }
import server/backend { Now, Staff, Tx }
import ../share/event { Comment }
import ../share/period
import ./access { Caller, Version }
import ./clash_count { ClashCount }
import ./clashes { Conflict }
import ./history { Objection }
import ./rivals
import ./roles { Role }
import ./spelling
import ./state { Experiment, State }
import ./summary { Summary, lasting_until }

const examples_per_case = 3

// `conflicts` has only the first few, out of `clash_count`.
pub data Case {
  experiment: Summary,
  conflicts: List<Conflict>,
  clash_count: Int,
  is_new_setting: Bool,
  objection: Objection?,
}

// It shows the saved experiment with true examples, and has none only if there's no clash. Its
// setting is called new just when no other experiment uses it, and it has any open objection.
spec fn Case.is_true_to(self, db: State, today: Date) -> Bool {
  (number, trial) = (@experiment.number, @experiment.proposal.trial)
  @experiment.is_true_to(db)
    and @is_new_setting != spelling.is_in_use(db, trial.setting, number)
    and history.is_open_objection(@objection, db, number)
    and clashes.are_real(@conflicts, db, number, trial, today)
    and (@conflicts.size > 0
      or every other: Int { not clashes.is_rival(db, other, number, trial, today) })
}

// `others` has the blockers first, so a blocked proposal's few examples show what blocks it.
fn Case.new(
  db: State,
  experiment: Summary,
  count: ClashCount,
  others: [Summary],
  today: Date,
) -> Case {
  proved require experiment.is_true_to(db) and summary.are_those_lasting(others, db, today)
  claim result.is_true_to(db, today)

  trial = experiment.proposal.trial
  Case {
    experiment,
    conflicts: clashes.conflicts(trial, others, today, at_most: examples_per_case),
    clash_count: count.clashes,
    is_new_setting: spelling.is_new_setting(db, experiment.number, trial),
    objection: history.open_objection(db, experiment.number),
  }
}

pub data Queue { today: Date, ready: List<Case> = [], blocked: List<Case> = [] }

export query queue(staff: Staff, now: Now, db: State) -> Queue {
  claim if succeeds {
    every case in result.ready { case.is_true_to(db, period.today(now)) }
  }

  claim if succeeds {
    every case in result.blocked { case.is_true_to(db, period.today(now)) }
  }

  caller = Caller(staff.id, staff.role, now)
  upcoming = lasting_until(db, caller, caller.today)
  others = clashes.blockers_first(upcoming)
  var found = Queue { today: caller.today }
  for experiment in upcoming {
    if not experiment.allowed.has(:approve) { continue }
    count = ClashCount.of(experiment.proposal.trial, others, caller.today)
    case = Case(db, experiment, count, others, caller.today)
    if count.is_blocked() { found.blocked.push(case) } else { found.ready.push(case) }
  }

  found
}

export query ready_count(staff: Staff, now: Now, db: State) -> Int {
  caller = Caller(staff.id, staff.role, now)
  upcoming = lasting_until(db, caller, caller.today)
  blocking = upcoming.filter(it => it.stage.blocks_rivals())  // The rest would only take time.
  upcoming.count(it => {
    it.allowed.has(:approve)
      and not ClashCount.of(it.proposal.trial, blocking, caller.today).is_blocked()
  })
}

export mutation approve(edit db: State, edit tx: Tx, seen: Seen<Version>) {
  // What's approved is the revision that the analyst saw, with nothing in it changed.
  claim if succeeds {
    (old db).experiments.row(seen.value.number) is some(was)
      and db.experiments.row(seen.value.number) is some(now)
      and was.revision == seen.value.revision
      and now.proposal == was.proposal
      and now.status is :approved
  }

  // And an approval that's fair is never refused.
  claim if (old db).experiments.row(seen.value.number) is some(was)
      and was.revision == seen.value.revision
      and not seen.value.is_running
      and was.status is :waiting
      and period.today(old tx.now) < was.proposal.trial.period.first_day
      and old tx.role >= Role.analyst.rank()
      and old tx.user_id != was.owner_id
      and rivals.is_unopposed(old db, seen.value.number, was.proposal.trial) {
    succeeds
  }

  claim db.experiments.differs_only_at(old db.experiments, seen.value.number)

  number = seen.value.number
  saved = access.seen_experiment(db, Caller.of(tx), seen, :approve)
  if rivals.approved(db, number, saved.proposal.trial) is some(rival) {
    title = access.experiment(db, rival).proposal.title
    fail calls.invalid("It clashes with “{title}”, which has been approved.")
  }

  db.save(edit tx, number, Experiment { ..saved, status: :approved }, :approved)
}

pub data LeftOut { number: Int, reason: Text }

// What came of one press of "Approve all". Both lists are in the order that was sent.
pub data Tally { approved: List<Int> = [], left_out: List<LeftOut> = [] }

// Each that's counted went from review to approved, as it was listed, and is counted once. No other
// experiment changed.
spec fn Tally.counts_the_changes(self, before: State, after: State, listed: [Version]) -> Bool {
  every i in 0..@approved.size {
    every j in 0..i { @approved[i] != @approved[j] }
  }
    and every number in @approved {
      before.experiments.row(number) is some(was)
        and after.experiments.row(number) is some(now)
        and was.status is :waiting
        and now.status is :approved
        and now.proposal == was.proposal
        and any version in listed {
          version.number == number and version.revision == was.revision
        }
    }
    and every number: Int {
      @approved.has(number)
        or identical(after.experiments.row(number), before.experiments.row(number))
    }
}

// Each that was listed is either counted or named as left out, and there's nothing more.
spec fn Tally.accounts_for(self, listed: [Version]) -> Bool {
  @approved.size + @left_out.size == listed.size and every version in listed {
    @approved.has(version.number) or any it in @left_out { it.number == version.number }
  }
}

// It's still in review, though this analyst could approve it as it was listed.
spec fn is_passed_over(version: Version, db: State, analyst_id: Str, today: Date) -> Bool {
  db.experiments.row(version.number) is some(saved)
    and saved.revision == version.revision
    and not version.is_running
    and saved.status is :waiting
    and today < saved.proposal.trial.period.first_day
    and saved.owner_id != analyst_id
    and rivals.is_unopposed(db, version.number, saved.proposal.trial)
}

// Each that's counted has a new entry for its approval, and no other kind of entry was written.
spec fn Tally.is_in_the_history(self, before: State, after: State) -> Bool {
  every number in @approved {
    any id: Text {
      before.history.row((number, id)) is none
        and after.history.row((number, id))?.event == :approved
    }
  }
    and every key: (Int, Text) {
      after.history.row(key) == before.history.row(key)
        or after.history.row(key)?.event == :approved
    }
}

// Approves each in turn, as its own button would. So of two that clash, the first blocks the other.
export mutation approve_all(_: Staff, edit db: State, edit tx: Tx, listed: List<Version>) -> Tally {
  claim if succeeds { old tx.role >= Role.analyst.rank() }
  claim if succeeds { result.counts_the_changes(old db, db, listed) }
  claim if succeeds { result.accounts_for(listed) }

  // None is left out for nothing.
  claim if succeeds {
    every version in listed {
      not is_passed_over(version, db, old tx.user_id, period.today(old tx.now))
    }
  }

  roles.check_at_least(tx.role, :analyst)  // `Staff` has checked, but the claim can't see that.
  var tally = Tally {}
  for done, version in listed {
    invariant tally.counts_the_changes(old db, db, listed)
    invariant tally.accounts_for(listed[..done])
    invariant every i in 0..done {
      not is_passed_over(listed[i], db, old tx.user_id, period.today(old tx.now))
    }

    invariant tally.is_in_the_history(old db, db)
    invariant db.history.has_same_origin(old db.history)
    invariant if rivals.is_harmless(old db) { rivals.is_harmless(db) }

    approve(edit db, edit tx, Seen.of(version)) catch CallError(refusal) {
      tally.left_out.push(LeftOut { number: version.number, reason: reason_to_leave_out(refusal) })
      continue
    }

    tally.approved.push(version.number)
  }

  tally
}

// The usual words for a change are meant for someone who can press the same button again.
fn reason_to_leave_out(refusal: CallError) -> Text {
  if refusal.code == "changed_elsewhere" { return "It has changed since it was listed." }
  refusal.message
}

// This also takes an approved experiment off the calendar, as when its owner has left.
export mutation send_back(edit db: State, edit tx: Tx, seen: Seen<Version>, reason: Comment) {
  saved = access.seen_experiment(db, Caller.of(tx), seen, :send_back)
  sent_back = Experiment { ..saved, status: :sent_back }
  db.save(edit tx, seen.value.number, sent_back, :sent_back(reason))
}
