// What owners do with their experiments.
import calls { Edit, Seen }
import time { Date }
import server/backend { Now, Tx, User }
import ../share/event { Event, Revision }
import ../share/period
import ../share/proposal { Proposal, Stage }
import ../share/stopping
import ../share/trial { is_padded }
import ./access { Caller, Version }
import ./outcome
import ./spelling
import ./state { Experiment, State, most_writings_a_day }
import ./summary { Summary, summarize }

export query one(user: User, now: Now, db: State, number: Int) -> Summary {
  claim if succeeds { result.number == number and result.is_true_to(db) }

  summarize(db, Caller(user.id, user.role, now), number, access.experiment(db, number))
}

// What a proposal's form starts from. `settings` has each key that's in use, and `original` is
// the experiment that's being followed up.
pub data Groundwork { today: Date, settings: List<Text>, original: Proposal? }

export query groundwork(user: User, now: Now, db: State, after: Int?) -> Groundwork {
  claim if succeeds {
    every setting: Text {
      result.settings.has(setting) == spelling.is_in_use(db, setting, none)
    }
  }

  Groundwork {
    today: Caller(user.id, user.role, now).today,
    settings: spelling.settings_in_use(db),
    original: if after is some(number) { access.experiment(db, number).proposal } else { none },
  }
}

// This is refused if the caller couldn't save an edit, so that they don't type one for nothing.
export query editable(user: User, now: Now, db: State, number: Int) -> Summary {
  caller = Caller(user.id, user.role, now)
  summarize(db, caller, number, access.experiment_for(db, caller, number, :revise))
}

// Returns the new experiment's number.
export mutation propose(edit db: State, edit tx: Tx, proposal: Proposal) -> Int {
  claim succeeds
    == (period.today(old tx.now) < proposal.trial.period.first_day
      and not is_padded(proposal.trial.value)
      and (old db).writings_by(old tx.user_id, period.today(old tx.now)) < most_writings_a_day)
  claim if succeeds { db.experiments.row(result)?.proposal == proposal }

  caller = Caller.of(tx)
  outcome.of_saving(none, proposal.trial, caller.today).check()
  number = db.experiments.size() + 1
  if db.experiments.has(number) { panic("none is ever deleted, so the next number is free") }
  db.save(edit tx, number, Experiment { owner_id: caller.id, proposal }, :proposed)
  number
}

// Where an experiment stood when its owner made an edit. What the edit does to its approval depends
// on that.
pub data Standing { number: Int, stage: Stage }

export mutation revise(
  edit db: State,
  edit tx: Tx,
  seen: Seen<Standing>,
  change: Edit<Proposal>,
) -> Proposal {
  claim if succeeds { db.experiments.row(seen.value.number)?.proposal == result }

  // What's saved means just what was sent, so no edit is dropped in silence.
  claim if succeeds {
    any Edit<Proposal>.over(sent, _, _) returned wanted {
      sent == change
        and (result.title, result.hypothesis) == (wanted.title, wanted.hypothesis)
        and result.trial.adds_nothing_to(wanted.trial)
        and wanted.trial.adds_nothing_to(result.trial)
    }
  }

  // It's never saved over a decision that its owner hasn't seen.
  claim if succeeds {
    (old db).experiments.row(seen.value.number) is some(was)
      and was.stage(period.today(old tx.now)) == seen.value.stage
  }

  // It stops a running experiment just when the page warns that it will.
  claim if succeeds {
    (old db).experiments.row(seen.value.number) is some(was)
      and db.experiments.row(seen.value.number) is some(now)
      and stopping.once_saved(seen.value.stage, was.proposal.trial, result.trial)
        == (was.stage(period.today(old tx.now)) is :running
          and now.stage(period.today(old tx.now)) is not :running)
  }

  (number, caller) = (seen.value.number, Caller.of(tx))
  saved = access.experiment_for(db, caller, number, :revise)
  seen.check_unchanged(Standing { number, stage: saved.stage(caller.today) })
  proposal = change.over(saved.proposal)
  if proposal.is_same_as(saved.proposal) { return saved.proposal }

  planned = outcome.of_saving(saved, proposal.trial, caller.today)
  planned.check()
  event = Event.edited(Revision { was: saved.proposal, now: proposal, effect: planned.effect })
  db.save(edit tx, number, Experiment { ..saved, proposal, status: planned.status }, event)
  proposal
}

// Returns an experiment that was sent back to the queue, as it is.
export mutation resubmit(edit db: State, edit tx: Tx, seen: Seen<Version>) {
  saved = access.seen_experiment(db, Caller.of(tx), seen, :resubmit)
  waiting = Experiment { ..saved, status: :waiting }
  db.save(edit tx, seen.value.number, waiting, :resubmitted)
}

export mutation withdraw(edit db: State, edit tx: Tx, seen: Seen<Version>) {
  saved = access.seen_experiment(db, Caller.of(tx), seen, :withdraw)
  withdrawn = Experiment { ..saved, status: :withdrawn }
  db.save(edit tx, seen.value.number, withdrawn, :withdrawn)
}
