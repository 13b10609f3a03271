// What owners do with their experiments.
import calls { Edit, Seen }
import server/backend { Now, Tx, User }
import ../share/event { Effect, Event, Revision }
import ../share/proposal { Proposal }
import ./access { Caller, Version }
import ./dates
import ./history
import ./state { Experiment, State }
import ./summary { Summary, summarize }

export query one(user: User, now: Now, db: State, number: Int) -> Summary {
  summarize(db, Caller(user.id, user.role, now), number, access.experiment(db, number))
}

// Returns the new experiment's number.
export mutation propose(edit db: State, edit tx: Tx, proposal: Proposal) -> Int {
  caller = Caller.of(tx)
  dates.check_reviewable(proposal.trial.period, caller.today)
  number = db.experiments.size() + 1
  if db.experiments.has(number) { panic("none is ever deleted, so the next number is free") }
  history.save(edit db, edit tx, number, Experiment { owner_id: caller.id, proposal }, :proposed)
  number
}

export mutation revise(
  edit db: State,
  edit tx: Tx,
  number: Int,
  change: Edit<Proposal>,
) -> Proposal {
  caller = Caller.of(tx)
  saved = access.experiment_for(db, caller, number, :revise)
  proposal = change.over(saved.proposal)
  if proposal == saved.proposal { return proposal }

  status = saved.status.after_edit(saved.proposal.trial, proposal.trial)
  if status is :approved {
    dates.check_narrowed(saved.proposal.trial.period, proposal.trial.period, caller.today)
  } else {
    dates.check_reviewable(proposal.trial.period, caller.today)
  }

  effect = Effect.of(saved.status, status)
  event = Event.edited(Revision { was: saved.proposal, now: proposal, effect })
  history.save(edit db, edit tx, number, Experiment { ..saved, proposal, status }, event)
  proposal
}

// Returns an experiment that was sent back to the queue, as it is.
export mutation resubmit(edit db: State, edit tx: Tx, seen: Seen<Version>) {
  saved = access.seen_experiment(db, Caller.of(tx), seen, :resubmit)
  waiting = Experiment { ..saved, status: :waiting }
  history.save(edit db, edit tx, seen.value.number, waiting, :resubmitted)
}

export mutation withdraw(edit db: State, edit tx: Tx, seen: Seen<Version>) {
  saved = access.seen_experiment(db, Caller.of(tx), seen, :withdraw)
  withdrawn = Experiment { ..saved, status: :withdrawn }
  history.save(edit db, edit tx, seen.value.number, withdrawn, :withdrawn)
}
