// What owners do with their experiments.
import calls { Edit }
import server/backend { Now, Tx, User }
import ../share/proposal { Proposal }
import ./access { Caller }
import ./dates
import ./state { Experiment, State }
import ./summary { Summary, summarize }

export query list(_user: User, db: State) -> List<Proposal> {
  db.experiments.all().map(row => row.value().proposal)
}

export query one(user: User, now: Now, db: State, number: Int) -> Summary {
  summarize(db, Caller(user.id, user.role, now), number, access.experiment(db, number))
}

// Returns the new experiment's number.
export mutation propose(edit db: State, edit tx: Tx, proposal: Proposal) -> Int {
  caller = Caller.of(tx)
  dates.check_reviewable(proposal.trial.period, caller.today)
  number = db.experiments.size() + 1  // None is ever deleted, so this number is free.
  db.experiments.insert(number, Experiment { owner_id: caller.id, proposal })
  number
}

export mutation revise(
  edit db: State,
  edit tx: Tx,
  number: Int,
  change: Edit<Proposal>,
) -> Proposal {
  caller = Caller.of(tx)
  saved = access.experiment_for(db, caller, number, :revise)
  proposal = change.over(saved.proposal)
  if proposal == saved.proposal { return proposal }

  status = saved.status.after_edit(saved.proposal.trial, proposal.trial)
  if status is :approved {
    dates.check_narrowed(saved.proposal.trial.period, proposal.trial.period, caller.today)
  } else {
    dates.check_reviewable(proposal.trial.period, caller.today)
  }

  db.experiments.put(number, Experiment { ..saved, proposal, status, revision: saved.revision + 1 })
  proposal
}
