// What owners do with their experiments.
import calls
import server/backend { Tx, User }
import ../share/period
import ../share/proposal { Proposal }
import ./state { Experiment, State }

export query list(_user: User, db: State) -> List<Proposal> {
  db.experiments.all().map(row => row.value().proposal)
}

// Returns the new experiment's number.
export mutation propose(edit db: State, edit tx: Tx, proposal: Proposal) -> Int {
  if proposal.trial.period.first_day <= period.today(tx.now) {
    fail calls.invalid(
      "Choose a first day after today, so that it can be reviewed before it starts."
    )
  }

  number = db.experiments.size() + 1  // None is ever deleted, so this number is free.
  db.experiments.insert(number, Experiment { owner_id: tx.user_id, proposal })
  number
}
