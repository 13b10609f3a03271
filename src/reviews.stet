// What analysts decide.
import calls { Seen }
import server/backend { Tx }
import ./access { Caller, Version }
import ./rivals
import ./state { Experiment, State }

export mutation approve(edit db: State, edit tx: Tx, seen: Seen<Version>) {
  number = seen.value.number
  saved = access.seen_experiment(db, Caller.of(tx), seen, :approve)
  if rivals.approved(db, number, saved.proposal.trial) is some(rival) {
    title = access.experiment(db, rival).proposal.title
    fail calls.invalid("It clashes with “{title}”, which has been approved.")
  }

  db.experiments.put(number, Experiment {
    ..saved,
    status: :approved,
    revision: saved.revision + 1,
  })
}
