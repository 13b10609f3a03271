// What analysts decide.
import calls { Seen }
import server/backend { Tx }
import ../share/event { Comment }
import ./access { Caller, Version }
import ./history
import ./rivals
import ./state { Experiment, State }

export mutation approve(edit db: State, edit tx: Tx, seen: Seen<Version>) {
  number = seen.value.number
  saved = access.seen_experiment(db, Caller.of(tx), seen, :approve)
  if rivals.approved(db, number, saved.proposal.trial) is some(rival) {
    title = access.experiment(db, rival).proposal.title
    fail calls.invalid("It clashes with “{title}”, which has been approved.")
  }

  history.save(edit db, edit tx, number, Experiment { ..saved, status: :approved }, :approved)
}

// This also takes an approved experiment off the calendar, as when its owner has left.
export mutation send_back(edit db: State, edit tx: Tx, seen: Seen<Version>, reason: Comment) {
  saved = access.seen_experiment(db, Caller.of(tx), seen, :send_back)
  sent_back = Experiment { ..saved, status: :sent_back }
  history.save(edit db, edit tx, seen.value.number, sent_back, :sent_back(reason))
}
