// What analysts decide, one experiment at a time. The queue and "Approve all" are parts of this
// module, and not modules of their own, so that their addresses stay under /_calls/reviews.
part queue, approve_all

import calls { CallError, Seen }
import time { Date }
import server/backend { Now, Staff, Tx }
import ../share/event { Comment }
import ../share/period
import ./access { Caller, Version }
import ./clash_count { ClashCount }
import ./clashes { Conflict }
import ./history { Objection }
import ./rivals
import ./roles { Role }
import ./spelling
import ./state { Experiment, State }
import ./summary { Summary, lasting_until }

export mutation approve(edit db: State, edit tx: Tx, seen: Seen<Version>) {
  // What's approved is the revision that the analyst saw, with nothing in it changed.
  claim if succeeds {
    (old db).experiments.row(seen.value.number) is some(was)
      and db.experiments.row(seen.value.number) is some(now)
      and was.revision == seen.value.revision
      and now.proposal == was.proposal
      and now.status is :approved
  }

  // And an approval that's fair is never refused.
  claim if (old db).experiments.row(seen.value.number) is some(was)
      and was.revision == seen.value.revision
      and not seen.value.is_running
      and was.status is :waiting
      and period.today(old tx.now) < was.proposal.trial.period.first_day
      and old tx.role >= Role.analyst.rank()
      and old tx.user_id != was.owner_id
      and rivals.is_unopposed(old db, seen.value.number, was.proposal.trial) {
    succeeds
  }

  claim db.experiments.differs_only_at(old db.experiments, seen.value.number)

  number = seen.value.number
  saved = access.seen_experiment(db, Caller.of(tx), seen, :approve)
  if rivals.approved(db, number, saved.proposal.trial) is some(rival) {
    title = access.experiment(db, rival).proposal.title
    fail calls.invalid("It clashes with “{title}”, which has been approved.")
  }

  db.save(edit tx, number, Experiment { ..saved, status: :approved }, :approved)
}

// This also takes an approved experiment off the calendar, as when its owner has left.
export mutation send_back(edit db: State, edit tx: Tx, seen: Seen<Version>, reason: Comment) {
  saved = access.seen_experiment(db, Caller.of(tx), seen, :send_back)
  sent_back = Experiment { ..saved, status: :sent_back }
  db.save(edit tx, seen.value.number, sent_back, :sent_back(reason))
}
