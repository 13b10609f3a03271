// Each experiment's history, which has its comments too.
import server/backend { Tx, User }
import ../share/event { Comment, Event }
import ./access
import ./account
import ./state { Entry, State }

pub data Happening { key id: Text, author: Text, at: Moment, event: Event }

// Gives the oldest first.
export query of(_user: User, db: State, number: Int) -> List<Happening> {
  // Each entry is shown with its author's saved name, which `State.rules` keeps as it is.
  claim succeeds and every shown in result {
    db.history.row((number, shown.id)) is some(entry)
      and shown.author == (db.names.row(entry.author_id) else "")
  }

  db.history.all().under(number).map(row => {
    Entry { author_id, at, event } = row.value()
    Happening { id: row.key().1, author: account.name_of(db, author_id), at, event }
  })
}

// Who sent an experiment back, and why.
pub data Objection { analyst: Text, reason: Comment }

// Returns the last objection to an experiment, unless it has been approved since.
pub fn open_objection(db: State, number: Int) -> Objection? {
  verdicts = db.history.all_with_key(it => it.verdicts, number).reversed().limit(1).values()
  latest = try verdicts.first()
  :sent_back(reason) = latest.event else return none
  Objection { analyst: account.name_of(db, latest.author_id), reason }
}

export mutation comment(edit db: State, edit tx: Tx, number: Int, text: Comment) {
  _ = access.experiment(db, number)
  db.add_comment(edit tx, number, text)
}
