// Each experiment's history, which has its comments too.
import server/backend { Tx, User }
import ../share/event { Comment, Event }
import ./access
import ./account
import ./state { Entry, State }

pub data Happening { key id: Text, author: Text, at: Moment, event: Event }

// Gives the oldest first.
export query of(_user: User, db: State, number: Int) -> List<Happening> {
  // Each entry is shown with its author's saved name, which `State.rules` keeps as it is.
  claim succeeds and every shown in result {
    db.history.row((number, shown.id)) is some(entry)
      and shown.author == (db.names.row(entry.author_id) else "")
  }

  db.history.all().under(number).map(row => {
    Entry { author_id, at, event } = row.value()
    Happening { id: row.key().1, author: account.name_of(db, author_id), at, event }
  })
}

// Who sent an experiment back, and why.
pub data Objection { analyst: Text, reason: Comment }

// It's the last sending back in the experiment's history, and is none just if every sending back
// there has an approval after it.
pub spec fn is_open_objection(shown: Objection?, db: State, number: Int) -> Bool {
  match shown {
    some(objection) => any id: Text {
      db.history.row((number, id)) is some(entry)
        and entry.event == :sent_back(objection.reason)
        and objection.analyst == (db.names.row(entry.author_id) else "")
        and every later: Text {
          later <= id
            or db.history.row((number, later))?.event is not some(:approved | :sent_back(_))
        }
    }
    none => every id: Text {
      if db.history.row((number, id))?.event is some(:sent_back(_)) {
        any later: Text {
          later > id and db.history.row((number, later))?.event == :approved
        }
      }
    }
  }
}

// Returns the last objection to an experiment, unless it has been approved since.
pub fn open_objection(db: State, number: Int) -> Objection? {
  claim is_open_objection(result, db, number)

  verdicts = db.history.all_with_key(it => it.verdicts, number).reversed().limit(1).to_list()
  (key, latest) = try verdicts.first()
  prove db.history.row((number, key.1)) == latest
  prove every later: Text {
    later <= key.1 or db.history.row((number, later))?.event is not some(:approved | :sent_back(_))
  }

  :sent_back(reason) = latest.event else return none
  Objection { analyst: account.name_of(db, latest.author_id), reason }
}

export mutation comment(edit db: State, edit tx: Tx, number: Int, text: Comment) {
  _ = access.experiment(db, number)
  db.add_comment(edit tx, number, text)
}
