// Each experiment's history, which has its comments too.
import calls
import server/backend { Tx, User }
import ../share/event { Comment, Event }
import ../share/period
import ./access
import ./account
import ./state { Entry, Experiment, State, is_writing, most_writings_a_day }

pub data Happening { key id: Text, author: Text, at: Moment, event: Event }

// Gives the oldest first.
export query of(_user: User, db: State, number: Int) -> List<Happening> {
  db.history.all().under(number).map(row => {
    Entry { author_id, at, event } = row.value()
    Happening { id: row.key().1, author: account.name_of(db, author_id), at, event }
  })
}

export mutation comment(edit db: State, edit tx: Tx, number: Int, text: Comment) {
  _ = access.experiment(db, number)
  add(edit db, edit tx, number, :commented(text))
}

// Every change to an experiment is saved here, together with what happened.
pub fn save(edit db: State, edit tx: Tx, number: Int, take changed: Experiment, take event: Event) {
  changed.revision += 1
  db.experiments.put(number, changed)
  add(edit db, edit tx, number, event)
}

fn add(edit db: State, edit tx: Tx, number: Int, take event: Event) {
  if is_writing(event) and db.writings_by(tx.user_id, period.today(tx.now)) >= most_writings_a_day {
    fail calls.forbidden(
      "You've made {most_writings_a_day.with_commas()} proposals, edits and comments today, which is the most for a day."
    )
  }

  db.history.insert((number, tx.new_id()), Entry { author_id: tx.user_id, at: tx.now, event })
}
