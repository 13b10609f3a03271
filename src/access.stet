// Who may do what. Queries and mutations ask here, and don't test the user themselves. Everyone who
// is signed in may read every experiment.
import calls { Seen }
import time { Date }
import server/backend { Tx, User }
import ../share/period
import ../share/proposal { Stage }
import ./roles { Role }
import ./state { Experiment, State }

// Who is asking, and on what day.
pub type Caller { pub readonly id: Text, pub readonly is_analyst: Bool, pub readonly today: Date }

pub fn Caller.new(user_id: Str, role: Int, now: Moment) -> Caller {
  Caller { id: user_id, is_analyst: role >= Role.analyst.rank(), today: period.today(now) }
}

pub fn Caller.of(tx: Tx) -> Caller { Caller(tx.user_id, tx.role, tx.now) }

pub type Action = revise | approve

// Returns why the caller may not do this, or none if they may. The page is told too, so it offers
// only what the server would allow.
pub fn Caller.refusal(self, action: Action, experiment: Experiment) -> Str? {
  is_owner = experiment.owner_id == @id
  if refusal_by_person(action, is_owner, @is_analyst) is some(reason) { return reason }
  refusal_by_stage(action, experiment.stage(@today))
}

// The first row that matches wins.
table refusal_by_person(action: Action, is_owner: Bool, is_analyst: Bool) -> Str? {
  :revise  | true  | _     => none
  :revise  | false | _     => "Only its owner can change this experiment."
  :approve | _     | false => "Only an analyst can review an experiment."
  :approve | true  | true  => "Another analyst has to review your own experiment."
  :approve | false | true  => none
}

table refusal_by_stage(action: Action, stage: Stage) -> Str? {
  _        | :finished              => "This experiment has finished, so it can't be changed."
  _        | :withdrawn             => "This experiment has been withdrawn."
  :revise  | _                      => none
  :approve | :waiting               => none
  :approve | :overdue               => "Its first day has come, so its owner has to choose new dates."
  :approve | :sent_back             => "It has been sent back to its owner."
  :approve | :scheduled or :running => "It has already been approved."
}

pub fn experiment(db: State, number: Int) -> Experiment {
  db.experiments.get(number) else fail calls.not_found("There's no experiment number {number}.")
}

// Returns the experiment if the caller may do `action` to it. Otherwise the page shows why not.
pub fn experiment_for(db: State, caller: Caller, number: Int, action: Action) -> Experiment {
  saved = experiment(db, number)
  if caller.refusal(action, saved) is some(reason) { fail calls.forbidden(reason) }
  saved
}

// An experiment as it was when someone decided on it.
pub data Version { number: Int, revision: Int }

// The same for a decision, which is also refused if the experiment has changed since it was shown.
pub fn seen_experiment(
  db: State,
  caller: Caller,
  seen: Seen<Version>,
  action: Action,
) -> Experiment {
  number = seen.value.number
  saved = experiment_for(db, caller, number, action)
  seen.check_unchanged(Version { number, revision: saved.revision })
  saved
}
