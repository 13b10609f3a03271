// Who may do what. Queries and mutations ask here, and don't test the user themselves. Everyone who
// is signed in may read every experiment.
import calls { Seen }
import time { Date }
import server/backend { Tx, User }
import ../share/period
import ../share/proposal { Stage }
import ./roles { Role }
import ./state { Experiment, State }

// Who is asking, and on what day.
pub type Caller { pub readonly id: Text, pub readonly is_analyst: Bool, pub readonly today: Date }

pub fn Caller.new(user_id: Str, role: Int, now: Moment) -> Caller {
  Caller { id: user_id, is_analyst: role >= Role.analyst.rank(), today: period.today(now) }
}

pub fn Caller.of(tx: Tx) -> Caller { Caller(tx.user_id, tx.role, tx.now) }

pub type Action = revise | withdraw | resubmit | approve | send_back

// Returns why the caller may not do this, or none if they may. The page is told too, so it offers
// only what the server would allow.
pub fn Caller.refusal(self, action: Action, experiment: Experiment) -> Str? {
  is_owner = experiment.owner_id == @id
  if refusal_by_person(action, is_owner, @is_analyst) is some(reason) { return reason }
  has_begun = experiment.proposal.trial.period.first_day <= @today
  refusal_by_stage(action, experiment.stage(@today), has_begun)
}

// The first row that matches wins.
table refusal_by_person(action: Action, is_owner: Bool, is_analyst: Bool) -> Str? {
  :approve or :send_back | _     | false => "Only an analyst can review an experiment."
  :approve or :send_back | true  | true  => "Another analyst has to review your own experiment."
  :approve or :send_back | false | true  => none
  _                      | false | _     => "Only its owner can change this experiment."
  _                      | true  | _     => none
}

table refusal_by_stage(action: Action, stage: Stage, has_begun: Bool) -> Str? {
  _                    | :finished              | _     => "This experiment has finished, so it can't be changed."
  _                    | :withdrawn             | _     => "This experiment has been withdrawn."
  :revise or :withdraw | _                      | _     => none
  :resubmit            | :sent_back             | false => none
  :resubmit            | :sent_back             | true  => "Its first day has come, so choose new dates."
  :resubmit            | _                      | _     => "It isn't waiting for you any more."
  _                    | :sent_back             | _     => "It has been sent back to its owner."
  :send_back           | _                      | _     => none
  :approve             | :waiting               | _     => none
  :approve             | :overdue               | _     => "Its first day has come, so its owner has to choose new dates."
  :approve             | :scheduled or :running | _     => "It has already been approved."
}

pub fn experiment(db: State, number: Int) -> Experiment {
  db.experiments.get(number) else fail calls.not_found("There's no experiment number {number}.")
}

// Returns the experiment if the caller may do `action` to it. Otherwise the page shows why not.
pub fn experiment_for(db: State, caller: Caller, number: Int, action: Action) -> Experiment {
  saved = experiment(db, number)
  if caller.refusal(action, saved) is some(reason) { fail calls.forbidden(reason) }
  saved
}

// An experiment as it was when someone decided on it. It begins to run with no new revision.
pub data Version { number: Int, revision: Int, is_running: Bool = false }

// The same for a decision, which is also refused if the experiment has changed since it was shown.
pub fn seen_experiment(
  db: State,
  caller: Caller,
  seen: Seen<Version>,
  action: Action,
) -> Experiment {
  // Nobody decides on a running experiment unless they were shown that it's running.
  claim if succeeds {
    seen.value.is_running == (result.stage(caller.today) is :running)
  }

  number = seen.value.number
  saved = experiment_for(db, caller, number, action)
  is_running = saved.stage(caller.today) is :running
  seen.check_unchanged(Version { number, revision: saved.revision, is_running })
  saved
}
