// An experiment as the page is shown it.
import ../share/proposal { Proposal, Stage }
import ./access { Action, Caller, Version }
import ./account
import ./state { Experiment, State }

// `allowed` is what the caller may do to it now.
pub data Summary {
  version: Version,
  proposal: Proposal,
  owner: Text,
  is_mine: Bool,
  stage: Stage,
  allowed: List<Action>,
}

pub fn summarize(db: State, caller: Caller, number: Int, saved: Experiment) -> Summary {
  Summary {
    version: Version { number, revision: saved.revision },
    proposal: saved.proposal,
    owner: account.name_of(db, saved.owner_id),
    is_mine: saved.owner_id == caller.id,
    stage: saved.stage(caller.today),
    allowed: Action.all.filter(action => caller.refusal(action, saved) is none),
  }
}
