// An experiment as the page is shown it.
import time { Date }
import ../share/proposal { Proposal, Stage }
import ./access { Action, Caller }
import ./account
import ./state { Experiment, State }

// `allowed` is what the caller may do to it now.
pub data Summary {
  key number: Int,
  revision: Int,
  proposal: Proposal,
  owner: Text,
  is_mine: Bool,
  stage: Stage,
  allowed: List<Action>,
}

// The revision and the proposal are one saved row's, so a decision on the first is about the
// second.
pub spec fn Summary.is_true_to(self, db: State) -> Bool {
  db.experiments.row(@number) is some(saved)
    and saved.revision == @revision
    and saved.proposal == @proposal
}

pub fn summarize(db: State, caller: Caller, number: Int, saved: Experiment) -> Summary {
  Summary {
    number,
    revision: saved.revision,
    proposal: saved.proposal,
    owner: account.name_of(db, saved.owner_id),
    is_mine: saved.owner_id == caller.id,
    stage: saved.stage(caller.today),
    allowed: Action.all.filter(action => caller.refusal(action, saved) is none),
  }
}

// Returns the experiments that end on `day` or later and haven't been withdrawn, earliest first.
pub fn lasting_until(db: State, caller: Caller, day: Date) -> List<Summary> {
  claim are_those_lasting(result, db, day)

  rows = db.experiments.all_by(it => it.last_day).from(day.day_number()).to_list()
  prove every (_, saved) in rows { saved.status is not :withdrawn }
  prove every (_, saved) in rows { saved.proposal.trial.period.last_day >= day }
  prove every number: Int {
    if lasts_until(db, number, day) {
      any i in 0..rows.size { rows[i].0 == number }
    }
  }

  summaries = rows.map(((number, saved)) => summarize(db, caller, number, saved))
  summaries.sorted_by(it => (it.proposal.trial.period.first_day, it.number))
}

pub spec fn are_those_lasting(found: [Summary], db: State, day: Date) -> Bool {
  every shown in found { shown.is_true_to(db) and lasts_until(db, shown.number, day) }
    and every number: Int {
      if lasts_until(db, number, day) {
        any shown in found { shown.number == number }
      }
    }
}

spec fn lasts_until(db: State, number: Int, day: Date) -> Bool {
  db.experiments.row(number) is some(saved)
    and saved.status is not :withdrawn
    and saved.proposal.trial.period.last_day >= day
}

pub data SettingGroup { key setting: Text, experiments: List<Summary> }

// The groups are in alphabetical order, and each keeps its experiments in the order given.
pub fn by_setting(experiments: [Summary]) -> List<SettingGroup> {
  var grouped = Map<Text, List<Summary>>()
  for experiment in experiments {
    grouped.get_or_insert(experiment.proposal.trial.setting, []).push(experiment)
  }

  groups = grouped.map((setting, members) => SettingGroup { setting, experiments: members })
  groups.sorted_by(group => group.setting)
}
