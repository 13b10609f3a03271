// How an experiment may change, as `State.rules` checks it. `was` is none for one that's being
// added, and `now` for one that's being removed. No mutation calls these, so a slip in one can't
// hide here.
import time { Date }
import ./state { Experiment }

pub fn respects_owner(was: Experiment?, now: Experiment?, user_id: Str) -> Bool {
  saved = now else return false
  previous = was else return saved.owner_id == user_id
  is_same = saved.proposal == previous.proposal
    and (saved.status is :withdrawn) == (previous.status is :withdrawn)
  saved.owner_id == previous.owner_id and (is_same or saved.owner_id == user_id)
}

pub fn approves_properly(
  was: Experiment?,
  now: Experiment?,
  user_id: Str,
  is_analyst: Bool,
  today: Date,
) -> Bool {
  saved = now else return true
  if saved.status is not :approved or was?.status == :approved { return true }
  was?.status == :waiting
    and is_analyst
    and saved.owner_id != user_id
    and today < saved.proposal.trial.period.first_day
}
