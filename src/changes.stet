// How an experiment may change, as `State.rules` checks it. `was` is none for one that's being
// added, and `now` for one that's being removed. No mutation calls these, so a slip in one can't
// hide here.
import time { Date }
import ../share/audience { Customer }
import ../share/event { Effect, Event }
import ../share/proposal { Status }
import ./state { Experiment }

pub fn respects_owner(was: Experiment?, now: Experiment?, user_id: Str) -> Bool {
  saved = now else return false
  previous = was else return saved.owner_id == user_id
  is_only_reviewed = saved.proposal == previous.proposal and saved.status is :approved | :sent_back
  saved.owner_id == previous.owner_id and (is_only_reviewed or saved.owner_id == user_id)
}

pub fn is_reviewed_properly(
  was: Experiment?,
  now: Experiment?,
  user_id: Str,
  is_analyst: Bool,
  today: Date,
) -> Bool {
  saved = now else return true
  if saved.status is :sent_back and was?.status != :sent_back {
    return is_analyst and saved.owner_id != user_id
  }

  if saved.status is not :approved or was?.status == :approved { return true }
  was?.status == :waiting
    and is_analyst
    and saved.owner_id != user_id
    and today < saved.proposal.trial.period.first_day
}

pub fn is_not_widened_while_approved(was: Experiment?, now: Experiment?) -> Bool {
  (some(previous), some(saved)) = (was, now) else return true
  previous.status is not :approved
    or saved.status is not :approved
    or saved.proposal.trial.is_within(previous.proposal.trial)
}

pub fn stays_approved_if_narrowed(was: Experiment?, now: Experiment?) -> Bool {
  (some(previous), some(saved)) = (was, now) else return true
  is_narrowed =
    saved.proposal != previous.proposal and saved.proposal.trial.is_within(previous.proposal.trial)
  previous.status is not :approved or not is_narrowed or saved.status is :approved
}

pub fn is_still_open(was: Experiment, today: Date) -> Bool {
  has_finished = was.status is :approved and was.proposal.trial.period.last_day < today
  was.status is not :withdrawn and not has_finished
}

// This covers each way into the queue: proposing, editing and asking again.
pub fn is_queued_in_time(now: Experiment?, today: Date) -> Bool {
  saved = now else return true
  saved.status is not :waiting or today < saved.proposal.trial.period.first_day
}

// While it stays approved, neither of its ends is moved into the past. Today has begun, so it can
// still be made the last day, but not the first.
pub fn is_not_backdated(was: Experiment?, now: Experiment?, today: Date) -> Bool {
  (some(previous), some(saved)) = (was, now) else return true
  if previous.status is not :approved or saved.status is not :approved { return true }
  period = saved.proposal.trial.period
  today <= period.last_day
    and (today < period.first_day or period.first_day == previous.proposal.trial.period.first_day)
}

// No revision is used twice, so whoever has seen an experiment's latest has seen it as it is.
pub fn has_later_revision(was: Experiment?, now: Experiment?) -> Bool {
  (some(previous), some(saved)) = (was, now) else return true
  saved.revision > previous.revision
}

// Whether `event` is what happened to the experiment, and all that happened to it. A comment tells
// of no change.
pub fn is_told_by(event: Event, was: Experiment?, now: Experiment?) -> Bool {
  saved = now else return false
  previous = was else return event is :proposed and saved.status is :waiting
  is_only_moved = saved.proposal == previous.proposal and saved.status != previous.status
  match event {
    :edited(told) => told.was == previous.proposal
      and told.now == saved.proposal
      and not saved.proposal.is_same_as(previous.proposal)
      and had_effect(told.effect, previous.status, saved.status)
    :approved => is_only_moved and saved.status is :approved
    :sent_back(_) => is_only_moved and saved.status is :sent_back
    :resubmitted => is_only_moved and saved.status is :waiting
    :withdrawn => is_only_moved and saved.status is :withdrawn
    :proposed | :commented(_) => false
  }
}

table had_effect(effect: Effect, was: Status, now: Status) -> Bool {
  :keeps_approval | :approved              | :approved => true
  :loses_approval | :approved              | :waiting  => true
  :unapproved     | :waiting or :sent_back | :waiting  => true
  _               | _                      | _         => false
}

// Nothing is ever added to a day that has begun. So a customer can't get one value in the morning,
// or be in a control group, in an experiment that's then stopped, and get another in the afternoon.
pub proof fn today_only_shrinks(
  was: Experiment?,
  saved: Experiment,
  user_id: Str,
  is_analyst: Bool,
  today: Date,
  customer: Customer,
) {
  require is_reviewed_properly(was, saved, user_id, is_analyst, today)
  require is_not_widened_while_approved(was, saved)
  require saved.status is :approved and saved.proposal.trial.reaches(customer, today)
  claim was is some(previous)
    and previous.status is :approved
    and previous.proposal.trial.applies_to(customer, today)
      == saved.proposal.trial.applies_to(customer, today)
    and previous.proposal.trial.holds_back(customer, today)
      == saved.proposal.trial.holds_back(customer, today)
    and previous.proposal.trial.setting == saved.proposal.trial.setting
    and previous.proposal.trial.value == saved.proposal.trial.value
}
