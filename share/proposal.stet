// What an owner writes, and where it stands with the analysts.
import time { Date }
import ./period { Period }
import ./trial { Trial }

pub type Title = Text
  where not it.is_blank() and it.char_count() <= 80, "Enter a title of up to 80 characters."

pub type Hypothesis = Text
  where it.char_count() <= 1_000, "Keep the hypothesis to 1,000 characters."

pub data Proposal { title: Title, hypothesis: Hypothesis, trial: Trial }

// Unlike `==`, this ignores the order in which plans and regions were ticked.
pub fn Proposal.is_same_as(self, other: Proposal) -> Bool {
  @title == other.title
    and @hypothesis == other.hypothesis
    and @trial.is_within(other.trial)
    and other.trial.is_within(@trial)
}

pub type Status = waiting | sent_back | approved | withdrawn

// A status as it looks on a given day. An overdue proposal's first day came with no approval.
pub table Stage | label: Str {
  waiting       | "In review"
  overdue       | "Missed its start"
  sent_back     | "Sent back"
  scheduled     | "Approved"
  running       | "Running"
  finished      | "Finished"
  withdrawn     | "Withdrawn"
}

pub fn Status.stage(self, period: Period, today: Date) -> Stage {
  has_begun = period.first_day <= today
  match self {
    :waiting => if has_begun { :overdue } else { :waiting }
    :approved if period.last_day < today => :finished
    :approved => if has_begun { :running } else { :scheduled }
    :sent_back => :sent_back
    :withdrawn => :withdrawn
  }
}

// Any edit that doesn't keep an approval puts the experiment in the queue for one.
pub fn Status.after_edit(self, was: Trial, now: Trial) -> Status {
  claim (result is :approved) == (self is :approved and now.adds_nothing_to(was))
  claim result is :approved | :waiting

  if self is :approved and now.is_within(was) { :approved } else { :waiting }
}

pub fn Stage.is_approved(self) -> Bool { self is :scheduled | :running | :finished }
pub fn Stage.is_over(self) -> Bool { self is :finished | :withdrawn }

// Whether a clash with an experiment at this stage keeps its rival from being approved. Any other
// clash is only a warning.
pub fn Stage.blocks_rivals(self) -> Bool { @is_approved() }
