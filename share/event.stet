// What an experiment's history is made of.
import ./proposal { Proposal, Status }

pub type Comment = Text
  where not it.is_blank() and it.char_count() <= 1_000,
    "Write something, in up to 1,000 characters."

// What an edit does to an approval. There's none to keep or lose while it's `unapproved`.
pub type Effect = unapproved | keeps_approval | loses_approval

pub table Effect.of(was: Status, now: Status) -> Effect {
  :approved | :approved => :keeps_approval
  :approved | _         => :loses_approval
  _         | _         => :unapproved
}

pub data Revision { was: Proposal, now: Proposal, effect: Effect }

pub type Event =
  | proposed
  | edited(Revision)
  | approved
  | sent_back(Comment)
  | resubmitted
  | withdrawn
  | commented(Comment)
