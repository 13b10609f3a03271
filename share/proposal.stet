// What an owner writes, and where it stands with the analysts.
import ./trial { Trial }

pub type Title = Text
  where not it.is_blank() and it.char_count() <= 80, "Enter a title of up to 80 characters."

pub type Hypothesis = Text
  where it.char_count() <= 1_000, "Keep the hypothesis to 1,000 characters."

pub data Proposal { title: Title, hypothesis: Hypothesis, trial: Trial }

pub type Status = waiting | sent_back | approved | withdrawn
