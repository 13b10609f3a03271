// Which edits stop a running experiment. The page works this out for itself, from the stage that it
// sends with the edit, since the clash check may be older than that, or slow.
import time { Date }
import ./proposal { Stage }
import ./trial { Trial, is_padded }

// Whether an experiment at this stage stops today, once `now` has been saved in place of `was`.
pub fn once_saved(stage: Stage, was: Trial, now: Trial) -> Bool {
  stage is :running and now.period.first_day != was.period.first_day
}

// The same for an edit that the server may yet refuse, which would then stop nothing.
pub fn if_sent(stage: Stage, was: Trial, now: Trial, today: Date) -> Bool {
  once_saved(stage, was, now)
    and today < now.period.first_day
    and (now.is_within(was) or not is_padded(now.value))
}
