// Which dates an owner may choose, given that days which have begun can't be planned any more.
import calls
import time { Date }
import ../share/period { Period }

pub fn check_reviewable(period: Period, today: Date) {
  if period.first_day <= today {
    fail calls.invalid(
      "Choose a first day after today, so that an analyst can review this before it starts.",
      field: "trial.period.first_day",
    )
  }
}

// For an approved experiment, which may be running.
pub fn check_narrowed(was: Period, now: Period, today: Date) {
  if now.first_day != was.first_day and now.first_day <= today {
    fail calls.invalid(
      "It has already started. Keep its first day, or choose one after today.",
      field: "trial.period.first_day",
    )
  }

  if now.last_day < today {
    fail calls.invalid(
      "It's running, so it can't end before today.",
      field: "trial.period.last_day",
    )
  }
}
