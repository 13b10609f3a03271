// What saving a trial would lead to. The form's preview asks here too, so it says what Save will
// do.
import calls { CallError }
import time { Date }
import ../share/event { Effect }
import ../share/period { Period }
import ../share/proposal { Status }
import ../share/stopping
import ../share/trial { Trial, is_padded }
import ./state { Experiment }

// `problem` is why the trial can't be saved, if it can't.
pub data Outcome { status: Status, effect: Effect, problem: CallError? }

// `saved` is none for a new proposal.
pub fn of_saving(saved: Experiment?, trial: Trial, today: Date) -> Outcome {
  // A tidy value for days that are still ahead is never refused, and nor is a narrowing that leaves
  // the past alone.
  claim if today < trial.period.first_day and not is_padded(trial.value) { result.problem is none }
  claim if saved is some(running)
      and running.status is :approved
      and trial.adds_nothing_to(running.proposal.trial)
      and trial.period.first_day == running.proposal.trial.period.first_day
      and today <= trial.period.last_day {
    result.problem is none
  }

  // The editor warns of every stop that would be accepted here, and of none that would be refused.
  claim if saved is some(edited) {
    stopping.if_sent(edited.stage(today), edited.proposal.trial, trial, today)
      == (result.problem is none
        and stopping.once_saved(edited.stage(today), edited.proposal.trial, trial))
  }

  was = saved else return Outcome {
    status: :waiting,
    effect: :unapproved,
    problem: unfit_for_review(trial, today, is_running: false),
  }

  status = was.status.after_edit(was.proposal.trial, trial)
  problem = if status is :approved {
    moves_the_past(was.proposal.trial.period, trial.period, today)
  } else {
    unfit_for_review(trial, today, is_running: was.stage(today) is :running)
  }

  Outcome { status, effect: Effect.of(was.status, status), problem }
}

pub fn Outcome.check(self) {
  if @problem is some(refusal) { fail refusal }
}

fn unfit_for_review(trial: Trial, today: Date, is_running: Bool) -> CallError? {
  if is_padded(trial.value) {
    return calls.invalid(
      "Type the value again, with no space at either end. It has one now, which may not show.",
      field: "trial.value",
    )
  }

  if today < trial.period.first_day { return none }
  advice = "Choose a first day after today, so that an analyst can review this before it starts."
  message: Text = if is_running {
    "This can't be saved. {advice} Or propose a follow-up, which lets it carry on without a break."
  } else {
    advice
  }

  calls.invalid(message, field: "trial.period.first_day")
}

// For an approved experiment, which may be running.
fn moves_the_past(was: Period, now: Period, today: Date) -> CallError? {
  if now.first_day != was.first_day and now.first_day <= today {
    return calls.invalid(
      "It has already started. Keep its first day, or choose one after today.",
      field: "trial.period.first_day",
    )
  }

  if today <= now.last_day { return none }
  calls.invalid("It's running, so it can't end before today.", field: "trial.period.last_day")
}
