import ../share/samples { days, green_button, march }

test "an approved experiment that was saved with a padded value can still be narrowed" {
  var proposal = green_button()
  proposal.trial.value = "green\u{a0}"
  saved = Experiment { owner_id: "ann", proposal, status: :approved }
  shorter = Trial { ..proposal.trial, period: days(8, 12) }
  expect of_saving(saved, shorter, march(10))
    == Outcome { status: :approved, effect: :keeps_approval, problem: none }
}

test "a first day that has come is refused with a word about a follow-up only while it's running" {
  (status, first_day, today, is_running) = each(
    (Status.approved, 8, 8, true),
    (Status.approved, 8, 21, true),
    (Status.approved, 7, 7, false),
    (Status.waiting, 8, 10, false),
    (Status.sent_back, 8, 10, false),
  )

  saved = Experiment { owner_id: "ann", proposal: green_button(), status }
  wider = Trial { ..green_button().trial, period: days(first_day, 28) }
  expect of_saving(saved, wider, march(today)).problem is some(refusal)
    and refusal.message.contains("Choose a first day after today")
    and refusal.message.contains("follow-up") == is_running
}
