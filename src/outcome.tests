import ../share/samples { days, green_button, march }

test "an approved experiment that was saved with a padded value can still be narrowed" {
  var proposal = green_button()
  proposal.trial.value = "green\u{a0}"
  saved = Experiment { owner_id: "ann", proposal, status: :approved }
  shorter = Trial { ..proposal.trial, period: days(8, 12) }
  expect of_saving(saved, shorter, march(10))
    == Outcome { status: :approved, effect: :keeps_approval, problem: none }
}
