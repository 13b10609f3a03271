import ../share/proposal { Proposal, Stage }
import ../share/samples { green_button, march, orange_button }

fn listed(number: Int, proposal: Proposal, stage: Stage) -> Summary {
  Summary { number, revision: 1, proposal, owner: "Ann", is_mine: false, stage, allowed: [] }
}

test "every clash counts, only an approved rival blocks, and a trial isn't its own rival" {
  (stage, blockers) = each(
    (Stage.waiting, 0),
    (Stage.overdue, 0),
    (Stage.sent_back, 0),
    (Stage.scheduled, 1),
    (Stage.running, 1),
  )
  others = [
    listed(1, orange_button(), :scheduled),
    listed(2, green_button(), :waiting),
    listed(3, green_button(), stage),
  ]
  count = ClashCount.of(orange_button().trial, others, march(21))
  expect count == ClashCount { clashes: 2, blockers } and count.is_blocked() == (blockers == 1)
  expect ClashCount.of(orange_button().trial, others, march(22)) == ClashCount {}
}
