import ../share/proposal { Status }
import ../share/samples { days, during, green_button, orange_button }
import ./state { with_experiments }

// At a start, the other guard finds any clash first. So only this test sees this one refuse.
test "the check of all the rows finds a clash wherever it is, and only between approved ones" {
  (green_status, orange_status) = (each(Status.all), each(Status.all))
  (green, orange) = each((1, 2), (3, 1), (2, 3))
  var rows = Map<Int, Experiment>()
  for number in 1..=3 {
    proposal = during(green_button(), days(1, 2))
    rows[number] = Experiment { owner_id: "cy", proposal, status: :approved }
  }

  rows[green] = Experiment { owner_id: "ann", proposal: green_button(), status: green_status }
  rows[orange] = Experiment { owner_id: "bo", proposal: orange_button(), status: orange_status }
  db = with_experiments(rows)
  expect are_all_clear(db) == (green_status is not :approved or orange_status is not :approved)
}
