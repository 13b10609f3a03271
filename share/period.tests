import ./samples { march }

test "the day turns at midnight in Brasília, which is 03:00 UTC" {
  expect today(march(2).start_of_day() + 3h - 1s) == march(1)
  expect today(march(2).start_of_day() + 3h) == march(2)
}
