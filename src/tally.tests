import ./samples { march }

test "a download counts for seven days" {
  var tally = Tally {}
  for day in [1, 1, 3] { tally.add_one(march(day)) }
  expect [7, 8, 9, 10].map(day => tally.recent(march(day))) == [3, 1, 1, 0]
}

test "a tally doesn't grow with its file's age" {
  var tally = Tally {}
  for day in 1..=31 { tally.add_one(march(day)) }
  expect tally.days.size == 7
}
