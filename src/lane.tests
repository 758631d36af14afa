fn catches(drops: Drops, grips: [Percent]) -> List<Int> {
  sift(drops, grips).passages.map(passage => Int(passage.caught))
}

test "each net takes its part of what the last one left" {
  expect catches(100, [60, 0, 60, 40]) == [60, 0, 24, 6]
  expect sift(100, [60, 0, 60, 40]).drifted == 10
}

test "a part of a drop drifts on" {
  expect catches(1, [60, 60]) == [0, 0]
  expect sift(1, [60, 60]).drifted == 1
}

test "a net is blamed for what each one behind it would gain" {
  expect thefts_by(100, [60, 0, 60, 40], 0)
    == [Theft { victim: 2, drops: 36 }, Theft { victim: 3, drops: 10 }]
}

test "the last net robs nobody, and nor does one that catches nothing" {
  expect thefts_by(100, [60, 60], 1).is_empty()
  expect thefts_by(100, [0, 60], 0).is_empty()
}
