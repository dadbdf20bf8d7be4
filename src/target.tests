import ./samples { Sketch }

test "the last day allows for days off" {
  sketch = Sketch { week: "9,3", trucks: "T,1,1,1 2 3 4; U,1,1,2; V,1,1,", has_days_off: true }
  three_days = Week { shift_seconds: 9, days: 3 }
  expect [1, 5, 6, 7, 8].map(count => last_day_for(count, sketch.build(), three_days))
    == [3, 3, 4, 4, 5]
}
