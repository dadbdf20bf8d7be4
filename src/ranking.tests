import ./samples { Sketch }

// Only Big suits the street, so it comes first, or last to be thrifty.
test "a rank isn't a truck's place in its file, and each leads to the other" {
  built = Sketch { trucks: "Small,1,1; Big,9,9; Twin,1,1" }.build()
  blocks = [Block { jobs: [], needs: [Load { trash: 5 }] }]
  (is_thrifty, order) = each((false, "Big Small Twin"), (true, "Small Twin Big"))
  ranking = Ranking.new(built, blocks, is_thrifty)
  expect ranking.trucks.map(truck => truck.id).join(" ") == order
  for rank in ranking.ranks() {
    expect built.trucks[ranking.id_of(rank)] == ranking.trucks[rank]
    expect ranking.rank_of(ranking.id_of(rank)) == rank
  }
}

test "the crew allows for days off" {
  sketch = Sketch { week: "9,3", trucks: "T,1,1,1 2 3 4; U,1,1,2; V,1,1,", has_days_off: true }
  ranking = Ranking.new(sketch.build(), [])
  three_days = Week { shift_seconds: 9, days: 3 }
  expect [2, 3, 9].map(count => ranking.trucks_for(count, three_days)) == [2, 3, 3]
}
