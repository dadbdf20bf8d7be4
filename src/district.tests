import ./blocks { find_blocks }
import ./samples { Sketch, star }
import ./survey { Survey }

// For each truck, the streets whose sides it gets in a district that starts with the first street.
fn district(sketch: Sketch) -> List<Text> {
  built = sketch.build()
  var survey = Survey.new(built)
  seconds = built.week?.shift_seconds else panic("the town has a shift")
  blocks = find_blocks(edit survey, built.trucks, seconds)
  var backlog = Backlog.new(blocks, seconds, 3, :outward)
  backlog.take_district(survey.roads, edit survey.disposal, built.trucks, 0).map(shift => {
    shift.jobs.map(job => "{built.map.streets[job.side.street].id}").sorted().join(" ")
  })
}

const one_long_arm = star("n,10; e,50; s,10; w,10")

test "a district takes whole streets, and goes on past one that doesn't fit" {
  sides = "n,left,1,1; n,right,1,1; e,left,1,1; e,right,1,1; s,left,1,1; s,right,1,1"
  expect district(Sketch { ..one_long_arm, sides, week: "39,1" }) == ["n n"]
  expect district(Sketch { ..one_long_arm, sides, week: "119,1" }) == ["n n s s"]
  expect district(Sketch { ..one_long_arm, sides, week: "140,1" }) == ["e e n n s s"]
}

test "a truck that has time left takes more than its share" {
  sides = "n,left,1,0; n,right,0,1; e,right,1,0; s,right,0,1; w,right,0,1"
  expect district(Sketch { ..one_long_arm, sides, trucks: "T,9,0; U,0,9", week: "100,1" })
    == ["n", "n s w"]
}

test "a street that's driven anyway is collected before one that's nearer" {
  ring = Sketch {
    streets: "ab,A,B,yes,10; bc,B,C,yes,10; ca,C,A,yes,10; spur,B,S,no,5",
    sides: "ab,left,0,0; ab,right,0,0; spur,right,0,0; ca,left,0,0; ca,right,0,0",
    week: "60,1",
  }

  expect district(ring) == ["ab ab ca ca"]
}
