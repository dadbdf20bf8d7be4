import random
import ./best
import ./model { Model, Week, random_town }
import ./samples { Sketch }
import ./town { Town }

fn blocks_of(built: Town) -> List<Block> {
  var survey = Survey.new(built)
  week = built.week else panic("the town has a shift")
  find_blocks(edit survey, built.trucks, week.shift_seconds)
}

// A one-way ring that takes 30 seconds, so a side takes one lap, and both sides two.
fn block_count(week: Str, trucks: Str) -> Int {
  streets = "ab,A,B,yes,10; bc,B,C,yes,10; ca,C,A,yes,10"
  blocks_of(Sketch { week, trucks, streets, sides: "ab,left,1,0; ab,right,5,0" }.build()).size
}

test block_count {
  "60,1", "T,5,0"        => 1
  "59,1", "T,5,0"        => 2
  "59,1", "T,5,0; U,1,0" => 1
  "59,1", "U,1,0; T,5,0" => 1
  "59,1", "T,5,0; U,0,9" => 2
}

test "one truck gets a whole street as soon as the shift allows any route for it" (seed: Int) {
  var rng = random.new(seed)
  for _ in 0..10 {
    room = model.Load { trash: rng.between(3, 7), recycling: rng.between(2, 6) }
    drawn = Model { ..random_town(edit rng), trucks: [room] }
    for _, sides in drawn.sides.group_by(side => side.street) {
      seconds = best.quickest_route(drawn, sides) else continue
      for shift_seconds in max(seconds - 1, 1)..=seconds {
        built = Model { ..drawn, sides, week: Week { shift_seconds, days: 1 } }.build()
        is_whole = blocks_of(built).any(block => block.jobs.size == sides.size)
        expect is_whole == (shift_seconds == seconds)
      }
    }
  }
}
