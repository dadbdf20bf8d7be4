import random
import ./model { random_town }
import ./samples { Sketch }
import ./survey { Survey }

fn order_of(sketch: Sketch) -> List<Text> {
  built = sketch.build()
  var survey = Survey.new(built)
  survey.tour().map(job => built.map.streets[job.side.street].id)
}

test "sides are taken in the order that traffic passes them" {
  expect order_of(Sketch { sides: "ca,right,0,0; ab,right,0,0; bc,right,0,0" })
    == ["ab", "bc", "ca"]
  expect order_of(Sketch { sides: "ab,left,0,0; ca,left,0,0; bc,left,0,0" }) == ["ca", "bc", "ab"]
  expect order_of(Sketch {}) == []
}

test "an order has every job once" (seed: Int) {
  var rng = random.new(seed)
  var survey = Survey.new(random_town(edit rng).build())
  jobs = survey.jobs
  ordered = survey.tour()
  expect ordered.size == jobs.size and jobs.all(job => ordered.has(job))
}

test "jobs that are added to a ring go where traffic passes them, far from the depot" {
  streets = "da,D,A,no,99; ab,A,B,no,1; bc,B,C,no,1; ce,C,E,no,1; ea,E,A,no,1"
  sides = "ce,right,0,0; ab,right,0,0; ea,right,0,0; bc,right,0,0"
  built = Sketch { town: "D,right,anywhere", streets, sides }.build()
  var survey = Survey.new(built)
  jobs = survey.jobs
  expect widen_ring(survey.roads, edit survey.disposal.atlas, jobs[..2], jobs[2..])
      .map(job => built.map.streets[job.side.street].id)
    == ["bc", "ce", "ea", "ab"]
}

test "a wider ring has every job once" (seed: Int) {
  var rng = random.new(seed)
  var survey = Survey.new(random_town(edit rng).build())
  jobs = survey.jobs
  for size in 1..=jobs.size {
    ring = widen_ring(survey.roads, edit survey.disposal.atlas, jobs[..size], jobs[size..])
    expect ring.size == jobs.size and jobs.all(job => ring.has(job))
  }
}
