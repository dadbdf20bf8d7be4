import random
import ./model { random_town }
import ./samples { Sketch }
import ./survey { Survey }

fn travel(roads: Roads, jobs: [Job]) -> Int {
  var total = 0, at = leaving_depot
  for job in jobs {
    total += roads.cost_between(at, job.start)
    at = job.end
  }

  total + roads.cost_between(at, entering_depot)
}

test "a loop that was left for last is taken on the way" {
  sketch = Sketch {
    streets: "ab,A,B,no,10; bc,B,C,no,10",
    sides: "ab,right,0,0; ab,left,0,0; bc,right,0,0; bc,left,0,0",
  }

  var survey = Survey.new(sketch.build())
  jobs = survey.jobs
  expect travel(survey.roads, jobs) == 20
  expect travel(survey.roads, shorten(survey.roads, edit survey.disposal.atlas, jobs)) == 0
}

test "a shortened tour has the same jobs, and is no longer" (seed: Int) {
  var rng = random.new(seed)
  for _ in 0..5 {
    var survey = Survey.new(random_town(edit rng).build())
    var jobs = copy survey.jobs
    if jobs.is_empty() { continue }
    rng.shuffle(edit jobs)
    shortened = shorten(survey.roads, edit survey.disposal.atlas, jobs)
    expect shortened.size == jobs.size and jobs.all(job => shortened.has(job))
    expect travel(survey.roads, shortened) <= travel(survey.roads, jobs)
  }
}

// With so few jobs, each is a neighbor of every other, so no swap is overlooked.
test "no swap of two neighboring stretches shortens a small tour any further" (seed: Int) {
  var rng = random.new(seed)
  for _ in 0..5 {
    var survey = Survey.new(random_town(edit rng).build())
    jobs = shorten(survey.roads, edit survey.disposal.atlas, rng.sample(survey.jobs, 8))
    for a in 0..jobs.size {
      for b in a + 1..jobs.size {
        for c in b + 1..=jobs.size {
          swapped = jobs[..a] + jobs[b..c] + jobs[a..b] + jobs[c..]
          expect travel(survey.roads, swapped) >= travel(survey.roads, jobs)
        }
      }
    }
  }
}
