import random
import ./model { random_town }
import ./samples { Sketch, possible_jobs }

fn travel(roads: Roads, jobs: [Job]) -> Int {
  var total = 0, at = leaving_depot
  for job in jobs {
    total += roads.cost_between(at, job.start)
    at = job.end
  }

  total + roads.cost_between(at, entering_depot)
}

test "a loop that was left for last is taken on the way" {
  built = Sketch {
    streets: "ab,A,B,no,10; bc,B,C,no,10",
    sides: "ab,right,0,0; ab,left,0,0; bc,right,0,0; bc,left,0,0",
  }.build()

  network = Roads.new(built)
  var atlas = Atlas.new(built, network)
  jobs = possible_jobs(built, network)
  expect travel(network, jobs) == 20
  expect travel(network, shorten(network, edit atlas, jobs)) == 0
}

test "a shortened tour has the same jobs, and is no longer" (seed: Int) {
  var rng = random.new(seed)
  for _ in 0..5 {
    built = random_town(edit rng).build()
    network = Roads.new(built)
    var atlas = Atlas.new(built, network)
    var jobs = possible_jobs(built, network)
    if jobs.is_empty() { continue }
    rng.shuffle(edit jobs)
    shortened = shorten(network, edit atlas, jobs)
    expect shortened.size == jobs.size and jobs.all(job => shortened.has(job))
    expect travel(network, shortened) <= travel(network, jobs)
  }
}

// With so few jobs, each is a neighbor of every other, so no swap is overlooked.
test "no swap of two neighboring stretches shortens a small tour any further" (seed: Int) {
  var rng = random.new(seed)
  for _ in 0..5 {
    built = random_town(edit rng).build()
    network = Roads.new(built)
    var atlas = Atlas.new(built, network)
    jobs = shorten(network, edit atlas, rng.sample(possible_jobs(built, network), 8))
    for a in 0..jobs.size {
      for b in a + 1..jobs.size {
        for c in b + 1..=jobs.size {
          swapped = jobs[..a] + jobs[b..c] + jobs[a..b] + jobs[c..]
          expect travel(network, swapped) >= travel(network, jobs)
        }
      }
    }
  }
}
