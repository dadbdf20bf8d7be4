// What a week has to collect, and the trucks that it can call on, however it's planned.
import ./blocks { Block, find_blocks }
import ./ranking { Ranking }
import ./survey { Survey }
import ./town { Town, Week }

pub data Workload {
  town: read Town,
  week: Week,
  blocks: List<Block>,
  ranking: Ranking,
  thrifty_ranking: Ranking,
}

pub fn Workload.new(edit survey: Survey, town: Town, week: Week) -> Workload {
  blocks = find_blocks(edit survey, town.trucks, week.shift_seconds)
  ranking = Ranking.new(town, blocks)
  thrifty_ranking = Ranking.new(town, blocks, is_thrifty: true)
  Workload { town, week, blocks, ranking, thrifty_ranking }
}
