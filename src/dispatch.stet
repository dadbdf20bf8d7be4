// Plans one week in one style, by sending crews to districts until every block has a day.
import random
import ./blocks { Block }
import ./calendar { Calendar, Crew }
import ./district { Backlog, place_of }
import ./ranking { Ranking }
import ./roads { Roads, entering_depot, leaving_depot }
import ./shift { Outing }
import ./style { Style }
import ./survey { Survey }
import ./town { Positive }
import ./workload { Workload }

// A week that's being planned. A block's number is its place in `blocks`.
type Dispatch {
  style: read Style,
  ranking: read Ranking,
  blocks: [Block],
  calendar: Calendar,
  backlog: Backlog,
  outings: List<Outing> = [],
}

// A street is never split here, since a block is only ever given whole to one day's crew. The
// outings come in no particular order.
pub fn plan_in_style(edit survey: Survey, work: Workload, style: Style) -> List<Outing> {
  blocks = in_starting_order(survey.roads, work.blocks, style)
  ranking = style.ranking(work)
  var dispatch = Dispatch {
    style,
    ranking,
    blocks,
    calendar: Calendar.new(ranking, style.horizon else work.week.days, style.regulars),
    backlog: Backlog.new(blocks, work.week.shift_seconds, style.patience, style.growth),
  }

  dispatch.book_best_days(edit survey, work.week.days)
  dispatch.fill_days_after(edit survey, work.week.days)
  dispatch.outings
}

// Starts a district from each block that's still waiting, on the best day for it. A style that
// fills days passes over a block whose best day is past the week, and any other leaves none.
fn Dispatch.book_best_days(edit self, edit survey: Survey, week_end: Positive) {
  for number in 0..@blocks.size {
    if not @backlog.has(number) { continue }
    needed = @calendar.crew_for(@blocks[number])
    if @style.fills_days and needed.day > week_end { continue }
    @send(edit survey, needed, number)
  }
}

// Each day past the week takes all that it can of the blocks that are left, before the next does.
fn Dispatch.fill_days_after(edit self, edit survey: Survey, week_end: Positive) {
  var waiting = List.filled_by(@blocks.size, number => Size(number)), day = week_end
  loop {
    waiting.retain(number => @backlog.has(number))
    if waiting.is_empty() { return }
    day += 1
    for number in waiting {
      if not @backlog.has(number) { continue }
      needed = @calendar.crew_on(day, @blocks[number]) else continue
      @send(edit survey, needed, number)
    }
  }
}

// Gives the district that starts from a block to the trucks that it needs, and to their helpers.
fn Dispatch.send(edit self, edit survey: Survey, needed: Crew, first: Size) {
  crew = @calendar.with_helpers(needed, @style.crew_size)
  trucks = crew.ranks.map(rank => @ranking.trucks[rank])
  shifts =
    @backlog.take_district(survey.roads, edit survey.disposal, trucks, first, @style.is_thrifty)
  for at, shift in shifts {
    if shift.jobs.is_empty() { continue }
    @calendar.book(crew.day, crew.ranks[at])
    @outings.push(Outing { day: crew.day, truck: @ranking.id_of(crew.ranks[at]), shift })
  }
}

// Districts that grow outward start from the hardest blocks, so that those left for last are easy
// to fit in.
fn in_starting_order(roads: Roads, take blocks: List<Block>, style: Style) -> List<Block> {
  match style.growth {
    :outward => blocks.sort_by(block => (block.chances, -remoteness(roads, block)))
    :along_tour(places) => {
      blocks.sort_by(block => block.jobs.map(job => place_of(places, job)).sorted())
      if style.is_thrifty { blocks.sort_by(block => block.chances) }
    }
  }

  if style.seed is some(seed) { random.new(seed).shuffle(edit blocks) }
  blocks
}

// Roughly how long a route for just this block would take.
fn remoteness(roads: Roads, block: Block) -> Int {
  first = block.jobs[0]
  out = roads.cost_between(leaving_depot, first.start)
  out + block.jobs.sum(job => job.seconds) + roads.cost_between(first.end, entering_depot)
}
