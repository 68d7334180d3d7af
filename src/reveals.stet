// Which matches give away which others.
part proofs/reveals

import ./competition { Competition, Side }

// A match reveals the earlier ones in its tie, by the aggregate or by being played at all. It also
// reveals each match of a stage that one of its sides came from, by who that side turned out to be.
pub spec fn reveals(competition: Competition, later: Int, earlier: Int) -> Bool {
  if not (0 <= later < competition.matches.size and 0 <= earlier < competition.matches.size) {
    return false
  }

  fixture = competition.matches[later]
  stage = competition.stages[fixture.stage]
  source = competition.matches[earlier].stage
  (source == fixture.stage and stage.format is :tie(_) and earlier < later)
    or comes_from(stage.sides[fixture.home], source)
    or comes_from(stage.sides[fixture.away], source)
}

spec fn comes_from(side: Side, stage: Int) -> Bool {
  side is :placed(source, _) and source == stage
}

// Each match here reveals the next, so the first reveals them all.
pub spec fn is_chain(competition: Competition, chain: [Size]) -> Bool {
  every link in 1..chain.size { reveals(competition, chain[link - 1], chain[link]) }
}

// Returns the matches that this one reveals directly. Some may be listed twice.
pub fn revealed_by(competition: Competition, at: Size) -> List<Size> {
  require at < competition.matches.size
  claim every earlier in result { earlier < at and reveals(competition, at, earlier) }
  claim every earlier in 0..competition.matches.size {
    if reveals(competition, at, earlier) { result.has(earlier) }
  }

  stage = competition.stage_of(at)
  in_tie = if stage.format is :tie(_) { between(stage.first, at) } else { List<Size>() }
  in_tie + deciding(competition, competition.home(at)) + deciding(competition, competition.away(at))
}

// Returns the matches that decide who a side is.
fn deciding(competition: Competition, side: Side) -> List<Size> {
  :placed(source, _) = side else return []
  between(competition.stages[source].first, competition.stages[source].end)
}

// Returns the earlier stages that a match reveals, directly or by way of others.
pub fn stages_revealed_by(competition: Competition, at: Size) -> Set<Size> {
  stages_behind(competition, competition.home(at))
    .union(stages_behind(competition, competition.away(at)))
}

// Some results would bring a team from this stage to be this side, by way of any others.
pub spec fn comes_by_way_of(competition: Competition, side: Side, stage: Int) -> Bool {
  decreases if side is :placed(source, _) { source + 1 } else { 0 }

  :placed(source, _) = side else return false
  source == stage
    or (source < competition.stages.size and any earlier in competition.stages[source].sides {
      comes_by_way_of(competition, earlier, stage)
    })
}

// Returns the stages that a side's team may have come through.
pub fn stages_behind(competition: Competition, start: Side) -> Set<Size> {
  claim every stage: Size {
    result.has(stage) == comes_by_way_of(competition, start, stage)
  }

  var stages = Set<Size>()
  var sides: List<Side> = [start]
  while sides.pop() is some(side) {
    invariant every stage in stages { comes_by_way_of(competition, start, stage) }
    invariant every waiting in sides {
      every stage: Size {
        if comes_by_way_of(competition, waiting, stage) {
          comes_by_way_of(competition, start, stage)
        }
      }
    }

    invariant is_found_or_waiting(start, stages, sides)
    invariant every stage in stages {
      stage < competition.stages.size and every earlier in competition.stages[stage].sides {
        is_found_or_waiting(earlier, stages, sides)
      }
    }

    if side is :placed(source, _) and stages.add(source) {
      sides.extend(competition.stages[source].sides)
    }
  }

  prove every stage: Size {
    if comes_by_way_of(competition, start, stage) { stages.has(stage) }
  } by {
    nothing_is_missed(competition, stages, start, stage)
  }

  stages
}

pub fn between(first: Size, end: Size) -> List<Size> {
  require first <= end
  claim result.size == end - first
  claim every offset, at in result { at == first + offset }
  claim every at in first..end { result.has(at) }

  List.filled_by(end - first, offset => Size(first + offset))
}
