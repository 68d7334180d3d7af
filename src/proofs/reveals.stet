// Why the search in `stages_behind` finds every stage that a side comes by way of.
part of reveals

spec fn is_found_or_waiting(side: Side, found: Set<Size>, waiting: [Side]) -> Bool {
  if side is :placed(source, _) { found.has(source) or waiting.has(side) } else { true }
}

proof fn nothing_is_missed(competition: Competition, found: Set<Size>, side: Side, stage: Size) {
  require is_found_or_waiting(side, found, [])
  require every source in found {
    source < competition.stages.size and every earlier in competition.stages[source].sides {
      is_found_or_waiting(earlier, found, [])
    }
  }

  decreases if side is :placed(source, _) { source + 1 } else { 0 }
  claim if comes_by_way_of(competition, side, stage) { found.has(stage) }

  if side is :placed(source, _) {
    prove every earlier in competition.stages[source].sides {
      if comes_by_way_of(competition, earlier, stage) { found.has(stage) }
    } by {
      nothing_is_missed(competition, found, earlier, stage)
    }
  }
}
