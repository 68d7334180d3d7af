// What a run works from. The claims on `Command.run` are in these terms.
part of command

spec fn Command.season_in(self, memory: Memory) -> Season {
  memory.seasons.get(@competition.title) else Season {}
}

spec fn Command.update(self, memory: Memory, result_lines: [ResultLine]) -> Update {
  @season_in(memory).updated(result_lines, @competition, @today)
}

// The results that a run works from: those given by id, and then the rows for the other matches.
spec fn Command.placing(
  self,
  memory: Memory,
  result_lines: [ResultLine],
  rows: [ListedRow],
) -> Placing {
  given = @update(memory, result_lines).season
  published.place(@competition, given.results, given.placed_rows, rows)
}

spec fn Command.sources(
  self,
  memory: Memory,
  result_lines: [ResultLine],
  rows: [ListedRow],
) -> Sources {
  given = @update(memory, result_lines).season
  Sources { by_id: given.results, remembered: given.placed_rows, rows }
}

// The two memories differ at most in their results for this competition, and when those were given.
spec fn Command.are_alike(self, one: Memory, other: Memory) -> Bool {
  identical(@season_in(one).fan, @season_in(other).fan)
    and identical(@season_in(one).reported, @season_in(other).reported)
    and identical(@season_in(one).lineups, @season_in(other).lineups)
}
