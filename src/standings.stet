// League tables.
part proofs/standings, proofs/head_to_head

import ./competition { Points, Ranking }
import ./ranking {
  Contest, count_above, has_better_goals, is_above, is_above_among, is_level, points_of,
  record_among, sides_on, takes_place, tiebreak_covers, turn_in,
}
import ./score { Game }

// Of two sides on the same points, head-to-head favors the one with the lower `tier`. In a league
// that goes by goal difference, every tier is 0.
pub data TableRow {
  side: Size,
  won: Int = 0,
  drawn: Int = 0,
  lost: Int = 0,
  scored: Int = 0,
  conceded: Int = 0,
  points: Int = 0,
  tier: Int = 0,
}

pub fn TableRow.played(self) -> Int { @won + @drawn + @lost }

pub fn TableRow.difference(self) -> Int { @scored - @conceded }

// The rows are in order, best first.
pub data Table { rows: List<TableRow>, tiebreak: List<Size> }

pub spec fn plays_in(side: Int, game: Game) -> Bool { game.home == side or game.away == side }

pub spec fn goals_for(side: Int, game: Game) -> Int {
  if game.home == side {
    game.score.goals.home
  } else if game.away == side {
    game.score.goals.away
  } else {
    0
  }
}

pub spec fn goals_against(side: Int, game: Game) -> Int {
  if game.home == side {
    game.score.goals.away
  } else if game.away == side {
    game.score.goals.home
  } else {
    0
  }
}

pub spec fn adds_up(row: TableRow, games: [Game], points: Points) -> Bool {
  row.won == games.count(game => goals_for(row.side, game) > goals_against(row.side, game))
    and row.lost == games.count(game => goals_for(row.side, game) < goals_against(row.side, game))
    and row.drawn == games.count(
      game => plays_in(row.side, game) and game.score.goals.home == game.score.goals.away
    )
    and row.scored == games.sum(game => goals_for(row.side, game))
    and row.conceded == games.sum(game => goals_against(row.side, game))
    and row.points == row.won * points.win + row.drawn * points.draw + row.lost * points.loss
}

// No side is listed below one that it's above.
pub spec fn is_in_order(contest: Contest, rows: [TableRow]) -> Bool {
  every low in 0..rows.size {
    every high in 0..low { not is_above(contest, rows[low].side, rows[high].side) }
  }
}

fn TableRow.add(edit self, scored: u32, conceded: u32, points: Points) {
  @scored += scored
  @conceded += conceded
  if scored > conceded { @won += 1 } else if scored == conceded { @drawn += 1 } else { @lost += 1 }

  @points = @won * points.win + @drawn * points.draw + @lost * points.loss
}

// Returns a row for each side, in the sides' own order.
fn tally(side_count: Size, games: [Game], points: Points) -> List<TableRow> {
  require games.all(game => game.home != game.away)
  claim result.size == side_count
  claim every side, row in result { row.side == side and adds_up(row, games, points) }

  // No goal or win comes from nowhere.
  claim result.sum(row => row.scored) == result.sum(row => row.conceded)
  claim result.sum(row => row.won) == result.sum(row => row.lost)

  var rows = List.filled_by(side_count, side => TableRow { side })
  for at, game in games {
    invariant rows.size == side_count
    invariant every side, row in rows { row.side == side and adds_up(row, games[..at], points) }
    invariant rows.sum(row => row.scored) == rows.sum(row => row.conceded)
    invariant rows.sum(row => row.won) == rows.sum(row => row.lost)

    goals = game.score.goals
    rows[game.home].add(goals.home, goals.away, points)
    rows[game.away].add(goals.away, goals.home, points)
  }

  rows
}

// Returns each side's head-to-head tier, given the rows in the sides' own order. The sides start in
// tiers by their points, and each tier is split by the games within it, until no more will split.
fn head_to_head_tiers(rows: [TableRow], games: [Game], points: Points) -> List<Int> {
  require games.all(game => game.home != game.away)
  proved require every side, row in rows { row.side == side and adds_up(row, games, points) }

  spec contest = head_to_head_contest(rows.size, games, points)
  claim are_final_tiers(contest, result)

  var tiers = rows.map(row => -row.points)
  proof first_tiers_are_sound(contest, tiers)
  loop {
    invariant are_sound_tiers(contest, tiers)

    split = split_tiers(tiers, games, points)
    if split == tiers {
      proof unsplit_tiers_are_final(contest, tiers)
      return tiers
    }

    proof split_tiers_are_sound(contest, tiers, split)
    tiers = split
  }
}

// A side's new tier is the number of sides that are ahead of it, by tier and then by the games
// within its own.
fn split_tiers(tiers: [Int], games: [Game], points: Points) -> List<Int> {
  require games.all(game => game.home != game.away)

  spec contest = head_to_head_contest(tiers.size, games, points)
  claim is_split(contest, tiers, result)

  within = games.filter(game => tiers[game.home] == tiers[game.away])
  rows = tally(tiers.size, within, points)
  keys = rows.map(row => (tiers[row.side], -row.points, -row.difference(), -row.scored))
  prove every side, row in rows {
    record_in_tier(contest, tiers, side) == (row.points, row.scored - row.conceded, row.scored)
  } by {
    games_within_tiers_give_records(contest, tiers, within, row)
  }

  split = keys.map(key => Int(keys.count(other => other < key)))
  prove every side in 0..tiers.size {
    every other in 0..tiers.size { (split[side] < split[other]) == (keys[side] < keys[other]) }
  } by {
    counts_keep_order(keys, side, other)
  }

  split
}

pub fn table_of(
  side_count: Size,
  games: [Game],
  points: Points,
  tiebreak: [Size],
  ranking: Ranking = :goal_difference,
) -> Table {
  require games.all(game => game.home != game.away)
  require tiebreak.all(side => side < side_count)
  claim result.rows.size == side_count
  claim every row in result.rows { row.side < side_count }
  claim every side in 0..side_count { result.rows.any(row => row.side == side) }
  claim every row in result.rows { adds_up(row, games, points) }
  claim result.rows.sum(row => row.scored) == result.rows.sum(row => row.conceded)
  claim result.rows.sum(row => row.won) == result.rows.sum(row => row.lost)

  spec contest = Contest { side_count, games, points, ranking, tiebreak }
  claim is_in_order(contest, result.rows)
  claim every row in result.rows {
    if result.position(row) returns position { position == 1 + count_above(contest, row.side) }
  }

  claim every place in 0..side_count {
    every side in 0..side_count {
      if result.side_in(place) returns found {
        (found == side) == takes_place(contest, side, place)
      }
    }
  }

  var rows = tally(side_count, games, points)
  if ranking == :head_to_head {
    tiers = head_to_head_tiers(rows, games, points)
    proof final_tiers_suit_any_tiebreak(contest, tiers)
    for side, tier in tiers { rows[side].tier = tier }
    prove every side, row in rows { row.side == side and row.tier == tiers[side] }
  }

  prove every row in rows {
    every other in rows { tiers_agree(contest, row, other) }
  }

  // A tiebreak can only order the sides that have the same points if it lists them all.
  deciding = tiebreak.filter(side => {
    rows.all(row => row.points != rows[side].points or tiebreak.has(row.side))
  })

  prove every side, row in rows { row.points == points_of(contest, side) }
  prove every side in tiebreak {
    rows.all(row => row.points != rows[side].points or tiebreak.has(row.side))
      == tiebreak_covers(contest, points_of(contest, side))
  }

  prove deciding == covered(contest)
  prove rows.map(row => Int(row.side)) == range_list(0, side_count)
  spec unsorted = rows
  rows.sort_by(row => rank(row, deciding))
  proof permutation_map(rows, unsorted, row => Int(row.side))
  proof ranks_agree(contest, rows, deciding)
  prove every low in 0..rows.size {
    every high in 0..low {
      not (exact_rank(rows[low], deciding) < exact_rank(rows[high], deciding))
    }
  }

  proof positions_agree(contest, Table { rows, tiebreak: deciding })
  proof places_agree(contest, Table { rows, tiebreak: deciding })
  Table { rows, tiebreak: deciding }
}

// A lower rank is better.
fn rank(row: TableRow, tiebreak: [Size]) -> (Int, Int, Int, Int, Int) {
  claim result == exact_rank(row, tiebreak)

  (
    -row.points,
    tiebreak.find(row.side) else tiebreak.size,
    row.tier,
    -row.difference(),
    -row.scored,
  )
}

// Returns the position of a row, from 1. Sides that nothing separates share one.
pub fn Table.position(self, row: TableRow) -> Int {
  claim result
    == 1 + @rows.count(other => exact_rank(other, @tiebreak) < exact_rank(row, @tiebreak))

  1 + @rows.count(other => rank(other, @tiebreak) < rank(row, @tiebreak))
}

pub fn Table.is_shared(self, row: TableRow) -> Bool {
  claim result
    == (@rows.count(other => exact_rank(other, @tiebreak) == exact_rank(row, @tiebreak)) > 1)

  @rows.count(other => rank(other, @tiebreak) == rank(row, @tiebreak)) > 1
}

// Returns the side in a place, counting from 0, or none if several share it.
pub fn Table.side_in(self, place: Size) -> Size? {
  require place < @rows.size
  claim result == if level_with(self, @rows[place]) <= 1 { some(@rows[place].side) } else { none }

  if @is_shared(@rows[place]) { none } else { @rows[place].side }
}
