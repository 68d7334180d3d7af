// Why a table that's sorted by `rank` is in the order that ranking.stet describes.
part of standings

// The part of the tiebreak that counts.
spec fn covered(contest: Contest) -> [Size] {
  contest.tiebreak.filter(side => tiebreak_covers(contest, points_of(contest, side)))
}

spec fn ranks_rightly(contest: Contest, rows: [TableRow], deciding: [Size]) -> Bool {
  every row in rows {
    every other in rows {
      (exact_rank(row, deciding) < exact_rank(other, deciding))
        == is_above(contest, row.side, other.side)
    }
  }
}

spec fn exact_rank(row: TableRow, deciding: [Size]) -> (Int, Int, Int, Int, Int) {
  (-row.points, turn_in(deciding, row.side), row.tier, row.conceded - row.scored, -row.scored)
}

spec fn is_ranked(contest: Contest, standing: Table) -> Bool {
  ranks_rightly(contest, standing.rows, standing.tiebreak)
    and standing.rows.size == contest.side_count
    and (every row in standing.rows { row.side < contest.side_count })
    and (every side in 0..contest.side_count { standing.rows.any(row => row.side == side) })
    and is_permutation(standing.rows.map(row => Int(row.side)), range_list(0, contest.side_count))
}

proof fn filter_keeps_turns(sides: [Size], keep: fn(Size) -> Bool, one: Size, other: Size) {
  require keep(one), keep(other)
  claim (turn_in(sides.filter(keep), one) < turn_in(sides.filter(keep), other))
    == (turn_in(sides, one) < turn_in(sides, other))

  if sides.size > 0 {
    filter_keeps_turns(sides[..sides.size - 1], keep, one, other)
  }
}

spec fn tiers_agree(contest: Contest, row: TableRow, other: TableRow) -> Bool {
  match contest.ranking {
    :goal_difference => row.tier == other.tier
    :head_to_head => if points_of(contest, row.side) == points_of(contest, other.side) {
      is_above_when_level(contest, row.side, other.side)
        == (row.tier < other.tier
          or (row.tier == other.tier and has_better_goals(contest, row.side, other.side)))
    }
  }
}

proof fn rank_agrees(contest: Contest, row: TableRow, other: TableRow) {
  require row.side < contest.side_count, other.side < contest.side_count
  require adds_up(row, contest.games, contest.points), adds_up(other, contest.games, contest.points)
  require tiers_agree(contest, row, other)
  claim (exact_rank(row, covered(contest)) < exact_rank(other, covered(contest)))
    == is_above(contest, row.side, other.side)

  prove row.points == points_of(contest, row.side)
    and other.points == points_of(contest, other.side)

  if row.points == other.points {
    if tiebreak_covers(contest, row.points) {
      filter_keeps_turns(
        contest.tiebreak,
        side => tiebreak_covers(contest, points_of(contest, side)),
        other.side,
        row.side,
      )
    }
  }
}

proof fn ranks_agree(contest: Contest, rows: [TableRow], deciding: [Size]) {
  require deciding == covered(contest)
  require every row in rows {
    row.side < contest.side_count and adds_up(row, contest.games, contest.points)
  }

  require every row in rows {
    every other in rows { tiers_agree(contest, row, other) }
  }

  claim ranks_rightly(contest, rows, deciding)

  prove every row in rows {
    every other in rows {
      (exact_rank(row, deciding) < exact_rank(other, deciding))
        == is_above(contest, row.side, other.side)
    }
  } by {
    rank_agrees(contest, row, other)
  }
}

proof fn counts_agree(contest: Contest, standing: Table, passes: fn(Int) -> Bool) {
  require is_ranked(contest, standing)
  claim standing.rows.count(row => passes(row.side))
    == range_list(0, contest.side_count).count(passes)

  prove standing.rows.count(row => passes(row.side))
    == standing.rows.map(row => Int(row.side)).count(passes)
}

proof fn positions_agree(contest: Contest, standing: Table) {
  require is_ranked(contest, standing)
  claim every row in standing.rows {
    standing.rows.count(
      other => exact_rank(other, standing.tiebreak) < exact_rank(row, standing.tiebreak)
    ) == count_above(contest, row.side)
  } by {
    counts_agree(contest, standing, other => is_above(contest, other, row.side))
  }
}

spec fn level_with(standing: Table, row: TableRow) -> Int {
  standing.rows.count(
    other => exact_rank(other, standing.tiebreak) == exact_rank(row, standing.tiebreak)
  )
}

// A row takes the place that it's listed in, unless another is level with it.
proof fn place_agrees(contest: Contest, standing: Table, at: Int, place: Int) {
  require is_ranked(contest, standing),
    is_in_order(contest, standing.rows),
    0 <= at < standing.rows.size
  claim takes_place(contest, standing.rows[at].side, place)
    == (place == at and level_with(standing, standing.rows[at]) <= 1)

  rows = standing.rows
  side = rows[at].side
  counts_agree(contest, standing, other => is_level(contest, other, side))
  prove level_with(standing, rows[at]) == rows.count(row => is_level(contest, row.side, side))
  only_one(contest.side_count, side, other => is_level(contest, other, side))
  if level_with(standing, rows[at]) <= 1 {
    count_join(rows[..at], rows[at..], row => is_level(contest, row.side, side))
    prove rows[at..].count(row => is_level(contest, row.side, side)) >= 1
    prove rows[..at].count(row => is_level(contest, row.side, side)) == 0
    prove every row in rows[..at] { is_above(contest, row.side, side) }
    prove every row in rows[at..] { not is_above(contest, row.side, side) }
    count_join(rows[..at], rows[at..], row => is_above(contest, row.side, side))
    prove rows.count(row => is_above(contest, row.side, side)) == at
    counts_agree(contest, standing, other => is_above(contest, other, side))
  }
}

proof fn only_one(count: Int, side: Int, passes: fn(Int) -> Bool) {
  require 0 <= side < count, passes(side)
  claim (range_list(0, count).count(passes) <= 1)
    == every other in 0..count { other == side or not passes(other) }

  count_differs_at(range_list(0, count), side, passes, other => other != side and passes(other))
}

proof fn places_agree(contest: Contest, standing: Table) {
  require is_ranked(contest, standing), is_in_order(contest, standing.rows)
  claim every place in 0..standing.rows.size {
    every side in 0..contest.side_count {
      (standing.rows[place].side == side and level_with(standing, standing.rows[place]) <= 1)
        == takes_place(contest, side, place)
    }
  } by {
    if standing.rows.find_where(row => row.side == side) is some(at) {
      place_agrees(contest, standing, at, place)
    }
  }
}
