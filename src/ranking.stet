// The order of a league's sides, worked out straight from its games. Only claims use this.
import ./competition { Points, Ranking }
import ./score { Game }
import ./standings { goals_against, goals_for, plays_in }

// All that decides the order of a league's sides.
pub spec data Contest {
  side_count: Size,
  games: List<Game>,
  points: Points,
  ranking: Ranking,
  tiebreak: List<Size>,
}

pub spec fn points_of(contest: Contest, side: Int) -> Int {
  games = contest.games
  won = games.count(game => goals_for(side, game) > goals_against(side, game))
  lost = games.count(game => goals_for(side, game) < goals_against(side, game))
  drawn =
    games.count(game => plays_in(side, game) and game.score.goals.home == game.score.goals.away)
  won * contest.points.win + drawn * contest.points.draw + lost * contest.points.loss
}

spec fn scored_by(contest: Contest, side: Int) -> Int {
  contest.games.sum(game => goals_for(side, game))
}

spec fn difference_of(contest: Contest, side: Int) -> Int {
  scored_by(contest, side) - contest.games.sum(game => goals_against(side, game))
}

pub spec fn tiebreak_covers(contest: Contest, points: Int) -> Bool {
  every side in 0..contest.side_count {
    if points_of(contest, side) == points { contest.tiebreak.has(side) }
  }
}

pub spec fn has_better_goals(contest: Contest, side: Int, other: Int) -> Bool {
  lead = difference_of(contest, side) - difference_of(contest, other)
  lead > 0 or (lead == 0 and scored_by(contest, side) > scored_by(contest, other))
}

// A side's points, goal difference and goals, in just the games among a group.
pub spec fn record_among(contest: Contest, group: [Int], side: Int) -> (Int, Int, Int) {
  among = Contest {
    ..contest,
    games: contest.games.filter(game => group.has(game.home) and group.has(game.away)),
  }

  (points_of(among, side), difference_of(among, side), scored_by(among, side))
}

// Two of a level group go by the games among that group. If those leave them in a smaller group,
// they go by the games among that one, and if those separate nobody, by the whole league's goals.
pub spec fn is_above_among(contest: Contest, group: [Int], side: Int, other: Int) -> Bool {
  decreases group.size
  claim if side == other { not result }

  record = record_among(contest, group, side)
  other_record = record_among(contest, group, other)
  if record != other_record { return record > other_record }

  still_level = group.filter(member => record_among(contest, group, member) == record)
  if still_level.size == group.size { return has_better_goals(contest, side, other) }
  is_above_among(contest, still_level, side, other)
}

pub spec fn sides_on(contest: Contest, points: Int) -> [Int] {
  range_list(0, contest.side_count).filter(side => points_of(contest, side) == points)
}

// Sides go by points, and then by the tiebreak if it lists all who have those points. If it
// doesn't, they go by the league's ranking.
pub spec fn is_above(contest: Contest, side: Int, other: Int) -> Bool {
  opaque

  points = points_of(contest, side)
  if points != points_of(contest, other) { return points > points_of(contest, other) }
  if tiebreak_covers(contest, points) {
    return turn_in(contest.tiebreak, side) < turn_in(contest.tiebreak, other)
  }

  match contest.ranking {
    :goal_difference => has_better_goals(contest, side, other)
    :head_to_head => is_above_among(contest, sides_on(contest, points), side, other)
  }
}

pub spec fn turn_in(tiebreak: [Size], side: Int) -> Int {
  tiebreak.find_where(listed => listed == side) else tiebreak.size
}

pub spec fn is_level(contest: Contest, side: Int, other: Int) -> Bool {
  not is_above(contest, side, other) and not is_above(contest, other, side)
}

pub spec fn count_above(contest: Contest, side: Int) -> Int {
  range_list(0, contest.side_count).count(other => is_above(contest, other, side))
}

// Just `place` sides are above this one, and none is level with it.
pub spec fn takes_place(contest: Contest, side: Int, place: Int) -> Bool {
  count_above(contest, side) == place
    and every other in 0..contest.side_count { other == side or not is_level(contest, other, side) }
}
