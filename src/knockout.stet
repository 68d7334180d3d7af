// Who wins a knockout tie. Its two sides are 0 and 1, and `games` are always its first few.
import ./score { Game, Goals }
import ./standings { goals_against, goals_for }

pub table Tie | heading: Str               | expected: Str {
  single      | "knockout"                 | "one match"
  replay      | "knockout with replay"     | "two matches"
  two_legs    | "two legs"                 | "two matches"
  away_goals  | "two legs with away goals" | "two matches"
  series      | "series"                   | "an odd number of matches"
}

// A tie lists every match that it might need. If one were only added once it was needed, that
// would give away the matches before it.
pub table has_right_size(tie: Tie, match_count: Size) -> Bool {
  :single                             | _ => match_count == 1
  :replay or :two_legs or :away_goals | _ => match_count == 2
  :series                             | _ => match_count % 2 == 1
}

// These could be the first few games of such a tie.
pub spec fn fits_tie(tie: Tie, match_count: Int, games: [Game]) -> Bool {
  games.size <= match_count
    and (tie is :series or match_count == if tie is :single { 1 } else { 2 })
    and every game in games { game.home + game.away == 1 }
}

spec fn wins_shootout(side: Int, game: Game) -> Bool {
  kicks = game.score.shootout else return false
  side == if kicks.home > kicks.away { game.home } else { game.away }
}

spec fn margin(side: Int, game: Game) -> Int { goals_for(side, game) - goals_against(side, game) }

pub spec fn wins_game(side: Int, game: Game) -> Bool {
  margin(side, game) > 0 or (margin(side, game) == 0 and wins_shootout(side, game))
}

spec fn wins_two_legs(side: Int, first: Game, second: Game, counts_away_goals: Bool) -> Bool {
  lead = margin(side, first) + margin(side, second)
  if lead != 0 { return lead > 0 }

  if counts_away_goals and first.score.goals.away > second.score.goals.away {
    return side == first.away
  }

  if counts_away_goals and second.score.goals.away > first.score.goals.away {
    return side == second.away
  }

  wins_shootout(side, second)
}

// What it takes to win each kind of tie.
pub spec fn has_won(side: Int, tie: Tie, match_count: Int, games: [Game]) -> Bool {
  match tie {
    :single => games.size == 1 and wins_game(side, games[0])
    :replay => (games.size >= 1 and wins_game(side, games[0]))
      or (games.size == 2 and not wins_game(1 - side, games[0]) and wins_game(side, games[1]))
    :two_legs => games.size == 2 and wins_two_legs(side, games[0], games[1], false)
    :away_goals => games.size == 2 and wins_two_legs(side, games[0], games[1], true)
    :series => 2 * games.count(game => wins_game(side, game)) > match_count
  }
}

// Once a side has won, the games that are left couldn't change that however they ended, so the fan
// misses nothing when they're dropped.
pub proof fn a_win_is_final(side: Size, tie: Tie, match_count: Size, games: [Game], rest: [Game]) {
  require side < 2, fits_tie(tie, match_count, games + rest), has_won(side, tie, match_count, games)
  claim has_won(side, tie, match_count, games + rest)
  claim not has_won(1 - side, tie, match_count, games + rest)
}

// Returns the side that these games put through, if they settle the tie.
pub fn winner(tie: Tie, match_count: Size, games: [Game]) -> Size? {
  claim if fits_tie(tie, match_count, games) {
    (result is none | some(0 | 1))
      and every side in 0..2 { (result == side) == has_won(side, tie, match_count, games) }
  }

  match tie {
    :single | :replay => games.filter_map(game => game_winner(game)).first()
    :two_legs | :away_goals => {
      [first, second] = games else return none
      two_leg_winner(first, second, counts_away_goals: tie == :away_goals)
    }
    :series => {
      for side in 0..2 {
        if wins(side, games) > match_count / 2 { return side }
      }

      none
    }
  }
}

// Says whether the match at `index` will be played, however those between `games` and it end.
pub fn is_sure_to_be_played(tie: Tie, match_count: Size, games: [Game], index: Size) -> Bool {
  unknown = index - games.size
  match tie {
    :single | :two_legs | :away_goals => true
    :replay => unknown == 0 and winner(tie, match_count, games) is none
    :series => max(wins(0, games), wins(1, games)) + unknown <= match_count / 2
  }
}

pub fn wins(side: Size, games: [Game]) -> Size { games.count(game => game_winner(game) == side) }

pub fn aggregate(side: Size, games: [Game]) -> Int {
  games.sum(
    game => Int(if game.home == side { game.score.goals.home } else { game.score.goals.away })
  )
}

fn game_winner(game: Game) -> Size? { leader(game, game.score.goals) else shootout_winner(game) }

fn shootout_winner(game: Game) -> Size? { leader(game, try game.score.shootout) }

fn leader(game: Game, goals: Goals) -> Size? {
  if goals.home > goals.away {
    game.home
  } else if goals.away > goals.home {
    game.away
  } else {
    none
  }
}

fn two_leg_winner(first: Game, second: Game, counts_away_goals: Bool) -> Size? {
  lead = aggregate(0, [first, second]) - aggregate(1, [first, second])
  if lead != 0 {
    return if lead > 0 { 0 } else { 1 }
  }

  if counts_away_goals and first.score.goals.away != second.score.goals.away {
    return if first.score.goals.away > second.score.goals.away { first.away } else { second.away }
  }

  shootout_winner(second)
}
