// Who wins a knockout tie. Its two sides are 0 and 1, and `games` are always its first few.
import ./score { Game, Goals }

pub table Tie | heading: Str               | expected: Str {
  single      | "knockout"                 | "one match"
  replay      | "knockout with replay"     | "two matches"
  two_legs    | "two legs"                 | "two matches"
  away_goals  | "two legs with away goals" | "two matches"
  series      | "series"                   | "an odd number of matches"
}

// A tie lists every match that it might need. If one were only added once it was needed, that
// would give away the matches before it.
pub table has_right_size(tie: Tie, match_count: Size) -> Bool {
  :single                             | _ => match_count == 1
  :replay or :two_legs or :away_goals | _ => match_count == 2
  :series                             | _ => match_count % 2 == 1
}

// Returns the side that these games put through, if they settle the tie.
pub fn winner(tie: Tie, match_count: Size, games: [Game]) -> Size? {
  match tie {
    :single | :replay => games.filter_map(game => game_winner(game)).first()
    :two_legs | :away_goals => {
      [first, second] = games else return none
      two_leg_winner(first, second, counts_away_goals: tie == :away_goals)
    }
    :series => {
      for side in 0..2 {
        if wins(side, games) > match_count / 2 { return side }
      }

      none
    }
  }
}

// Says whether the match at `index` will be played, however those between `games` and it end.
pub fn is_sure_to_be_played(tie: Tie, match_count: Size, games: [Game], index: Size) -> Bool {
  unknown = index - games.size
  match tie {
    :single | :two_legs | :away_goals => true
    :replay => unknown == 0 and winner(tie, match_count, games) is none
    :series => max(wins(0, games), wins(1, games)) + unknown <= match_count / 2
  }
}

pub fn wins(side: Size, games: [Game]) -> Size { games.count(game => game_winner(game) == side) }

pub fn aggregate(side: Size, games: [Game]) -> Int {
  games.sum(
    game => Int(if game.home == side { game.score.goals.home } else { game.score.goals.away })
  )
}

fn game_winner(game: Game) -> Size? { leader(game, game.score.goals) else shootout_winner(game) }

fn shootout_winner(game: Game) -> Size? { leader(game, try game.score.shootout) }

fn leader(game: Game, goals: Goals) -> Size? {
  if goals.home > goals.away {
    game.home
  } else if goals.away > goals.home {
    game.away
  } else {
    none
  }
}

fn two_leg_winner(first: Game, second: Game, counts_away_goals: Bool) -> Size? {
  lead = aggregate(0, [first, second]) - aggregate(1, [first, second])
  if lead != 0 {
    return if lead > 0 { 0 } else { 1 }
  }

  if counts_away_goals and first.score.goals.away != second.score.goals.away {
    return if first.score.goals.away > second.score.goals.away { first.away } else { second.away }
  }

  shootout_winner(second)
}
