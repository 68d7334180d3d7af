// The competition as the fan may know it. A view holds no hidden result, so nothing that's worked
// out from one can leak.
part proofs/view

import ./competition { Competition, League, Side, Stage }
import ./knockout { fits_tie, has_won, wins_game }
import ./ranking { Contest, count_above, takes_place }
import ./reveals { reveals }
import ./score { Game, Score }
import ./standings { Table, adds_up, is_in_order }

pub type Status =
  | shown(Score)
  | awaited     // The fan is ready for its result, but none that they may see has come in.
  | not_needed  // Results that are shown have settled its tie without it.
  | protected   // The fan means to watch it.
  | held        // It isn't protected, but it would reveal a match that isn't settled.

// There's nothing left to find out about a settled match.
pub fn Status.is_settled(self) -> Bool { self is :shown(_) | :not_needed }

// While a view is being built, it only has statuses for the first few matches.
pub data View { competition: read Competition, statuses: [Status] }

pub fn View.score(self, at: Size) -> Score? {
  if @statuses.get(at) is some(:shown(score)) { score } else { none }
}

spec fn shown_game(view: View, at: Int) -> Game? {
  if not 0 <= at < min(view.statuses.size, view.competition.matches.size) { return none }
  :shown(score) = view.statuses[at] else return none
  Game { home: view.competition.matches[at].home, away: view.competition.matches[at].away, score }
}

spec fn shown_games(view: View, first: Int, end: Int) -> [Game] {
  decreases end - first
  claim result.size <= max(end - first, 0)
  claim every game in result {
    any at in first..end { shown_game(view, at) == game }
  }

  if end <= first { return [] }
  before = shown_games(view, first, end - 1)
  if shown_game(view, end - 1) is some(game) { before + [game] } else { before }
}

fn View.game(self, at: Size) -> Game? {
  fixture = @competition.matches[at]
  Game { home: fixture.home, away: fixture.away, score: try @score(at) }
}

// Returns the results that are shown among the matches `first..end`.
pub fn View.games(self, first: Size, end: Size) -> List<Game> {
  claim result == shown_games(self, first, end)

  var games = List<Game>()
  for at in first..end {
    if @game(at) is some(game) { games.push(game) }
  }

  games
}

spec fn is_all_seen(view: View, stage: Stage) -> Bool {
  stage.end <= view.statuses.size
    and every at in stage.first..stage.end { view.statuses[at] is :shown(_) | :not_needed }
}

// A league as the fan may know it.
pub spec fn shown_contest(view: View, stage: Stage, league: League) -> Contest {
  Contest {
    side_count: stage.sides.size,
    games: shown_games(view, stage.first, stage.end),
    points: league.points,
    ranking: league.ranking,
    tiebreak: if is_all_seen(view, stage) { league.tiebreak } else { [] },
  }
}

pub fn View.is_complete(self, stage_index: Size) -> Bool {
  claim result == is_all_seen(self, @competition.stages[stage_index])

  stage = @competition.stages[stage_index]
  stage.end <= @statuses.size
    and @statuses[stage.first..stage.end].all(status => status.is_settled())
}

pub fn View.table(self, stage_index: Size, league: League) -> Table {
  // Each side has one row, which adds up the stage's shown results and no others.
  spec own = @competition.stages[stage_index]
  claim result.rows.size == own.sides.size
  claim every row in result.rows { row.side < own.sides.size }
  claim every side in 0..own.sides.size { result.rows.any(row => row.side == side) }
  claim every row in result.rows {
    adds_up(row, shown_games(self, own.first, own.end), league.points)
  }

  // The order, the positions and the places come from those results too.
  spec contest = shown_contest(self, own, league)
  claim is_in_order(contest, result.rows)
  claim every row in result.rows {
    if result.position(row) returns position { position == 1 + count_above(contest, row.side) }
  }

  claim every place in 0..own.sides.size {
    every side in 0..own.sides.size {
      if result.side_in(place) returns found {
        (found == side) == takes_place(contest, side, place)
      }
    }
  }

  stage = @competition.stages[stage_index]

  // The organizer chose the tiebreak knowing every result, so it could hint at those that aren't
  // shown.
  tiebreak = if @is_complete(stage_index) { league.tiebreak[..] } else { [] }
  games = @games(stage.first, stage.end)
  standings.table_of(stage.sides.size, games, league.points, tiebreak, league.ranking)
}

// The results that are shown put this one of a stage's sides in this place.
spec fn has_taken(view: View, stage: Stage, side: Int, place: Int) -> Bool {
  match stage.format {
    :league(league) =>
      is_all_seen(view, stage) and takes_place(shown_contest(view, stage, league), side, place)
    :tie(tie) => {
      winner = if place == 0 { side } else { 1 - side }
      has_won(winner, tie, stage.end - stage.first, shown_games(view, stage.first, stage.end))
    }
  }
}

spec fn taker_of(view: View, stage: Stage, place: Int) -> Int? {
  claim if result is some(side) {
    0 <= side < stage.sides.size and has_taken(view, stage, side, place)
  }

  claim if result is none {
    every side in 0..stage.sides.size { not has_taken(view, stage, side, place) }
  }

  range_list(0, stage.sides.size).find_where(side => has_taken(view, stage, side, place))
}

// The team in a stage's place, traced back through the results that are shown.
spec fn team_in(view: View, stage_index: Size, place: Size) -> Text? {
  decreases stage_index
  claim if result is some(name) { name.size <= Size.max_items() }

  stage = try view.competition.stages.get(stage_index)
  match stage.sides[try taker_of(view, stage, place)] {
    :team(name) => name
    :placed(source, earlier_place) => team_in(view, source, earlier_place)
  }
}

// The team that the fan knows a side to be.
pub spec fn known_team(view: View, side: Side) -> Text? {
  match side {
    :team(name) => name
    :placed(source, place) => team_in(view, source, place)
  }
}

// Returns which of a stage's sides took a place, if the results that are shown say so.
pub fn View.side_in(self, stage_index: Size, place: Size) -> Size? {
  claim result == taker_of(self, @competition.stages[stage_index], place)

  stage = @competition.stages[stage_index]
  match stage.format {
    :league(league) => {
      if not @is_complete(stage_index) { return none }
      @table(stage_index, league).side_in(place)
    }
    :tie(tie) => {
      winner = try knockout.winner(tie, stage.end - stage.first, @games(stage.first, stage.end))
      if place == 0 { winner } else { Size(1 - winner) }
    }
  }
}

// Returns the team that a side turned out to be, if the fan may know.
pub fn View.team(self, side: Side) -> Text? {
  claim result == known_team(self, side)

  match side {
    :team(name) => name
    :placed(source, place) => @team(@competition.stages[source].sides[try @side_in(source, place)])
  }
}

// A team was this one of a stage's sides.
pub data Visit { stage: Size, side: Size }

// The results that are shown trace a side's team back to this visit.
pub spec fn came_through(view: View, side: Side, visit: Visit) -> Bool {
  decreases if side is :placed(source, _) { source + 1 } else { 0 }

  :placed(source, place) = side else return false
  stage = view.competition.stages.get(source) else return false
  taker = taker_of(view, stage, place) else return false
  (visit.stage == source and visit.side == taker) or came_through(view, stage.sides[taker], visit)
}

// Returns the stages that a side's team came through, as far back as the fan may know.
pub fn View.route(self, side: Side) -> List<Visit> {
  claim every visit: Visit { result.has(visit) == came_through(self, side, visit) }

  :placed(source, place) = side else return []
  taker = @side_in(source, place) else return []
  @route(@competition.stages[source].sides[taker]) + [Visit { stage: source, side: taker }]
}

// A side goes by its team's name only once the fan knows that.
pub spec fn is_called(view: View, side: Side, name: Str) -> Bool {
  if known_team(view, side) is some(team) { return name == team }
  view.competition.describe(side) returns _ and name == view.competition.describe(side)
}

pub fn View.name(self, side: Side) -> Text {
  claim is_called(self, side, result)

  @team(side) else @competition.describe(side)
}

// A side has won this match's tie, by the results that are shown of its earlier matches.
pub spec fn is_won_before(view: View, at: Size) -> Bool {
  fixture = view.competition.matches.get(at) else return false
  stage = view.competition.stages[fixture.stage]
  :tie(tie) = stage.format else return false
  games = shown_games(view, stage.first, at)
  has_won(0, tie, stage.end - stage.first, games) or has_won(1, tie, stage.end - stage.first, games)
}

// Says whether a match's tie was settled before it.
pub fn View.is_unneeded(self, at: Size) -> Bool {
  claim result == is_won_before(self, at)

  stage = @competition.stage_of(at)
  :tie(tie) = stage.format else return false
  knockout.winner(tie, stage.end - stage.first, @games(stage.first, at)) is not none
}

pub fn View.is_sure_to_be_played(self, at: Size) -> Bool {
  stage = @competition.stage_of(at)
  :tie(tie) = stage.format else return true
  games = @games(stage.first, at)
  knockout.is_sure_to_be_played(tie, stage.end - stage.first, games, at - stage.first)
}
