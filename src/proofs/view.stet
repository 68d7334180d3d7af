// Why seeing more results never changes who a side is known to be.
part of view

// `fuller` has all that's settled in `seen`, and may have any results at all for the other matches.
pub spec fn fills_in(fuller: [Status], seen: [Status]) -> Bool {
  seen.size <= fuller.size and every at, status in seen {
    if status is :shown(_) | :not_needed { fuller[at] == status }
  }
}

// None of a tie's results is shown ahead of an earlier one.
pub spec fn shows_ties_in_turn(view: View) -> Bool {
  every stage in view.competition.stages {
    every at in stage.first..min(stage.end, view.statuses.size) {
      if stage.format is :tie(_) and view.statuses[at] is :shown(_) {
        every earlier in stage.first..at { view.statuses[earlier] is :shown(_) | :not_needed }
      }
    }
  }
}

pub spec fn is_fuller(fuller: View, seen: View) -> Bool {
  identical(fuller.competition, seen.competition) and fills_in(fuller.statuses, seen.statuses)
}

pub proof fn settled_games_stay(seen: View, fuller: View, first: Size, end: Size) {
  require is_fuller(fuller, seen), end <= seen.statuses.size
  require every at in first..end { seen.statuses[at] is :shown(_) | :not_needed }
  claim shown_games(fuller, first, end) == shown_games(seen, first, end)

  if first < end { settled_games_stay(seen, fuller, first, end - 1) }
}

proof fn games_are_only_added(seen: View, fuller: View, stage: Stage, end: Size) {
  require is_fuller(fuller, seen), shows_ties_in_turn(seen)
  require seen.competition.stages.has(stage), stage.format is :tie(_), end <= stage.end
  claim shown_games(seen, stage.first, end).is_prefix_of(shown_games(fuller, stage.first, end))

  if stage.first < end {
    games_are_only_added(seen, fuller, stage, end - 1)
    if shown_game(seen, end - 1) is not none { settled_games_stay(seen, fuller, stage.first, end) }
  }
}

proof fn a_place_stays_taken(seen: View, fuller: View, stage_index: Size, place: Size) {
  require is_fuller(fuller, seen),
    shows_ties_in_turn(seen),
    stage_index < seen.competition.stages.size

  spec stage = seen.competition.stages[stage_index]
  claim if taker_of(seen, stage, place) is some(side) { taker_of(fuller, stage, place) == side }

  if taker_of(seen, stage, place) is some(side) {
    match stage.format {
      :league(league) => settled_games_stay(seen, fuller, stage.first, stage.end)
      :tie(tie) => {
        games_are_only_added(seen, fuller, stage, stage.end)
        games = shown_games(seen, stage.first, stage.end)
        all = shown_games(fuller, stage.first, stage.end)
        winner = if place == 0 { side } else { 1 - side }
        knockout.a_win_is_final(winner, tie, stage.end - stage.first, games, all[games.size..])
      }
    }
  }
}

proof fn a_team_stays_in_its_place(seen: View, fuller: View, stage_index: Size, place: Size) {
  require is_fuller(fuller, seen), shows_ties_in_turn(seen)
  decreases stage_index
  claim if team_in(seen, stage_index, place) is some(team) {
    team_in(fuller, stage_index, place) == team
  }

  if seen.competition.stages.get(stage_index) is some(stage)
      and taker_of(seen, stage, place) is some(side) {
    a_place_stays_taken(seen, fuller, stage_index, place)
    if stage.sides[side] is :placed(source, earlier_place) {
      a_team_stays_in_its_place(seen, fuller, source, earlier_place)
    }
  }
}

// The team that the fan knows a side to be is the right one, however the other matches ended.
pub proof fn a_known_team_is_right(seen: View, fuller: [Status], side: Side) {
  require fills_in(fuller, seen.statuses), shows_ties_in_turn(seen)

  spec full_view = View { competition: seen.competition, statuses: fuller }
  claim if known_team(seen, side) is some(team) { known_team(full_view, side) == team }

  if side is :placed(source, place) { a_team_stays_in_its_place(seen, full_view, source, place) }
}

// A match is only settled once all that it reveals is.
pub spec fn is_settled_in_turn(view: View) -> Bool {
  every later, status in view.statuses {
    every earlier in 0..view.statuses.size {
      if status is :shown(_) | :not_needed and reveals(view.competition, later, earlier) {
        view.statuses[earlier] is :shown(_) | :not_needed
      }
    }
  }
}

pub spec fn is_decided(view: View, side: Side) -> Bool {
  :placed(source, _) = side else return true
  view.competition.stages.get(source) is some(stage) and is_all_seen(view, stage)
}

// Once the fan has seen all of a side's stage, no other result can name its team or change it,
// or the way that it came.
pub proof fn a_decided_side_stays(seen: View, fuller: [Status], side: Side) {
  require fills_in(fuller, seen.statuses), is_settled_in_turn(seen), is_decided(seen, side)
  decreases if side is :placed(source, _) { source + 1 } else { 0 }

  spec full_view = View { competition: seen.competition, statuses: fuller }
  claim known_team(full_view, side) == known_team(seen, side)
  claim every visit: Visit {
    came_through(full_view, side, visit) == came_through(seen, side, visit)
  }

  if side is :placed(source, place) {
    stage = seen.competition.stages[source]
    settled_games_stay(seen, full_view, stage.first, stage.end)
    prove taker_of(full_view, stage, place) == taker_of(seen, stage, place)
    if taker_of(seen, stage, place) is some(taker) {
      a_side_was_decided_before_its_stage(seen, source, taker)
      a_decided_side_stays(seen, fuller, stage.sides[taker])
    }
  }
}

// The side has a match in this stage, which reveals all of the stage that the side came from.
proof fn a_side_was_decided_before_its_stage(seen: View, stage_index: Size, side: Size) {
  require stage_index < seen.competition.stages.size

  spec stage = seen.competition.stages[stage_index]

  require side < stage.sides.size, is_settled_in_turn(seen), is_all_seen(seen, stage)

  claim is_decided(seen, stage.sides[side])
}
