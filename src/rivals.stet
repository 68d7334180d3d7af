// A row that isn't on a match's date may be for another meeting of its teams, which is the match's
// rival for that row. Days are counted by their numbers, so months and years make no difference.
//
// This only goes by the calendar and by results that the match itself reveals. If it went by who
// turned out to play later on, or by the other rows, a hidden match would have a say.
import ./competition { Competition, Match }
import ./reveals { stages_behind }
import ./view { View }

// The furthest that a row's date may be from its match's.
pub const max_days_out = 2

// Two of a stage's sides, whichever is at home.
data Pairing { stage: Size, low: Size, high: Size }

fn Pairing.new(stage: Size, one: Size, other: Size) -> Pairing {
  Pairing { stage, low: min(one, other), high: max(one, other) }
}

fn pairing_of(fixture: Match) -> Pairing { Pairing(fixture.stage, fixture.home, fixture.away) }

// `meetings` has the last match of each pairing on each day. `rematches` has the days on which two
// of a stage's teams may meet again in a later one.
pub type Calendar { meetings: Map<(Int, Pairing), Size>, rematches: Set<(Int, Size)> }

pub fn Calendar.new(competition: Competition) -> Calendar {
  var meetings = Map<(Int, Pairing), Size>(), rematches = Set<(Int, Size)>()
  for at, fixture in competition.matches {
    meetings[(fixture.day(), pairing_of(fixture))] = at
    behind_home = stages_behind(competition, competition.home(at))
    for stage in stages_behind(competition, competition.away(at)) {
      if behind_home.has(stage) { _ = rematches.add((fixture.day(), stage)) }
    }
  }

  Calendar { meetings, rematches }
}

// Says whether a row for this day, between a match's two teams, has to be left for a rival.
pub fn Calendar.is_contested(self, view: View, at: Size, day: Int) -> Bool {
  fixture = view.competition.matches[at]
  if day == fixture.day() { return false }

  // A rival that the match reveals is always seen first, so it only counts if it's as near.
  days_out = (day - fixture.day()).abs()
  is_tie = view.competition.stage_of(at).format is :tie(_)
  for near in day - max_days_out..day + max_days_out + 1 {
    if @rematches.has((near, fixture.stage)) { return true }
    if @meetings.get((near, pairing_of(fixture))) is some(other) and other != at {
      is_revealed = is_tie and other < at
      if not is_revealed or (day - near).abs() <= days_out { return true }
    }
  }

  for pairing in earlier_pairings(view, at) {
    for near in day - days_out..day + days_out + 1 {
      if @meetings.has((near, pairing)) { return true }
    }
  }

  false
}

// Returns the sides that a match's teams were, in each earlier stage that both came through.
fn earlier_pairings(view: View, at: Size) -> List<Pairing> {
  away_route = view.route(view.competition.away(at))
  view.route(view.competition.home(at)).filter_map(home => {
    away = try away_route.first_where(each => each.stage == home.stage)
    Pairing(home.stage, home.side, away.side)
  })
}
