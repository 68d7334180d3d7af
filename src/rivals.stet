// A row that isn't on a match's date may be for another meeting of its teams, which is the match's
// rival for that row. Days are counted by their numbers, so months and years make no difference.
//
// This only goes by the calendar and by results that the match itself reveals. If it went by who
// turned out to play later on, or by the other rows, a hidden match would have a say.
part rivals_spec

import ./competition { Competition, Match }
import ./reveals { comes_by_way_of, reveals, stages_behind }
import ./view { View, Visit, came_through }

// The furthest that a row's date may be from its match's.
pub const max_days_out = 2

// Two of a stage's sides, whichever is at home.
data Pairing { stage: Size, low: Size, high: Size }

fn Pairing.new(stage: Size, one: Size, other: Size) -> Pairing {
  Pairing { stage, low: min(one, other), high: max(one, other) }
}

fn pairing_of(fixture: Match) -> Pairing { Pairing(fixture.stage, fixture.home, fixture.away) }

// `meetings` has the last match of each pairing on each day. `rematches` has the days on which two
// of a stage's teams may meet again in a later one.
pub type Calendar { meetings: Map<(Int, Pairing), Size>, rematches: Set<(Int, Size)> }

pub fn Calendar.new(competition: Competition) -> Calendar {
  claim result.is_of(competition)

  var meetings = Map<(Int, Pairing), Size>(), rematches = Set<(Int, Size)>()
  for at, fixture in competition.matches {
    invariant lists_meetings(meetings, competition.matches[..at])
    invariant lists_rematches(rematches, competition, at)

    meetings[(fixture.day(), pairing_of(fixture))] = at
    rematches.extend(rematched_stages(competition, at).map(stage => (fixture.day(), stage)))
  }

  Calendar { meetings, rematches }
}

// Returns the earlier stages that both of a match's sides come by way of.
fn rematched_stages(competition: Competition, at: Size) -> List<Size> {
  claim every stage: Size {
    result.has(stage) == may_be_rematch(competition, competition.matches[at], stage)
  }

  behind_home = stages_behind(competition, competition.home(at))
  behind_home.intersection(stages_behind(competition, competition.away(at))).keys()
}

// Says whether a row for this day, between a match's two teams, has to be left for a rival.
pub fn Calendar.is_contested(self, view: View, at: Size, day: Int) -> Bool {
  claim if @is_of(view.competition) and days_from(view.competition.matches[at], day) <= 2 {
    result == has_rival(view, at, day)
  }

  day != view.competition.matches[at].day()
    and (@has_rival_in_stage(view.competition, at, day)
      or @has_later_rival(view.competition, at, day)
      or @has_earlier_rival(view, at, day))
}

fn Calendar.has_rival_in_stage(self, competition: Competition, at: Size, day: Int) -> Bool {
  claim if @is_of(competition) and days_from(competition.matches[at], day) <= 2 {
    result
      == any other in 0..competition.matches.size { is_rival_in_stage(competition, at, other, day) }
  }

  fixture = competition.matches[at]
  is_tie = competition.stage_of(at).format is :tie(_)
  for near in day - max_days_out..day + max_days_out + 1 {
    if near == fixture.day() { continue }
    other = @meetings.get((near, pairing_of(fixture))) else continue
    is_revealed = is_tie and other < at
    if not is_revealed or (day - near).abs() <= (day - fixture.day()).abs() { return true }
  }

  false
}

fn Calendar.has_later_rival(self, competition: Competition, at: Size, day: Int) -> Bool {
  spec fixture = competition.matches[at]
  claim if @is_of(competition) {
    result == any rival in competition.matches { is_later_rival(competition, fixture, rival, day) }
  }

  for near in day - max_days_out..day + max_days_out + 1 {
    if @rematches.has((near, competition.matches[at].stage)) { return true }
  }

  false
}

fn Calendar.has_earlier_rival(self, view: View, at: Size, day: Int) -> Bool {
  spec fixture = view.competition.matches[at]
  claim if @is_of(view.competition) {
    result == any rival in view.competition.matches { is_earlier_rival(view, fixture, rival, day) }
  }

  days_out = (day - view.competition.matches[at].day()).abs()
  earlier_pairings(view, at).any(pairing => @has_meeting_within(pairing, day, days_out))
}

fn Calendar.has_meeting_within(self, pairing: Pairing, day: Int, reach: Int) -> Bool {
  claim result == any key, _ in @meetings { key.1 == pairing and (key.0 - day).abs() <= reach }

  for near in day - reach..day + reach + 1 {
    invariant every key, _ in @meetings { key.1 != pairing or not day - reach <= key.0 < near }

    if @meetings.has((near, pairing)) { return true }
  }

  false
}

// Returns the sides that a match's teams were, in each earlier stage that both came through.
fn earlier_pairings(view: View, at: Size) -> List<Pairing> {
  spec fixture = view.competition.matches[at]
  claim every pairing: Pairing { result.has(pairing) == were_paired(view, fixture, pairing) }

  away_route = view.route(view.competition.away(at))
  view.route(view.competition.home(at)).flat_map(home => {
    shared = away_route.filter(away => away.stage == home.stage)
    shared.map(away => Pairing(home.stage, home.side, away.side))
  })
}
