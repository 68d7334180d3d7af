// Decides, by its date, whether a row between a match's teams is that match's. It may be for
// another meeting of theirs, which is the match's rival for that row. Days are counted by their
// numbers, so months and years make no difference.
//
// This only goes by the calendar and by results that the match itself reveals. If it went by who
// turned out to play later on, or by the other rows, a hidden match would have a say.
part rivals_spec

import ./competition { Competition, Match }
import ./reveals { comes_by_way_of, stages_behind, stages_revealed_by }
import ./view { View, Visit, came_through }

// The furthest that a row's date may be from its match's.
pub const max_days_out = 2

// Two of a stage's sides, whichever is at home.
data Pairing { stage: Size, low: Size, high: Size }

fn Pairing.new(stage: Size, one: Size, other: Size) -> Pairing {
  Pairing { stage, low: min(one, other), high: max(one, other) }
}

fn pairing_of(fixture: Match) -> Pairing { Pairing(fixture.stage, fixture.home, fixture.away) }

// `meetings` has the days on which each pairing has a match. `rematches` has the days on which two
// of a stage's teams may meet again in a later one. `indistinct` has the matches that have a rival
// on their own day, and so take no row at all.
pub type Calendar {
  meetings: Set<(Int, Pairing)>,
  rematches: Set<(Int, Size)>,
  indistinct: Set<Size>,
}

pub fn Calendar.new(competition: Competition) -> Calendar {
  claim result.is_of(competition)

  var meetings = Set<(Int, Pairing)>(), rematches = Set<(Int, Size)>()
  for at, fixture in competition.matches {
    invariant lists_meetings(meetings, competition.matches[..at])
    invariant lists_rematches(rematches, competition, at)

    _ = meetings.add((fixture.day(), pairing_of(fixture)))
    rematches.extend(rematched_stages(competition, at).map(stage => (fixture.day(), stage)))
  }

  Calendar { meetings, rematches, indistinct: indistinct_matches(competition) }
}

// Returns the matches that a row can't tell apart from another on the same day. This goes by the
// calendar alone, and by no result.
pub fn indistinct_matches(competition: Competition) -> Set<Size> {
  matches = competition.matches[..]
  var meeting_counts = Map<(Int, Pairing), Int>()
  for fixture in matches {
    meeting_counts.increment((fixture.day(), pairing_of(fixture)))
  }

  // A tie's matches have the same sides, so that leaves those that reveal an earlier stage.
  stage_days = Set.of(matches.map(fixture => (fixture.day(), fixture.stage)))
  var found = Set<Size>(), revealed_days = Set<(Int, Size)>()
  for at, fixture in reverse matches {
    day = fixture.day()
    if meeting_counts[(day, pairing_of(fixture))] > 1 or revealed_days.has((day, fixture.stage)) {
      _ = found.add(at)
    }

    for stage in stages_revealed_by(competition, at) {
      if not stage_days.has((day, stage)) { continue }
      _ = found.add(at)
      _ = revealed_days.add((day, stage))
    }
  }

  found
}

// Returns the earlier stages that both of a match's sides come by way of.
fn rematched_stages(competition: Competition, at: Size) -> List<Size> {
  claim every stage: Size {
    result.has(stage) == may_be_rematch(competition, competition.matches[at], stage)
  }

  behind_home = stages_behind(competition, competition.home(at))
  behind_home.intersection(stages_behind(competition, competition.away(at))).keys()
}

// Says whether a row for this day, between a match's two teams, would be that match's.
pub fn Calendar.gives_day(self, view: View, at: Size, day: Int) -> Bool {
  claim if @is_of(view.competition) { result == is_day_for(view, at, day) }

  if @indistinct.has(at) { return false }

  days_out = (day - view.competition.matches[at].day()).abs()
  days_out == 0
    or (days_out <= max_days_out
      and not @has_rival_in_stage(view.competition, at, day)
      and not @has_later_rival(view.competition, at, day)
      and not @has_earlier_rival(view, at, day))
}

fn Calendar.has_rival_in_stage(self, competition: Competition, at: Size, day: Int) -> Bool {
  claim if @is_of(competition) {
    result
      == any rival in competition.matches { is_rival_in_stage(competition.matches[at], rival, day) }
  }

  fixture = competition.matches[at]
  own_day = fixture.day()
  pairing = pairing_of(fixture)
  any_day_near(day, near => near != own_day and @meetings.has((near, pairing)))
}

fn Calendar.has_later_rival(self, competition: Competition, at: Size, day: Int) -> Bool {
  spec fixture = competition.matches[at]
  claim if @is_of(competition) {
    result == any rival in competition.matches { is_later_rival(competition, fixture, rival, day) }
  }

  stage = competition.matches[at].stage
  any_day_near(day, near => @rematches.has((near, stage)))
}

fn Calendar.has_earlier_rival(self, view: View, at: Size, day: Int) -> Bool {
  spec fixture = view.competition.matches[at]
  claim if @is_of(view.competition) {
    result == any rival in view.competition.matches { is_earlier_rival(view, fixture, rival, day) }
  }

  earlier_pairings(view, at).any(pairing => @has_meeting_near(pairing, day))
}

fn Calendar.has_meeting_near(self, pairing: Pairing, day: Int) -> Bool {
  claim result == any key in @meetings { key.1 == pairing and (key.0 - day).abs() <= 2 }

  any_day_near(day, near => @meetings.has((near, pairing)))
}

// Says whether a test passes for any day that a row of this day could be meant for.
fn any_day_near(day: Int, passes: fn(Int) -> Bool) -> Bool {
  for near in day - max_days_out..day + max_days_out + 1 {
    if passes(near) { return true }
  }

  false
}

// Returns the sides that a match's teams were, in each earlier stage that both came through.
fn earlier_pairings(view: View, at: Size) -> List<Pairing> {
  spec fixture = view.competition.matches[at]
  claim every pairing: Pairing { result.has(pairing) == were_paired(view, fixture, pairing) }

  away_route = view.route(view.competition.away(at))
  view.route(view.competition.home(at)).flat_map(home => {
    shared = away_route.filter(away => away.stage == home.stage)
    shared.map(away => Pairing(home.stage, home.side, away.side))
  })
}
