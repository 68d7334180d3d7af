// Which rows have to be left for a rival. The claims on `Calendar` are in these terms.
part of rivals

pub spec fn days_from(fixture: Match, day: Int) -> Int {
  (day - fixture.kickoff.date.day_number()).abs()
}

// A match that can't be told apart from another has no day. For any other, a row on its own date is
// its own. So is one within two days, unless a rival is too.
pub spec fn is_day_for(view: View, at: Size, day: Int) -> Bool {
  fixture = view.competition.matches.get(at) else return false
  is_distinct(view.competition, at)
    and (days_from(fixture, day) == 0
      or (days_from(fixture, day) <= 2 and not has_rival(view, fixture, day)))
}

spec fn is_distinct(competition: Competition, at: Size) -> Bool {
  indistinct_matches(competition) returns _ and not indistinct_matches(competition).has(at)
}

spec fn has_rival(view: View, fixture: Match, day: Int) -> Bool {
  any rival in view.competition.matches {
    is_rival_in_stage(fixture, rival, day)
      or is_later_rival(view.competition, fixture, rival, day)
      or is_earlier_rival(view, fixture, rival, day)
  }
}

spec fn is_rival_in_stage(fixture: Match, rival: Match, day: Int) -> Bool {
  meets_again(fixture, rival) and days_from(rival, day) <= 2
}

spec fn is_later_rival(competition: Competition, fixture: Match, rival: Match, day: Int) -> Bool {
  may_be_rematch(competition, rival, fixture.stage) and days_from(rival, day) <= 2
}

spec fn is_earlier_rival(view: View, fixture: Match, rival: Match, day: Int) -> Bool {
  were_paired(view, fixture, pairing_of(rival)) and days_from(rival, day) <= 2
}

// The two are between the same sides of one stage, on different days.
pub spec fn meets_again(one: Match, other: Match) -> Bool {
  one.stage == other.stage
    and one.day() != other.day()
    and ((one.home == other.home and one.away == other.away)
      or (one.home == other.away and one.away == other.home))
}

// The match's two teams were these sides of an earlier stage.
spec fn were_paired(view: View, fixture: Match, pairing: Pairing) -> Bool {
  sides = view.competition.stages.get(fixture.stage)?.sides else return false
  home = sides.get(fixture.home) else return false
  away = sides.get(fixture.away) else return false
  low = Visit { stage: pairing.stage, side: pairing.low }
  high = Visit { stage: pairing.stage, side: pairing.high }
  pairing.low <= pairing.high
    and ((came_through(view, home, low) and came_through(view, away, high))
      or (came_through(view, home, high) and came_through(view, away, low)))
}

spec fn may_be_rematch(competition: Competition, fixture: Match, stage: Int) -> Bool {
  sides = competition.stages.get(fixture.stage)?.sides else return false
  home = sides.get(fixture.home) else return false
  away = sides.get(fixture.away) else return false
  comes_by_way_of(competition, home, stage) and comes_by_way_of(competition, away, stage)
}

pub spec fn Calendar.is_of(self, competition: Competition) -> Bool {
  lists_meetings(@meetings, competition.matches)
    and lists_rematches(@rematches, competition, competition.matches.size)
    and every at: Size { @indistinct.has(at) == not is_distinct(competition, at) }
}

spec fn lists_meetings(meetings: Set<(Int, Pairing)>, matches: [Match]) -> Bool {
  (every key in meetings {
    any fixture in matches { key == (fixture.day(), pairing_of(fixture)) }
  }) and every fixture in matches { meetings.has((fixture.day(), pairing_of(fixture))) }
}

spec fn lists_rematches(rematches: Set<(Int, Size)>, competition: Competition, count: Int) -> Bool {
  every key: (Int, Size) {
    rematches.has(key) == any at, fixture in competition.matches {
      at < count and fixture.day() == key.0 and may_be_rematch(competition, fixture, key.1)
    }
  }
}
