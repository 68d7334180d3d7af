// What the fan has told us, and which matches that protects.
import time
import ./competition { Match }

pub type Mark = watched | given_up | saved

// For each match that the fan is done with, `last_days` has the latest day that they could have
// meant it to be on. `once_saved` has the matches that were saved until the fan gave up on them.
// Change those two and `marks` only by the methods here, which keep them in step.
pub data Fan {
  marks: Map<Text, Mark> = Map(),
  following: List<Text> = [],
  last_days: Map<Text, time.Date> = Map(),
  once_saved: Set<Text> = Set(),
}

// Gives a match the mark that the fan named it for today.
pub fn Fan.set_mark(edit self, fixture: Match, mark: Mark, today: time.Date) {
  id = fixture.id
  if mark != :given_up {
    _ = @once_saved.swap_remove(id)
  } else if @marks.get(id) == :saved {
    _ = @once_saved.add(id)
  }

  @marks[id] = mark
  if mark == :saved {
    _ = @last_days.swap_remove(id)
  } else {
    @last_days[id] = fixture.last_day_meant(today)
  }
}

// A match that has a mark keeps it, so one that's saved stays saved.
pub fn Fan.give_up_through(edit self, id: Str, last_day: time.Date) {
  if not @marks.has(id) {
    @marks[id] = :given_up
    @last_days[id] = last_day
  } else if @last_days.get(id) is some(day) and day < last_day {
    @last_days[id] = last_day
  }
}

// The first version's memory kept no last days, so its marks count as named today.
pub fn Fan.date_older_marks(edit self, matches: [Match], today: time.Date) {
  claim every id: Text {
    @last_days.get(id) == (old @last_days).get(id)
      or (@marks.has(id) and not (old @last_days).has(id))
  }

  for fixture in matches {
    if @is_done_with(fixture.id) and not @last_days.has(fixture.id) {
      @last_days[fixture.id] = fixture.last_day_meant(today)
    }
  }
}

pub fn Fan.forget_mark(edit self, id: Str) {
  _ = @marks.swap_remove(id)
  _ = @last_days.swap_remove(id)
  _ = @once_saved.swap_remove(id)
}

fn Fan.is_done_with(self, id: Str) -> Bool { @marks.get(id) is some(:watched | :given_up) }

// Says whether the fan could have meant a match to be played as late as this.
fn Fan.meant_day(self, id: Str, day: time.Date) -> Bool {
  @last_days.get(id) is some(last_day) and day <= last_day
}

// A match that has moved past its last day isn't the one that the fan was done with.
pub fn Fan.is_postponed(self, fixture: Match) -> Bool {
  @is_done_with(fixture.id) and not @meant_day(fixture.id, fixture.kickoff.date)
}

pub fn Fan.protects(self, id: Str, home: Text?, away: Text?) -> Bool {
  if @marks.get(id) is some(mark) { mark == :saved } else { @may_follow(home, away) }
}

// Says whether a match would be protected, had the fan not given up on it.
pub fn Fan.would_protect(self, id: Str, home: Text?, away: Text?) -> Bool {
  @once_saved.has(id) or @may_follow(home, away)
}

// Says whether the fan gave up on a match, but didn't mean one that was played as late as this.
pub fn Fan.gave_up_before(self, id: Str, played: time.Date) -> Bool {
  @marks.get(id) == :given_up and not @meant_day(id, played)
}

// A team is none if the fan may not know who it is yet. It could be one that they follow, and
// saying whether it is would give that away, so its match is protected either way.
fn Fan.may_follow(self, home: Text?, away: Text?) -> Bool {
  (some(home_team), some(away_team)) = (home, away) else return true
  @following.is_empty() or @following.has(home_team) or @following.has(away_team)
}

test "a fan who follows nobody is protected from every match that has no mark" {
  fan = Fan { marks: Map.of_pairs([("A1", Mark.watched), ("A2", Mark.given_up)]) }
  expect not fan.protects(each("A1", "A2"), "Ashford", none)
  expect fan.protects("A3", "Ashford", "Brill")
}

test "following a team protects only its matches, those that it may be in, and those that are saved" {
  fan = Fan { marks: Map.of_pairs([("A2", Mark.saved)]), following: ["Ashford"] }
  expect fan.protects("A1", "Ashford", "Brill") and fan.protects("A1", "Brill", "Ashford")
  expect fan.protects("A1", "Brill", none) and fan.protects("A2", "Brill", "Cowes")
  expect not fan.protects("A1", "Brill", "Cowes")
}
