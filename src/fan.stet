// What the fan has told us, and which matches that protects.
import time

pub type Mark = watched | given_up | saved

// For each match that the fan is done with, `last_days` has the latest day that they could have
// meant it to be on.
pub data Fan {
  marks: Map<Text, Mark> = Map(),
  following: List<Text> = [],
  last_days: Map<Text, time.Date> = Map(),
}

// A team is none if the fan may not know who it is yet. It could be one that they follow, and
// saying whether it is would give that away, so its match is protected either way.
pub fn Fan.protects(self, id: Str, home: Text?, away: Text?) -> Bool {
  if @marks.get(id) is some(mark) { return mark == :saved }
  (some(home_team), some(away_team)) = (home, away) else return true
  @following.is_empty() or @following.has(home_team) or @following.has(away_team)
}

test "a fan who follows nobody is protected from every match that has no mark" {
  fan = Fan { marks: Map.of_pairs([("A1", Mark.watched), ("A2", Mark.given_up)]) }
  expect not fan.protects(each("A1", "A2"), "Ashford", none)
  expect fan.protects("A3", "Ashford", "Brill")
}

test "following a team protects only its matches, those that it may be in, and those that are saved" {
  fan = Fan { marks: Map.of_pairs([("A2", Mark.saved)]), following: ["Ashford"] }
  expect fan.protects("A1", "Ashford", "Brill") and fan.protects("A1", "Brill", "Ashford")
  expect fan.protects("A1", "Brill", none) and fan.protects("A2", "Brill", "Cowes")
  expect not fan.protects("A1", "Brill", "Cowes")
}
