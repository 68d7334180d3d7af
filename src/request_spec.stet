// What a request has to do to the fan's marks and teams. The claims on `apply` are in these terms.
part of request

// The fan typed this id, in either case, to give it this mark.
spec fn gives_mark(marks: [(Text, Mark)], id: Str, mark: Mark) -> Bool {
  any given in marks {
    given.0.lower_ascii() == id.lower_ascii() and given.1 == mark
  }
}

spec fn names_id(marks: [(Text, Mark)], id: Str) -> Bool {
  any given in marks { given.0.lower_ascii() == id.lower_ascii() }
}

spec fn lets_go(marks: [(Text, Mark)], id: Str) -> Bool {
  gives_mark(marks, id, :watched) or gives_mark(marks, id, :given_up)
}

spec fn is_done_with(fan: Fan, id: Str) -> Bool { fan.marks.get(id) is some(:watched | :given_up) }

spec fn is_done_in_time(fan: Fan, matches: [Match]) -> Bool {
  every fixture in matches {
    if is_done_with(fan, fixture.id) {
      fan.last_days.get(fixture.id) is some(day) and fixture.kickoff.date <= day
    }
  }
}

spec fn has_saved(fan: Fan, competition: Competition, typed: Str) -> Bool {
  any fixture in competition.matches {
    fixture.id.lower_ascii() == typed.lower_ascii() and fan.marks.get(fixture.id) == :saved
  }
}

spec fn is_dated_by(competition: Competition, id: Str, last_day: time.Date) -> Bool {
  any fixture in competition.matches { fixture.id == id and fixture.kickoff.date <= last_day }
}

spec fn names_team(typed: [Text], team: Str) -> Bool {
  any name in typed { spelling_key(name) == spelling_key(team) }
}

// A match keeps its mark and its last day, or else the fan was done with it and now it has no mark.
spec fn keeps_or_drops(fan: Fan, before: Fan, id: Str) -> Bool {
  if is_done_with(before, id) and not fan.marks.has(id) { return true }
  fan.marks.get(id) == before.marks.get(id) and fan.last_days.get(id) == before.last_days.get(id)
}
