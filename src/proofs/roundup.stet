// Why the roundup is the same however the closed matches ended.
part of roundup

// The roundup is the same whichever way the closed matches ended, and so is what it leaves for the
// next one.
pub proof fn gives_nothing_away(
  competition: Competition,
  fan: Fan,
  one: DatedScores,
  other: DatedScores,
  occasion: Occasion,
) {
  claim if screen.screen(competition, fan, one) returns statuses
      and make(competition, fan, one, occasion) returns first
      and make(competition, fan, other, occasion) returns second {
    if agree_where_open(competition, statuses, one, other) { identical(first, second) }
  }

  screen.closed_results_change_nothing(competition, fan, one, other)
}

// The same, in the spec's own words: only protected matches differ between the two sets of results.
pub proof fn protected_results_change_nothing(
  competition: Competition,
  fan: Fan,
  one: DatedScores,
  other: DatedScores,
  occasion: Occasion,
) {
  require has_distinct_ids(competition.matches)
  claim if screen.screen(competition, fan, one) returns statuses
      and make(competition, fan, one, occasion) returns first
      and make(competition, fan, other, occasion) returns second {
    if every id: Text {
      one.get(id) == other.get(id) or is_protected(competition, statuses, id)
    } {
      first.text == second.text
    }
  }

  gives_nothing_away(competition, fan, one, other, occasion)
}

// A row that's dated after the days that the fan gave up on might as well not have come in.
pub proof fn late_rows_change_nothing(
  competition: Competition,
  fan: Fan,
  one: DatedScores,
  other: DatedScores,
  occasion: Occasion,
) {
  claim if screen.screen(competition, fan, one) returns statuses
      and make(competition, fan, one, occasion) returns first
      and make(competition, fan, other, occasion) returns second {
    if lacks_only_late_rows(competition, fan, statuses, one, other) { identical(first, second) }
  }

  screen.late_rows_change_no_status(competition, fan, one, other)
}

spec fn is_protected(competition: Competition, statuses: [Status], id: Str) -> Bool {
  any at, fixture in competition.matches {
    fixture.id == id and statuses.get(at) is some(:protected)
  }
}

proof fn joining_indents(lines: [Str], indented: [Text]) {
  require indented.size == lines.size, every at, line in lines { indented[at] == "  {line}\n" }
  claim indented.join("") == lines.flat_map(line => "  {line}\n".bytes)

  if lines.size > 0 {
    joining_indents(lines[..lines.size - 1], indented[..lines.size - 1])
  }
}
