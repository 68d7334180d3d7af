// Puts the roundup together.
import time
import unicode
import ./backlog
import ./competition { Competition, League, Stage, has_distinct_ids }
import ./fan { Fan }
import ./reveals { between, revealed_by }
import ./screen { Results, agree_where_open }
import ./view { Status, View }
import ./wording { are_match_cells, starts_with_table }

// `reported` is the results that the last roundup could show, so the rest are new. With `is_full`,
// the roundup has what's old too, and every fixture.
pub data Occasion { today: time.Date, reported: Results = Map(), is_full: Bool = false }

// `reported` is for the next roundup's Occasion.
pub data Roundup { text: Text, reported: Results }

// The text has this heading on a line of its own, and then each line of the body, indented.
spec fn has_section(text: [u8], heading: Str, body: Str) -> Bool {
  body.size == 0
    or (body.lines() returns _
      and text.contains("\n{heading}\n".bytes + body.lines().flat_map(line => "  {line}\n".bytes)))
}

// The rows are numbered from 1, and each has the match that's next in the order.
spec fn are_backlog_rows(rows: [List<Text>], view: View, order: [Size]) -> Bool {
  rows.size == order.size and every turn, row in rows {
    row.size > 0 and row[0] == "{turn + 1}." and are_match_cells(row[1..], view, order[turn])
  }
}

spec fn prints_backlog(text: [u8], view: View, order: [Size]) -> Bool {
  order.size == 0 or any rows: List<List<Text>> {
    are_backlog_rows(rows, view, order)
      and unicode.format_table(rows, [:right]) returns _
      and has_section(text, "Watch in this order", unicode.format_table(rows, [:right]))
  }
}

// The match has a result to show that the last roundup didn't, or has lost one that it did.
spec fn is_news(view: View, at: Int, occasion: Occasion) -> Bool {
  fixture = view.competition.matches.get(at) else return false
  if view.statuses.get(at) is some(:shown(score)) {
    occasion.reported.get(fixture.id) != score
  } else {
    occasion.reported.has(fixture.id)
  }
}

spec fn is_to_report(view: View, at: Int, occasion: Occasion) -> Bool {
  view.statuses.get(at) is some(:shown(_)) and (occasion.is_full or is_news(view, at, occasion))
}

// There's a row for each result that's to be reported, and no other. A row may end with a note.
spec fn are_result_rows(
  rows: [List<Text>],
  listed: [Size],
  view: View,
  occasion: Occasion,
) -> Bool {
  rows.size == listed.size
    and (every at in 0..view.statuses.size {
      if is_to_report(view, at, occasion) { listed.has(at) }
    })
    and every turn, at in listed {
      is_to_report(view, at, occasion) and starts_with_match(rows[turn], view, at)
    }
}

spec fn starts_with_match(row: [Text], view: View, at: Int) -> Bool {
  row.size >= 4 and are_match_cells(row[..4], view, at)
}

spec fn prints_results(text: [u8], view: View, occasion: Occasion) -> Bool {
  heading = if occasion.is_full { "Results" } else { "New results" }
  (every at in 0..view.statuses.size { not is_to_report(view, at, occasion) })
    or any rows: List<List<Text>> {
      (any listed: List<Size> { are_result_rows(rows, listed, view, occasion) })
        and unicode.format_table(rows, []) returns _
        and has_section(text, heading, unicode.format_table(rows, []))
    }
}

spec fn prints_table(text: [u8], view: View, stage: Stage, league: League) -> Bool {
  any body: Text {
    starts_with_table(body, view, stage, league) and has_section(text, stage.name, body)
  }
}

spec fn is_worth_printing(view: View, stage: Stage, occasion: Occasion) -> Bool {
  occasion.is_full or any at in stage.first..stage.end { is_news(view, at, occasion) }
}

spec fn prints_tables(text: [u8], view: View, stages: [Stage], occasion: Occasion) -> Bool {
  every stage in stages {
    if stage.format is :league(league) and is_worth_printing(view, stage, occasion) {
      prints_table(text, view, stage, league)
    }
  }
}

spec fn are_all_shown(results: Results, view: View) -> Bool {
  every id, score in results {
    any at, fixture in view.competition.matches {
      fixture.id == id and view.statuses.get(at) is some(:shown(seen)) and seen == score
    }
  }
}

pub fn make(competition: Competition, fan: Fan, results: Results, occasion: Occasion) -> Roundup {
  spec view = View { competition, statuses: screen.screen(competition, fan, results) }

  // The text has each new result that's let out, with its teams and its score.
  claim prints_results(result.text, view, occasion)

  // It has the viewing order, with a row for each of its matches in turn.
  claim prints_backlog(
    result.text,
    view,
    backlog.viewing_order(competition, view.statuses, occasion.today),
  )

  // It has the table of each league that has news, and the printed figures add up.
  claim prints_tables(result.text, view, competition.stages, occasion)

  // Only a result that's let out is noted as reported, so one that's hidden will still be new.
  claim are_all_shown(result.reported, view)

  from_statuses(competition, screen.screen(competition, fan, results), occasion)
}

// The roundup is the same whichever way the closed matches ended, and so is what it leaves for the
// next one.
pub proof fn gives_nothing_away(
  competition: Competition,
  fan: Fan,
  one: Results,
  other: Results,
  occasion: Occasion,
) {
  claim if screen.screen(competition, fan, one) returns statuses
      and make(competition, fan, one, occasion) returns first
      and make(competition, fan, other, occasion) returns second {
    if agree_where_open(competition, statuses, one, other) { identical(first, second) }
  }

  screen.closed_results_change_nothing(competition, fan, one, other)
}

// The same, in the spec's own words: only protected matches differ between the two sets of results.
pub proof fn protected_results_change_nothing(
  competition: Competition,
  fan: Fan,
  one: Results,
  other: Results,
  occasion: Occasion,
) {
  require has_distinct_ids(competition.matches)
  claim if screen.screen(competition, fan, one) returns statuses
      and make(competition, fan, one, occasion) returns first
      and make(competition, fan, other, occasion) returns second {
    if every id: Text {
      one.get(id) == other.get(id) or is_protected(competition, statuses, id)
    } {
      first.text == second.text
    }
  }

  gives_nothing_away(competition, fan, one, other, occasion)
}

spec fn is_protected(competition: Competition, statuses: [Status], id: Str) -> Bool {
  any at, fixture in competition.matches {
    fixture.id == id and statuses.get(at) is some(:protected)
  }
}

fn from_statuses(competition: Competition, statuses: [Status], occasion: Occasion) -> Roundup {
  spec seen = View { competition, statuses }
  claim prints_results(result.text, seen, occasion)
  claim prints_backlog(
    result.text,
    seen,
    backlog.viewing_order(competition, statuses, occasion.today),
  )
  claim prints_tables(result.text, seen, competition.stages, occasion)
  claim are_all_shown(result.reported, seen)

  view = View { competition, statuses }
  order = backlog.viewing_order(competition, statuses, occasion.today)
  sections = [
    "{competition.title}, as of {wording.date(occasion.today)}\n",
    results_section(view, occasion),
    ties_section(view, occasion),
    table_sections(view, occasion),
    backlog_section(view, order),
    waiting_section(view, occasion.today),
    fixtures_section(view, order, occasion),
  ]

  var reported = Results()
  for at, fixture in competition.matches {
    if view.score(at) is some(score) { reported[fixture.id] = score }
  }

  Roundup { text: sections.join(""), reported }
}

// A section with nothing in it is left out.
fn section(heading: Str, body: Str) -> Text {
  claim has_section(result, heading, body)

  if body.is_empty() { return "" }

  lines = body.lines()
  indented = lines.map(line => "  {line}\n")
  proof joining_indents(lines, indented)
  "\n{heading}\n" + indented.join("")
}

proof fn joining_indents(lines: [Str], indented: [Text]) {
  require indented.size == lines.size, every at, line in lines { indented[at] == "  {line}\n" }
  claim indented.join("") == lines.flat_map(line => "  {line}\n".bytes)

  if lines.size > 0 {
    joining_indents(lines[..lines.size - 1], indented[..lines.size - 1])
  }
}

fn listing(heading: Str, rows: [List<Text>]) -> Text {
  section(heading, unicode.format_table(rows, []))
}

// Returns the matches that pass a test, in the order that they're played.
fn matches_where(view: View, is_wanted: fn(Size) -> Bool) -> List<Size> {
  between(0, view.statuses.size)
    .filter(is_wanted)
    .sorted_by(at => view.competition.matches[at].kickoff.instant())
}

fn has_changed(view: View, at: Size, occasion: Occasion) -> Bool {
  view.score(at) != occasion.reported.get(view.competition.matches[at].id)
}

fn has_news(view: View, stage_index: Size, occasion: Occasion) -> Bool {
  claim result == is_worth_printing(view, view.competition.stages[stage_index], occasion)

  stage = view.competition.stages[stage_index]
  occasion.is_full or between(stage.first, stage.end).any(at => has_changed(view, at, occasion))
}

fn results_section(view: View, occasion: Occasion) -> Text {
  claim prints_results(result, view, occasion)

  shown = matches_where(view, at => {
    view.score(at) is not none and (occasion.is_full or has_changed(view, at, occasion))
  })

  if shown.is_empty() { return "\nNo new results to show.\n" }

  rows = shown.map(at => result_cells(view, at, occasion))
  prove are_result_rows(rows, shown, view, occasion)
  listing(if occasion.is_full { "Results" } else { "New results" }, rows)
}

fn result_cells(view: View, at: Size, occasion: Occasion) -> List<Text> {
  claim starts_with_match(result, view, at)

  var cells = wording.match_cells(view, at)
  if has_changed(view, at, occasion) and occasion.reported.has(view.competition.matches[at].id) {
    cells.push("(corrected)")
  }

  cells
}

fn ties_section(view: View, occasion: Occasion) -> Text {
  var body = ""
  for index, stage in view.competition.stages {
    :tie(tie) = stage.format else continue
    if view.score(stage.first) is not none and has_news(view, index, occasion) {
      body.add(wording.tie_line(view, index, tie))
    }
  }

  section("Ties", body)
}

fn table_sections(view: View, occasion: Occasion) -> Text {
  claim prints_tables(result, view, view.competition.stages, occasion)

  var text = ""
  for index, stage in view.competition.stages {
    invariant prints_tables(text, view, view.competition.stages[..index], occasion)

    :league(league) = stage.format else continue
    if not has_news(view, index, occasion) { continue }

    var body = wording.table_lines(view, index, league)
    left_out = between(stage.first, stage.end).count(at => {
      view.score(at) is none and view.competition.matches[at].kickoff.date <= occasion.today
    })

    if left_out > 0 {
      body.add("Leaves out {left_out.with_noun("match", "matches")} so far.\n")
    }

    text.add(section(stage.name, body))
  }

  text
}

fn backlog_section(view: View, order: [Size]) -> Text {
  claim prints_backlog(result, view, order)

  if order.is_empty() { return "\nNothing to catch up on.\n" }

  var rows = List<List<Text>>()
  for turn, at in order {
    invariant are_backlog_rows(rows, view, order[..turn])

    rows.push(["{turn + 1}."] + wording.match_cells(view, at))
  }

  section("Watch in this order", unicode.format_table(rows, [:right]))
}

// Lists the past matches that the fan isn't saving, but whose results can't be shown yet.
fn waiting_section(view: View, today: time.Date) -> Text {
  waiting = matches_where(view, at => {
    view.statuses[at] is :held | :awaited and view.competition.matches[at].kickoff.date <= today
  })

  listing("Waiting", waiting.map(at => wording.match_cells(view, at) + [reason_to_wait(view, at)]))
}

fn reason_to_wait(view: View, at: Size) -> Text {
  if view.statuses[at] is :awaited { return "no result yet" }

  unsettled =
    revealed_by(view.competition, at).filter(other => not view.statuses[other].is_settled())
  ids = Set.of(unsettled.sorted()).keys().map(other => view.competition.matches[other].id)
  more = if ids.size > ids_to_name { " and {ids.size - ids_to_name} more" } else { "" }
  "would reveal {ids.first_items(ids_to_name).join(", ")}{more}"
}

const ids_to_name = 3

// The week starts at the next fixture, so that there's something to show during a break.
fn fixtures_section(view: View, order: [Size], occasion: Occasion) -> Text {
  in_backlog = Set.of(order)
  matches = view.competition.matches[..]
  upcoming = matches_where(view, at => {
    matches[at].kickoff.date > occasion.today
      and not view.statuses[at].is_settled()
      and not in_backlog.has(at)
  })

  next = upcoming.first() else return ""
  listed = upcoming.filter(at => {
    occasion.is_full or time.days_between(matches[next].kickoff.date, matches[at].kickoff.date) < 7
  })

  listing("Coming up", listed.map(at => wording.match_cells(view, at)))
}
