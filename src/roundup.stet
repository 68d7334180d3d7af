// Puts the roundup together.
part roundup_spec, proofs/roundup

import time
import unicode
import ./backlog
import ./competition { Competition, League, Match, Stage, has_distinct_ids }
import ./fan { Fan }
import ./reveals { between, revealed_by }
import ./screen { DatedScores, Results, agree_where_open, lacks_only_late_rows }
import ./view { Status, View }
import ./wording { are_match_cells, starts_with_table }

// `reported` is the results that the last roundup could show, so the rest are new. `forgotten` has
// the ids of any of those that have been forgotten since. With `is_full`, the roundup has what's
// old too, and every fixture.
pub data Occasion {
  today: time.Date,
  reported: Results = Map(),
  forgotten: Set<Text> = Set(),
  is_full: Bool = false,
}

// `reported` is for the next roundup's Occasion.
pub data Roundup { text: Text, reported: Results }

pub fn make(
  competition: Competition,
  fan: Fan,
  results: DatedScores,
  occasion: Occasion,
) -> Roundup {
  spec view = View { competition, statuses: screen.screen(competition, fan, results) }

  // The text has each new result that's let out, with its teams and its score.
  claim prints_results(result.text, view, occasion)

  // It has the viewing order, with a row for each of its matches in turn.
  claim prints_backlog(
    result.text,
    view,
    backlog.viewing_order(competition, view.statuses, occasion.today),
  )

  // It has the table of each league that has news, and the printed figures add up.
  claim prints_tables(result.text, view, competition.stages, occasion)

  // Only a result that's let out is noted as reported, so one that's hidden will still be new.
  claim are_all_shown(result.reported, view)

  // Each one that's let out is noted, so it won't be new again.
  claim has_all_shown(result.reported, view, competition.matches)

  from_statuses(competition, screen.screen(competition, fan, results), occasion)
}

fn from_statuses(competition: Competition, statuses: [Status], occasion: Occasion) -> Roundup {
  spec seen = View { competition, statuses }
  claim prints_results(result.text, seen, occasion)
  claim prints_backlog(
    result.text,
    seen,
    backlog.viewing_order(competition, statuses, occasion.today),
  )
  claim prints_tables(result.text, seen, competition.stages, occasion)
  claim are_all_shown(result.reported, seen)
  claim has_all_shown(result.reported, seen, competition.matches)

  view = View { competition, statuses }
  order = backlog.viewing_order(competition, statuses, occasion.today)
  sections = [
    "{competition.title}, as of {wording.date(occasion.today)}\n",
    results_section(view, occasion),
    ties_section(view, occasion),
    table_sections(view, occasion),
    backlog_section(view, order),
    waiting_section(view, occasion.today),
    fixtures_section(view, order, occasion),
  ]

  var reported = Results()
  for at, fixture in competition.matches {
    if view.score(at) is some(score) { reported[fixture.id] = score }
  }

  Roundup { text: sections.join(""), reported }
}

// A section with nothing in it is left out.
fn section(heading: Str, body: Str) -> Text {
  claim has_section(result, heading, body)

  if body.is_empty() { return "" }

  lines = body.lines()
  indented = lines.map(line => "  {line}\n")
  proof joining_indents(lines, indented)
  "\n{heading}\n" + indented.join("")
}

fn listing(heading: Str, rows: [List<Text>]) -> Text {
  section(heading, unicode.format_table(rows, []))
}

// Returns the matches that pass a test, in the order that they're played.
fn matches_where(view: View, is_wanted: fn(Size) -> Bool) -> List<Size> {
  between(0, view.statuses.size)
    .filter(is_wanted)
    .sorted_by(at => view.competition.matches[at].kickoff.instant())
}

fn has_changed(view: View, at: Size, occasion: Occasion) -> Bool {
  id = view.competition.matches[at].id
  occasion.forgotten.has(id) or view.score(at) != occasion.reported.get(id)
}

fn has_news(view: View, stage_index: Size, occasion: Occasion) -> Bool {
  claim result == is_worth_printing(view, view.competition.stages[stage_index], occasion)

  stage = view.competition.stages[stage_index]
  occasion.is_full or between(stage.first, stage.end).any(at => has_changed(view, at, occasion))
}

fn results_section(view: View, occasion: Occasion) -> Text {
  claim prints_results(result, view, occasion)

  shown = matches_where(view, at => {
    view.score(at) is not none and (occasion.is_full or has_changed(view, at, occasion))
  })

  if shown.is_empty() { return "\nNo new results to show.\n" }

  rows = shown.map(at => result_cells(view, at, occasion))
  prove are_result_rows(rows, shown, view, occasion)
  listing(if occasion.is_full { "Results" } else { "New results" }, rows)
}

fn result_cells(view: View, at: Size, occasion: Occasion) -> List<Text> {
  claim starts_with_match(result, view, at)

  var cells = wording.match_cells(view, at)
  id = view.competition.matches[at].id
  if has_changed(view, at, occasion)
      and occasion.reported.has(id)
      and not occasion.forgotten.has(id) {
    cells.push("(corrected)")
  }

  cells
}

fn ties_section(view: View, occasion: Occasion) -> Text {
  var body = ""
  for index, stage in view.competition.stages {
    :tie(tie) = stage.format else continue
    if view.score(stage.first) is not none and has_news(view, index, occasion) {
      body.add(wording.tie_line(view, index, tie))
    }
  }

  section("Ties", body)
}

fn table_sections(view: View, occasion: Occasion) -> Text {
  claim prints_tables(result, view, view.competition.stages, occasion)

  var text = ""
  for index, stage in view.competition.stages {
    invariant prints_tables(text, view, view.competition.stages[..index], occasion)

    :league(league) = stage.format else continue
    if not has_news(view, index, occasion) { continue }

    var body = wording.table_lines(view, index, league)
    left_out = between(stage.first, stage.end).count(at => {
      view.score(at) is none and view.competition.matches[at].kickoff.date <= occasion.today
    })

    if left_out > 0 {
      body.add("Leaves out {left_out.with_noun("match", "matches")} so far.\n")
    }

    text.add(section(stage.name, body))
  }

  text
}

fn backlog_section(view: View, order: [Size]) -> Text {
  claim prints_backlog(result, view, order)

  if order.is_empty() { return "\nNothing to catch up on.\n" }

  var rows = List<List<Text>>()
  for turn, at in order {
    invariant are_backlog_rows(rows, view, order[..turn])

    rows.push(["{turn + 1}."] + wording.match_cells(view, at))
  }

  section("Watch in this order", unicode.format_table(rows, [:right]))
}

// Lists the past matches that the fan isn't saving, but whose results can't be shown yet.
fn waiting_section(view: View, today: time.Date) -> Text {
  waiting = matches_where(view, at => {
    view.statuses[at] is :held | :awaited and view.competition.matches[at].kickoff.date <= today
  })

  listing("Waiting", waiting.map(at => wording.match_cells(view, at) + [reason_to_wait(view, at)]))
}

fn reason_to_wait(view: View, at: Size) -> Text {
  if view.statuses[at] is :awaited { return "no result yet" }

  unsettled =
    revealed_by(view.competition, at).filter(other => not view.statuses[other].is_settled())
  ids = Set.of(unsettled.sorted()).keys().map(other => view.competition.matches[other].id)
  more = if ids.size > ids_to_name { " and {ids.size - ids_to_name} more" } else { "" }
  "would reveal {ids.first_items(ids_to_name).join(", ")}{more}"
}

const ids_to_name = 3

// The week starts at the next fixture, so that there's something to show during a break.
fn fixtures_section(view: View, order: [Size], occasion: Occasion) -> Text {
  in_backlog = Set.of(order)
  matches = view.competition.matches[..]
  upcoming = matches_where(view, at => {
    matches[at].kickoff.date > occasion.today
      and not view.statuses[at].is_settled()
      and not in_backlog.has(at)
  })

  next = upcoming.first() else return ""
  listed = upcoming.filter(at => {
    occasion.is_full or time.days_between(matches[next].kickoff.date, matches[at].kickoff.date) < 7
  })

  listing("Coming up", listed.map(at => wording.match_cells(view, at)))
}
