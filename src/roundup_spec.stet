// What a roundup's text has to have in it. The claims on `make` are in these terms.
part of roundup

// The text has this heading on a line of its own, and then each line of the body, indented.
spec fn has_section(text: [u8], heading: Str, body: Str) -> Bool {
  body.size == 0
    or (body.lines() returns _
      and text.contains("\n{heading}\n".bytes + body.lines().flat_map(line => "  {line}\n".bytes)))
}

// The rows are numbered from 1, and each has the match that's next in the order.
spec fn are_backlog_rows(rows: [List<Text>], view: View, order: [Size]) -> Bool {
  rows.size == order.size and every turn, row in rows {
    row.size > 0 and row[0] == "{turn + 1}." and are_match_cells(row[1..], view, order[turn])
  }
}

spec fn prints_backlog(text: [u8], view: View, order: [Size]) -> Bool {
  order.size == 0 or any rows: List<List<Text>> {
    are_backlog_rows(rows, view, order)
      and unicode.format_table(rows, [:right]) returns _
      and has_section(text, "Watch in this order", unicode.format_table(rows, [:right]))
  }
}

// The match has a result to show that the last roundup didn't, or has lost one that it did.
spec fn is_news(view: View, at: Int, occasion: Occasion) -> Bool {
  fixture = view.competition.matches.get(at) else return false
  if occasion.forgotten.has(fixture.id) { return true }
  if view.statuses.get(at) is some(:shown(score)) {
    occasion.reported.get(fixture.id) != score
  } else {
    occasion.reported.has(fixture.id)
  }
}

spec fn is_to_report(view: View, at: Int, occasion: Occasion) -> Bool {
  view.statuses.get(at) is some(:shown(_)) and (occasion.is_full or is_news(view, at, occasion))
}

// There's a row for each result that's to be reported, and no other. A row may end with a note.
spec fn are_result_rows(
  rows: [List<Text>],
  listed: [Size],
  view: View,
  occasion: Occasion,
) -> Bool {
  rows.size == listed.size
    and (every at in 0..view.statuses.size {
      if is_to_report(view, at, occasion) { listed.has(at) }
    })
    and every turn, at in listed {
      is_to_report(view, at, occasion) and starts_with_match(rows[turn], view, at)
    }
}

spec fn starts_with_match(row: [Text], view: View, at: Int) -> Bool {
  row.size >= 4 and are_match_cells(row[..4], view, at)
}

spec fn prints_results(text: [u8], view: View, occasion: Occasion) -> Bool {
  heading = if occasion.is_full { "Results" } else { "New results" }
  (every at in 0..view.statuses.size { not is_to_report(view, at, occasion) })
    or any rows: List<List<Text>> {
      (any listed: List<Size> { are_result_rows(rows, listed, view, occasion) })
        and unicode.format_table(rows, []) returns _
        and has_section(text, heading, unicode.format_table(rows, []))
    }
}

spec fn prints_table(text: [u8], view: View, stage: Stage, league: League) -> Bool {
  any body: Text {
    starts_with_table(body, view, stage, league) and has_section(text, stage.name, body)
  }
}

spec fn is_worth_printing(view: View, stage: Stage, occasion: Occasion) -> Bool {
  occasion.is_full or any at in stage.first..stage.end { is_news(view, at, occasion) }
}

spec fn prints_tables(text: [u8], view: View, stages: [Stage], occasion: Occasion) -> Bool {
  every stage in stages {
    if stage.format is :league(league) and is_worth_printing(view, stage, occasion) {
      prints_table(text, view, stage, league)
    }
  }
}

spec fn are_all_shown(results: Results, view: View) -> Bool {
  every id, score in results {
    any at, fixture in view.competition.matches {
      fixture.id == id and view.statuses.get(at) is some(:shown(seen)) and seen == score
    }
  }
}

spec fn has_all_shown(results: Results, view: View, matches: [Match]) -> Bool {
  every at, fixture in matches {
    if view.statuses.get(at) is some(:shown(_)) { results.has(fixture.id) }
  }
}
