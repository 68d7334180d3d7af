// The lines that describe a match, a tie or a table. They're made from a view, so they're all safe.
import time
import unicode { Align }
import ./competition { Kickoff, League, Stage }
import ./knockout { Tie }
import ./ranking { count_above }
import ./score { Score }
import ./standings { TableRow, adds_up, is_in_order }
import ./view { Status, View, is_called, shown_contest }

pub fn date(day: time.Date) -> Text {
  "{["Mon", "Tue", "Wed", "Thu", "Fri", "Sat", "Sun"][day.weekday() - 1]} {day}"
}

fn kickoff(start: Kickoff) -> Text {
  clock = start.time else return date(start.date)
  "{date(start.date)} {clock.hour.zero_pad(2)}:{clock.minute.zero_pad(2)}"
}

table round(tie: Tie, index: Size) -> Text {
  :single                  | _ => ""
  :replay                  | 0 => ""
  :replay                  | _ => ", replay"
  :two_legs or :away_goals | 0 => ", first leg"
  :two_legs or :away_goals | _ => ", second leg"
  :series                  | _ => ", game {index + 1}"
}

// These cells have the match's id and its sides, with its score between them only if that's shown.
pub spec fn are_match_cells(cells: [Text], view: View, at: Int) -> Bool {
  if cells.size != 4 or not 0 <= at < view.competition.matches.size { return false }

  fixture = view.competition.matches[at]
  sides = view.competition.stages[fixture.stage].sides
  cells[0] == fixture.id and any home: Text {
    any away: Text {
      is_called(view, sides[fixture.home], home)
        and is_called(view, sides[fixture.away], away)
        and is_pairing(cells[3], home, away, view.statuses.get(at))
    }
  }
}

spec fn is_pairing(cell: Str, home: Str, away: Str, status: Status?) -> Bool {
  if status is some(:shown(score)) {
    "{home} {score.goals.home}-{score.goals.away} {away}".bytes.is_prefix_of(cell.bytes)
  } else {
    cell == "{home} v {away}" or cell == "{home} v {away} (if needed)"
  }
}

// Returns a match's cells: its id, when it is, its stage and its sides, with the score if it's
// shown.
pub fn match_cells(view: View, at: Size) -> List<Text> {
  claim are_match_cells(result, view, at)

  fixture = view.competition.matches[at]
  stage = view.competition.stage_of(at)
  var label = copy stage.name
  if stage.format is :tie(tie) { label.add(round(tie, at - stage.first)) }

  home = view.name(view.competition.home(at))
  away = view.name(view.competition.away(at))
  sides = match view.score(at) {
    some(score) => "{home} {score.goals.home}-{score.goals.away} {away}{ending(score)}"
    none => "{home} v {away}{if view.is_sure_to_be_played(at) { "" } else { " (if needed)" }}"
  }

  [fixture.id, kickoff(fixture.kickoff), label, sides]
}

fn ending(score: Score) -> Text {
  var notes = List<Text>()
  if score.had_extra_time { notes.push("aet") }
  if score.shootout is some(kicks) { notes.push("{kicks.home}-{kicks.away} on penalties") }
  if notes.is_empty() { "" } else { " ({notes.join(", ")})" }
}

// Says where a tie stands.
pub fn tie_line(view: View, stage_index: Size, tie: Tie) -> Text {
  stage = view.competition.stages[stage_index]
  games = view.games(stage.first, stage.end)
  names = stage.sides.map(side => view.name(side))

  var sentences = List<Text>()
  match tie {
    :single | :replay => {}
    :two_legs | :away_goals => sentences.push(
      "{names[0]} {knockout.aggregate(0, games)}-{knockout.aggregate(1, games)} {names[1]} on aggregate."
    )
    :series => sentences.push(
      "{names[0]} {knockout.wins(0, games)}-{knockout.wins(1, games)} {names[1]} in games."
    )
  }

  sentences.push(match view.side_in(stage_index, 0) {
    some(winner) => "Won by {names[winner]}."
    none if view.is_complete(stage_index) => "The results name no winner. Is a shoot-out missing?"
    none => "Seen {games.size} of {stage.end - stage.first}."
  })

  "{stage.name}: {sentences.join(" ")}\n"
}

// Each of a row's totals is under its own heading.
spec fn are_row_cells(cells: [Text], row: TableRow, position: Int) -> Bool {
  difference = signed_decimal(row.scored - row.conceded)
  cells.size == 10
    and cells[0] == signed_decimal(position)
    and cells[2] == signed_decimal(row.won + row.drawn + row.lost)
    and cells[3] == signed_decimal(row.won)
    and cells[4] == signed_decimal(row.drawn)
    and cells[5] == signed_decimal(row.lost)
    and cells[6] == signed_decimal(row.scored)
    and cells[7] == signed_decimal(row.conceded)
    and cells[8] == (if row.scored > row.conceded { ['+'] + difference } else { difference })
    and cells[9] == signed_decimal(row.points)
}

// Below the headings there's a line for each side, in order, that adds up from the shown results.
spec fn are_table_cells(
  lines: [List<Text>],
  rows: [TableRow],
  view: View,
  stage: Stage,
  league: League,
) -> Bool {
  contest = shown_contest(view, stage, league)
  rows.size == stage.sides.size
    and (every side in 0..stage.sides.size { rows.any(row => row.side == side) })
    and is_in_order(contest, rows)
    and lines.size == rows.size + 1
    and lines[0] == ["#", "Team", "P", "W", "D", "L", "F", "A", "GD", "Pts"]
    and every at, row in rows {
      row.side < stage.sides.size
        and adds_up(row, contest.games, league.points)
        and are_row_cells(lines[at + 1], row, 1 + count_above(contest, row.side))
        and is_called(view, stage.sides[row.side], lines[at + 1][1])
    }
}

pub spec fn starts_with_table(text: Str, view: View, stage: Stage, league: League) -> Bool {
  any lines: List<List<Text>> {
    (any rows: List<TableRow> { are_table_cells(lines, rows, view, stage, league) })
      and unicode.format_table(lines, table_alignments) returns _
      and unicode.format_table(lines, table_alignments).bytes.is_prefix_of(text.bytes)
  }
}

const table_alignments: List<Align> =
  List.filled_by(10, column => if column == 1 { Align.left } else { :right })

fn row_cells(row: TableRow, position: Int, name: Text) -> List<Text> {
  claim are_row_cells(result, row, position) and result[1] == name

  [
    "{position}",
    name,
    "{row.played()}",
    "{row.won}",
    "{row.drawn}",
    "{row.lost}",
    "{row.scored}",
    "{row.conceded}",
    "{if row.difference() > 0 { "+" } else { "" }}{row.difference()}",
    "{row.points}",
  ]
}

pub fn table_lines(view: View, stage_index: Size, league: League) -> Text {
  claim starts_with_table(result, view, view.competition.stages[stage_index], league)

  stage = view.competition.stages[stage_index]
  standing = view.table(stage_index, league)

  var lines: List<List<Text>> = [["#", "Team", "P", "W", "D", "L", "F", "A", "GD", "Pts"]]
  for row in standing.rows {
    lines.push(row_cells(row, standing.position(row), view.name(stage.sides[row.side])))
  }

  prove are_table_cells(lines, standing.rows, view, stage, league)
  var text = unicode.format_table(lines, table_alignments)
  if view.is_complete(stage_index) and standing.rows.any(row => standing.is_shared(row)) {
    text.add(
      "Some teams are level. A `tiebreak:` line in the competition file would separate them.\n"
    )
  }

  text
}
