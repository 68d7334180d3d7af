import ./samples
import ./score
import ./view { Status }

// Calls `describe` with a view of the sample cup that has these scores, where "?" is protected.
fn after(scores: Str, describe: fn(View) -> Text) -> Text {
  cup = samples.cup()
  var statuses = scores.split(',')
    .map(text => if score.parse(text) is some(seen) { Status.shown(seen) } else { :protected })
  statuses.grow_to(cup.matches.size, :protected)
  describe(View { competition: cup, statuses })
}

fn match_after(scores: Str, at: Size) -> Text {
  after(scores, view => match_cells(view, at).join("|"))
}

test "a match has its score and its teams only once they're known" {
  expect match_after("?", 3) == "S1|Sun 2027-01-10|Semi, first leg|1st in Group v Deal"
  expect match_after("1-0,1-0,0-1,2-0,2-0 aet pens 4-3", 4)
    == "S2|Tue 2027-01-12|Semi, second leg|Deal 2-0 Ashford (aet, 4-3 on penalties)"
}

test "a game is marked if needed until the fan has seen that it is" {
  expect match_after("?", 5) == "P1|Sat 2027-01-09 19:45|Play-off, game 1|Ely v Frome"
  expect match_after("?,?,?,?,?,1-0,?", 7).ends_with("Ely v Frome (if needed)")
  expect match_after("?,?,?,?,?,1-0,1-0", 7).ends_with("Ely v Frome")
}

test "a tie's total counts only the games that are shown" {
  semi = "1-0,1-0,0-1,2-0,"
  expect after(semi + "?", view => tie_line(view, 1, :two_legs))
    == "Semi: Ashford 2-0 Deal on aggregate. Seen 1 of 2.\n"
  expect after(semi + "3-0", view => tie_line(view, 1, :two_legs))
    == "Semi: Ashford 2-3 Deal on aggregate. Won by Deal.\n"
  expect after(semi + "2-0", view => tie_line(view, 1, :two_legs)).contains("name no winner")
  expect after("?,?,?,?,?,1-0,0-1", view => tie_line(view, 2, :series))
    == "Play-off: Ely 2-0 Frome in games. Won by Ely.\n"
}

test "a table has a column for each total" {
  expect after("5-2,?,1-1", view => table_lines(view, 0, League {})) == """
    #  Team     P  W  D  L  F  A  GD  Pts
    1  Ashford  2  1  1  0  6  3  +3    4
    2  Cowes    1  0  1  0  1  1   0    1
    3  Brill    1  0  0  1  2  5  -3    0

    """
  expect after("0-0,0-0,0-0", view => table_lines(view, 0, League {})).contains("`tiebreak:`")
}
