import ./samples
import ./score

// Gives the sample cup's first few matches these scores, where "?" is a protected one.
fn statuses(scores: [Str]) -> List<Status> {
  scores.map(text => if score.parse(text) is some(seen) { Status.shown(seen) } else { :protected })
}

fn name_after(scores: [Str], side: Side) -> Text {
  cup = samples.cup()
  known = statuses(scores)
  View { competition: cup, statuses: known }.name(side)
}

test "a place in a league has no name until all of the league is shown" {
  expect name_after(["1-0", "?", "0-1"], :placed(0, 0)) == "1st in Group"
  expect name_after(["1-0", "1-0", "0-1"], :placed(0, 0)) == "Ashford"
  expect name_after(["1-0", "1-0", "0-1"], :placed(0, 2)) == "Cowes"
}

test "a winner is traced back through the stages that it came from" {
  expect name_after(["1-0", "1-0", "0-1", "2-0", "?"], :placed(1, 0)) == "winner of Semi"
  expect name_after(["1-0", "1-0", "0-1", "2-0", "1-0"], :placed(1, 0)) == "Ashford"
  expect name_after(["1-0", "1-0", "0-1", "2-0", "1-0"], :placed(1, 1)) == "Deal"
}

test "a tiebreak doesn't move a table until all of the league is shown" {
  cup = samples.cup()
  league = League { tiebreak: [2, 1, 0] }
  partial = statuses(["?", "?", "?"])
  full = statuses(["0-0", "0-0", "0-0"])
  expect View { competition: cup, statuses: partial }.table(0, league).rows[0].side == 0
  expect View { competition: cup, statuses: full }.table(0, league).rows[0].side == 2
}
