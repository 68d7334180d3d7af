import ./reveals { between, revealed_by }
import ./samples { cup_with, dated, dated_scores_of }
import ./screen

// Returns how many days out a row may be for a match, once the cup's results have all been seen.
fn free_days(file: Str, id: Str) -> List<Int> {
  competition = samples.read(file)
  watcher = samples.having_watched(competition.ids().keys().join(" "))
  statuses = screen.screen(competition, watcher, dated_scores_of(samples.all_results))
  at = competition.positions_by_key()[id.lower_ascii()]
  view = View { competition, statuses: statuses[..at] }
  day = competition.matches[at].day()
  [-3, -2, -1, 0, 1, 2, 3].filter(out => Calendar(competition).gives_day(view, at, day + out))
}

const any_day: List<Int> = [-2, -1, 0, 1, 2]

fn meeting_twice(heading: Str, second_day: Int) -> Text {
  "competition: C\n{heading}\nX 2027-01-01 A v B\nY 2027-01-0{second_day} B v A"
}

test "either of a league's two meetings may be hidden, so a row that's near both is for neither" {
  league = "league: L\nteams: A, B"
  expect free_days(meeting_twice(league, 6), each("X", "Y")) == any_day
  expect free_days(meeting_twice(league, 5), "X") == [-2, -1, 0, 1]
  expect free_days(meeting_twice(league, 4), "X") == [-2, -1, 0]
  expect free_days(meeting_twice(league, 4), "Y") == [0, 1, 2]
  expect free_days(meeting_twice(league, 2), "X") == [-2, 0]
  expect free_days(meeting_twice(league, 2), "Y") == [0, 2]
}

test "a row that's near both legs is for neither, though the second reveals the first" {
  legs = "two legs: T"
  expect free_days(meeting_twice(legs, 4), "X") == [-2, -1, 0]
  expect free_days(meeting_twice(legs, 4), "Y") == [0, 1, 2]
  expect free_days(meeting_twice(legs, 5), "Y") == [-1, 0, 1, 2]
  expect free_days(meeting_twice(legs, 2), "Y") == [0, 2]
}

// Ashford win the group, and Brill are second.
fn group_and_final(day: Int, away: Str) -> Text {
  group = samples.cup_file.cut_text("two legs").0
  "{group}knockout: Final\nF 2027-01-0{day} 1st in Group v {away}"
}

test "a later round is a rival if both of its sides come by way of the stage, whoever they are" {
  expect free_days(group_and_final(6, "2nd in Group"), "A3") == [-2, -1, 0]
  expect free_days(group_and_final(6, "Deal"), "A3") == any_day
}

test "an earlier round is only a rival if it was between the same teams" {
  expect free_days(group_and_final(4, "2nd in Group"), "F") == [0, 1, 2]
  expect free_days(group_and_final(4, "3rd in Group"), "F") == [0, 2]
  expect free_days(group_and_final(4, "Deal"), "F") == any_day
}

test "teams are followed through the rounds between two meetings" {
  file = samples.cup_file.cut_text("series").0
    + "knockout: Final\nF 2027-01-04 2nd in Group v winner of Semi"
  expect free_days(file, "A1") == [-2, -1, 0] and free_days(file, "F") == [0, 1, 2]
  expect free_days(file.replace("F 2027-01-04", "F 2027-01-13"), "S2") == [0, 1, 2]
}

fn indistinct_ids(file: Str) -> Text {
  competition = samples.read(file)
  samples.ids(competition, indistinct_matches(competition).keys().sorted())
}

test "matches on one date can be told apart, unless they share their sides or one reveals the other" {
  expect indistinct_ids(samples.cup_file) == ""
  expect indistinct_ids(cup_with("A2", "01-01")) == ""
    and indistinct_ids(cup_with("S1", "01-11")) == ""
  expect indistinct_ids(cup_with("P3", "01-11")) == "P2 P3"
  expect indistinct_ids(cup_with("S1", "01-03")) == "A3 S1"
  expect indistinct_ids(cup_with("F", "01-02")) == "A2 F"
}

fn gives_away(competition: Competition, later: Size, earlier: Size) -> Bool {
  revealed_by(competition, later).any(at => at == earlier or gives_away(competition, at, earlier))
}

type Day = Int where 1 <= it <= 6

test "whatever the dates, the matches that can't be told apart are those that the rule gives" (
  drawn: [Day; 10],
) {
  var days = drawn.map(day => Int(day))
  days[3..5].sort()
  competition = dated(days)
  all = between(0, days.size)
  expect indistinct_matches(competition).keys().sorted() == all.filter(one => all.any(other => {
    sides = [competition.home(other), competition.away(other)]
    one != other
      and days[one] == days[other]
      and ((sides.has(competition.home(one)) and sides.has(competition.away(one)))
        or gives_away(competition, one, other)
        or gives_away(competition, other, one))
  }))
}
