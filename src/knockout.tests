import ./score

// Side 0 is at home in the first game, and then they take turns.
fn played(scores: [Str]) -> List<Game> {
  List.filled_by(scores.size, at => Game {
    home: at % 2,
    away: 1 - at % 2,
    score: score.parse(scores[at]) else panic("that's a score"),
  })
}

test "one match is settled by goals, and then by a shoot-out" {
  expect winner(:single, 1, played([])) is none
  expect winner(:single, 1, played(["2-1"])) == 0
  expect winner(:single, 1, played(["1-1 pens 3-4"])) == 1
  expect winner(:single, 1, played(["1-1"])) is none
}

test "a replay only counts after a draw" {
  expect winner(:replay, 2, played(["1-1", "2-0"])) == 1
  expect winner(:replay, 2, played(["1-0", "2-0"])) == 0
  expect not is_sure_to_be_played(:replay, 2, played([]), 1)
  expect is_sure_to_be_played(:replay, 2, played(["1-1"]), 1)
}

test "two legs are settled on aggregate, and then by the second leg's shoot-out" {
  expect winner(:two_legs, 2, played(["9-0"])) is none
  expect winner(:two_legs, 2, played(["3-0", "2-0"])) == 0
  expect winner(:two_legs, 2, played(["2-1", "1-0 pens 2-4"])) == 0
  expect winner(:two_legs, 2, played(["2-1 pens 5-4", "1-0"])) is none
}

test "away goals come before a shoot-out, where they count" {
  expect winner(:away_goals, 2, played(["2-1", "1-0"])) == 1
  expect winner(:away_goals, 2, played(["2-1", "3-2"])) == 0
  expect winner(:away_goals, 2, played(["2-1", "2-1 pens 5-4"])) == 1
}

test "a series goes to the first side to win most of its matches" {
  expect winner(:series, 5, played(["1-0", "0-1", "0-1"])) is none
  expect winner(:series, 5, played(["0-1", "1-0", "0-1"])) == 1
  expect is_sure_to_be_played(:series, 5, played([]), 2)
  expect not is_sure_to_be_played(:series, 5, played([]), 3)
  expect is_sure_to_be_played(:series, 5, played(["1-0", "1-0"]), 3)
}
