import ./score

fn game(home: Size, away: Size, text: Str) -> Game {
  Game { home, away, score: score.parse(text) else panic("that's a score") }
}

fn Table.sides(self) -> List<Size> { @rows.map(row => row.side) }

test "a table counts each game for both sides, and ignores a shoot-out" {
  games = [game(0, 1, "0-2"), game(1, 2, "1-1 pens 5-4")]
  expect table_of(4, games, Points { win: 4, draw: 2, loss: 1 }, []).rows == [
    TableRow { side: 1, won: 1, drawn: 1, scored: 3, conceded: 1, points: 6 },
    TableRow { side: 2, drawn: 1, scored: 1, conceded: 1, points: 2 },
    TableRow { side: 0, lost: 1, conceded: 2, points: 1 },
    TableRow { side: 3 },
  ]
}

test "sides that are level on points go by goal difference, and then by goals" {
  games = [game(0, 3, "1-0"), game(1, 3, "3-2"), game(2, 3, "2-0")]
  expect table_of(4, games, Points {}, []).sides() == [2, 1, 0, 3]
}

test "sides that nothing separates share a position, and neither takes the place" {
  level = table_of(3, [game(0, 2, "1-0"), game(1, 2, "1-0")], Points {}, [])
  expect level.rows.map(row => level.position(row)) == [1, 1, 3]
  expect level.side_in(0) is none and level.side_in(1) is none and level.side_in(2) == 2
}

test "a tiebreak orders the sides on the same points, if it lists them all" {
  games = [game(0, 3, "3-0"), game(1, 3, "2-0"), game(2, 3, "1-0")]
  expect table_of(4, games, Points {}, [3, 2, 0, 1]).sides() == [2, 0, 1, 3]
  expect table_of(4, games, Points {}, [2, 1]).sides() == [0, 1, 2, 3]
}

fn by_head_to_head(side_count: Size, games: [Game], tiebreak: [Size] = []) -> Table {
  table_of(side_count, games, Points {}, tiebreak, :head_to_head)
}

// Among the three, 0 and 1 have the same record. In the whole league, 0 has the better goals.
test "a smaller group that's still level goes by the games among just its own sides" {
  cycle = [game(1, 0, "2-1"), game(0, 2, "1-0"), game(2, 1, "1-0")]
  rest = [game(0, 3, "9-0"), game(1, 3, "1-0"), game(2, 3, "5-0")]
  expect by_head_to_head(4, cycle[..] + rest).sides() == [1, 0, 2, 3]
}

test "sides that head-to-head doesn't separate go by the whole league's goals, or share a position" {
  games = [game(0, 1, "1-1"), game(0, 3, "1-0"), game(1, 3, "2-0"), game(2, 4, "0-0")]
  standing = by_head_to_head(5, games)
  expect standing.sides() == [1, 0, 2, 4, 3]
  expect standing.rows.map(row => standing.position(row)) == [1, 2, 3, 3, 5]
  expect standing.side_in(1) == 0 and standing.side_in(2) is none
}

test "a side that hasn't met those it's level with has zero of each" {
  games = [game(0, 1, "1-0"), game(1, 3, "9-0"), game(2, 3, "1-0")]
  expect by_head_to_head(4, games).sides() == [0, 2, 1, 3]
}

test "a tiebreak outranks head-to-head, if it lists all the sides on those points" {
  games = [game(0, 1, "1-0"), game(1, 2, "9-0")]
  expect by_head_to_head(3, games, [1, 0]).sides() == [1, 0, 2]
  expect by_head_to_head(3, games, [1]).sides() == [0, 1, 2]
}
