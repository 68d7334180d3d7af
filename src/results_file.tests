import ./competition_file
import ./lines { BadLine }

fn league() -> Competition {
  competition_file.read("competition: C\nleague: L\nteams: A, B\nL1 2027-01-02 A v B")
}

test "results are read in order, under the competition's own spelling of each id" {
  expect read("# Saturday\nl1 2-1\nL1 none\n", league())
    == [ResultLine { id: "L1", score: score.parse("2-1") }, ResultLine { id: "L1", score: none }]
}

test "a bad line is refused without being quoted" {
  expect read("L1 2-1\nL1 7:0", league()) fails BadLine { number: 2, problem: expected_result }
  expect read("L1", league()) fails BadLine { number: 1, problem: expected_result }
  expect read("L2 7-0", league()) fails BadLine {
    number: 1,
    problem: "the competition has no match with this id",
  }
}
