// Reads a file of results, which has a line such as `A1 2-1` for each.
//
// Whether a file is accepted mustn't depend on how its matches ended, since the fan would see the
// refusal. So nothing here asks whether a score settles a tie, or whether its match was needed.
import ./competition { Competition, has_distinct_ids }
import ./lines { Line }
import ./score { Score, score_text }

// A result that's given by id. A score of none takes back a result that was given by mistake.
pub data ResultLine { id: Text, score: Score? }

// The line is one of the competition's ids, in either case, and then this result's score.
spec fn gives_result(line: Line, competition: Competition, meant: ResultLine) -> Bool {
  (word, some(rest)) = line.text.cut(' ') else return false
  competition.matches.any(fixture => fixture.id == meant.id)
    and word.lower_ascii() == meant.id.lower_ascii()
    and if meant.score is some(given) { rest == score_text(given) } else { rest == "none" }
}

pub fn read(file: Str, competition: Competition) -> List<ResultLine> {
  // A file whose lines each give a result is read as just those results, in order.
  claim if has_distinct_ids(competition.matches) and lines.meaningful(file) returns found {
    every result_lines: List<ResultLine> {
      if result_lines.size == found.size
          and every at, line in found { gives_result(line, competition, result_lines[at]) } {
        succeeds and result == result_lines
      }
    }
  }

  positions = competition.positions_by_key()
  lines.meaningful(file).map(line => read_line(line, competition, positions))
}

fn read_line(line: Line, competition: Competition, positions: Map<Text, Size>) -> ResultLine {
  proved require competition.is_indexed_by(positions)

  // A line that gives a result is accepted, and read as that result, whatever the score is.
  claim every meant: ResultLine {
    if has_distinct_ids(competition.matches) and gives_result(line, competition, meant) {
      succeeds and result == meant
    }
  }

  // A refusal has nothing of the line but its number.
  claim if fails bad {
    bad.number == line.number and (bad.problem == expected_result or bad.problem == unknown_id)
  }

  (word, some(text)) = line.text.cut(' ') else fail line.bad(expected_result)
  at = positions.get(word.lower_ascii()) else fail line.bad(unknown_id)
  id = competition.matches[at].id
  prove every given: Score {
    if text == score_text(given) { score.parse(text) == given }
  } by {
    score.every_score_is_read(text, given)
  }

  if text == "none" { return ResultLine { id, score: none } }
  ResultLine { id, score: score.parse(text) else fail line.bad(expected_result) }
}

const unknown_id = "the competition has no match with this id"
const expected_result = "expected a result, such as `ID 2-1`, `ID 2-1 aet` or `ID 1-1 pens 4-3`"
