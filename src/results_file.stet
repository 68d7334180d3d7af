// Reads a file of results, which has a line such as `A1 2-1` for each.
//
// Whether a file is accepted mustn't depend on how its matches ended, since the fan would see the
// refusal. So nothing here asks whether a score settles a tie, or whether its match was needed.
import ./competition { Competition }
import ./lines
import ./score { Score }

// A score of none takes back a result that was given by mistake.
pub data Entry { id: Text, score: Score? }

pub fn read(file: Str, competition: Competition) -> List<Entry> {
  positions = competition.positions_by_key()
  lines.meaningful(file).map(line => {
    (word, some(text)) = line.text.cut(' ') else fail line.bad(expected_result)
    at = positions.get(word.lower_ascii())
      else fail line.bad("the competition has no match with this id")
    id = competition.matches[at].id
    if text == "none" { return Entry { id, score: none } }
    Entry { id, score: score.parse(text) else fail line.bad(expected_result) }
  })
}

const expected_result = "expected a result, such as `ID 2-1`, `ID 2-1 aet` or `ID 1-1 pens 4-3`"
