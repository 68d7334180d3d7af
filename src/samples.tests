// Competitions that several files of tests use.
import time
import ./competition { Competition }
import ./competition_file
import ./fan { Fan, Mark }
import ./published
import ./results_file
import ./score { Score }
import ./screen { DatedScores, Results }

// A group, whose winner plays two legs to reach a final against the winner of a series.
pub const cup_file = """
  competition: Cup
  league: Group
    teams: Ashford, Brill, Cowes
    A1 2027-01-01 Ashford v Brill
    A2 2027-01-02 Brill v Cowes
    A3 2027-01-03 Cowes v Ashford
  two legs: Semi
    S1 2027-01-10 1st in Group v Deal
    S2 2027-01-12 Deal v 1st in Group
  series: Play-off
    P1 2027-01-09 19:45 Ely v Frome
    P2 2027-01-11 Frome v Ely
    P3 2027-01-13 Ely v Frome
  knockout: Final
    F 2027-01-20 winner of Semi v winner of Play-off
  """

// A league whose teams each meet once, on three Saturdays.
pub const league_file = """
  competition: Coast League
  league: Coast League
  teams: Ashford, Brill, Cowes, Deal
  L1 2027-01-02 15:00 Ashford v Brill
  L2 2027-01-02 15:00 Cowes v Deal
  L3 2027-01-09 15:00 Deal v Brill
  L4 2027-01-09 15:00 Cowes v Ashford
  L5 2027-01-16 15:00 Brill v Cowes
  L6 2027-01-16 15:00 Ashford v Deal
  """

pub fn read(file: Str) -> Competition {
  competition_file.read(file) catch e { panic("line {e.number}: {e.problem}") }
}

// Returns what's wrong with a competition file, or "" if nothing is.
pub fn problem(file: Str) -> Text {
  _ = competition_file.read(file) catch e { return "{e.number}: {e.problem}" }
  ""
}

pub fn cup() -> Competition { read(cup_file) }

pub fn ids(competition: Competition, matches: [Size]) -> Text {
  matches.map(at => competition.matches[at].id).join(" ")
}

// Ashford win the group and the semi-final, and Ely win the play-off in two.
pub const all_results = "A1 1-0\nA2 1-0\nA3 0-1\nS1 2-0\nS2 1-0\nP1 1-0\nP2 0-1\nF 3-2"

pub fn results_of(file: Str) -> Results {
  result_lines = results_file.read(file, cup())
  Map.of(result_lines, line => (line.id, line.score else panic("each line has a score")))
}

pub fn dated_scores_of(file: Str) -> DatedScores { published.as_dated_scores(results_of(file)) }

pub fn having_watched(ids: Str, following: List<Text> = []) -> Fan {
  Fan { marks: Map.of(ids.words().list(), id => (Text(id), Mark.watched)), following }
}

pub fn january(day: Int) -> time.Date { time.Date.of(2027, 1, day) else panic("that's a date") }

pub fn written(score: Score) -> Text {
  var text = "{score.goals.home}-{score.goals.away}"
  if score.had_extra_time { text.add(" aet") }
  if score.shootout is some(kicks) { text.add(" pens {kicks.home}-{kicks.away}") }
  text
}

// Returns the sample cup with one match moved to a date such as 01-31.
pub fn cup_with(id: Str, date: Str) -> Text {
  (before, some(after)) = cup_file.cut_text("{id} 2027-") else panic("that's a match")
  "{before}{id} 2027-{date}{after[date.size..]}"
}

// The plate has matches that reveal two stages, one stage and none.
const undated = """
  competition: C
  league: Group
    teams: A, B, C
    G1 DATE A v B
    G2 DATE B v A
    G3 DATE B v C
  two legs: Semi
    S1 DATE 1st in Group v D
    S2 DATE D v 1st in Group
  knockout: Other
    O DATE E v F
  league: Plate
    teams: loser of Semi, loser of Other, G, H
    P1 DATE loser of Semi v loser of Other
    P2 DATE loser of Other v G
    P3 DATE G v H
  knockout: Final
    F DATE 1st in Plate v 2nd in Group
  """

// Returns `undated` with its matches on these days of January.
pub fn dated(days: [Int]) -> Competition {
  var file = ""
  for at, piece in undated.split_text("DATE").list() {
    file.add(if at < days.size { "{piece}{january(days[at])}" } else { piece })
  }

  read(file)
}
