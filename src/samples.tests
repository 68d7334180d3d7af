// Competitions that several files of tests use.
import ./competition { Competition }
import ./competition_file

// A group, whose winner plays two legs to reach a final against the winner of a series.
pub const cup_file = """
  competition: Cup
  league: Group
    teams: Ashford, Brill, Cowes
    A1 2027-01-01 Ashford v Brill
    A2 2027-01-02 Brill v Cowes
    A3 2027-01-03 Cowes v Ashford
  two legs: Semi
    S1 2027-01-10 1st in Group v Deal
    S2 2027-01-12 Deal v 1st in Group
  series: Play-off
    P1 2027-01-09 19:45 Ely v Frome
    P2 2027-01-11 Frome v Ely
    P3 2027-01-13 Ely v Frome
  knockout: Final
    F 2027-01-20 winner of Semi v winner of Play-off
  """

pub fn read(file: Str) -> Competition {
  competition_file.read(file) catch e { panic("line {e.number}: {e.problem}") }
}

pub fn cup() -> Competition { read(cup_file) }

pub fn ids(competition: Competition, matches: [Size]) -> Text {
  matches.map(at => competition.matches[at].id).join(" ")
}
