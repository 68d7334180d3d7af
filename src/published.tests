import ./reveals { between, revealed_by }
import ./samples

fn indistinct_ids(file: Str) -> Text {
  competition = samples.read(file)
  samples.ids(competition, indistinct_matches(competition).keys().sorted())
}

fn cup_with(id: Str, date: Str) -> Text {
  (before, some(after)) = samples.cup_file.cut_text("{id} 2027-") else panic("that's a match")
  "{before}{id} 2027-{date}{after[date.size..]}"
}

test "matches on one date can be told apart, unless they share their sides or one reveals the other" {
  expect indistinct_ids(samples.cup_file) == ""
  expect indistinct_ids(cup_with("A2", "01-01")) == ""
    and indistinct_ids(cup_with("S1", "01-11")) == ""
  expect indistinct_ids(cup_with("P3", "01-11")) == "P2 P3"
  expect indistinct_ids(cup_with("S1", "01-03")) == "A3 S1"
  expect indistinct_ids(cup_with("F", "01-02")) == "A2 F"
}

// The plate has matches that reveal two stages, one stage and none.
const undated = """
  competition: C
  league: Group
    teams: A, B, C
    G1 DATE A v B
    G2 DATE B v A
    G3 DATE B v C
  two legs: Semi
    S1 DATE 1st in Group v D
    S2 DATE D v 1st in Group
  knockout: Other
    O DATE E v F
  league: Plate
    teams: loser of Semi, loser of Other, G, H
    P1 DATE loser of Semi v loser of Other
    P2 DATE loser of Other v G
    P3 DATE G v H
  knockout: Final
    F DATE 1st in Plate v 2nd in Group
  """

fn gives_away(competition: Competition, later: Size, earlier: Size) -> Bool {
  revealed_by(competition, later).any(at => at == earlier or gives_away(competition, at, earlier))
}

type Day = Int where 1 <= it <= 6

test "whatever the dates, the matches that can't be told apart are those that the rule gives" (
  drawn: [Day; 10],
) {
  var days = drawn, file = ""
  days[3..5].sort()
  for at, piece in undated.split_text("DATE").list() {
    file.add(if at < days.size { "{piece}2027-01-0{days[at]}" } else { piece })
  }

  competition = samples.read(file)
  all = between(0, days.size)
  expect indistinct_matches(competition).keys().sorted() == all.filter(one => all.any(other => {
    sides = [competition.home(other), competition.away(other)]
    one != other
      and days[one] == days[other]
      and ((sides.has(competition.home(one)) and sides.has(competition.away(one)))
        or gives_away(competition, one, other)
        or gives_away(competition, other, one))
  }))
}
