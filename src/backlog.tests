import ./samples

// Returns the viewing order on a day in January, for a fan who has seen nothing but these matches.
fn order_on(day: Int, file: Str = samples.cup_file, done: Str = "") -> Text {
  cup = samples.read(file)
  statuses = cup.matches.map(m => if done.words().has(m.id) { Status.held } else { :protected })
  samples.ids(cup, viewing_order(cup, statuses, samples.january(day)))
}

test "the backlog is the protected matches up to today, in the order that they were played" {
  expect order_on(2) == "A1 A2"
  expect order_on(9, done: "A2") == "A1 A3 P1"
  expect order_on(31) == "A1 A2 A3 P1 S1 P2 S2 P3 F"
}

test "a match is moved up if one that reveals it is dated earlier" {
  postponed = samples.cup_file.replace("A2 2027-01-02", "A2 9999-12-31")
  expect order_on(9, postponed) == "A1 A3 P1"
  expect order_on(10, postponed) == "A1 A3 P1 A2 S1"
}

test "that holds when the matches between the two aren't in the backlog" {
  early_final = samples.cup_file.replace("F 2027-01-20", "F 2027-01-01")
  expect order_on(1, early_final, done: "S1 S2 P1 P2 P3") == "A1 A2 A3 F"
}

test "a league stays in kickoff order when the final is on the same day, with no time" {
  one_day = """
    competition: Fives
    league: Group
      teams: Ashford, Brill, Cowes
      AB 2027-01-02 14:00 Ashford v Brill
      AC 2027-01-02 10:00 Ashford v Cowes
      BC 2027-01-02 12:00 Brill v Cowes
    knockout: Final
      F 2027-01-02 1st in Group v 2nd in Group
    """
  expect order_on(2, one_day) == "AC BC AB F"
}
