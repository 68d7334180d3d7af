import ./samples { cup_file }

// Returns the ids that are taken over when the sample cup is changed to this file.
fn taken_over_by(file: Str) -> Text {
  taken_over(brought_up_to_date(Lineups(), samples.cup()), samples.read(file)).keys().join(" ")
}

test "an id is taken over if either side is another, even if they only change places" {
  expect taken_over_by(cup_file) == ""
  expect taken_over_by(
    cup_file.replace("Ashford v Brill", each("Brill v Ashford", "Cowes v Brill", "Ashford v Cowes"))
  ) == "A1"
  expect taken_over_by(cup_file.replace("1st in", "2nd in")) == "S1 S2"
  expect taken_over_by(cup_file.replace("winner of Semi", each("loser of Semi", "Goole"))) == "F"
  expect taken_over_by(cup_file.replace("Semi v winner of Play-off", "Play-off v winner of Semi"))
    == "F"
}

test "a name that has left the file has been changed, and so has one in other capitals" {
  (name, new_name) =
    each(("Ashford", "Goole"), ("Ashford", "ASHFORD"), ("Group", "Pool"), ("Semi", "SEMI"))
  expect taken_over_by(cup_file.replace(name, new_name)) == ""
}

test "a new name doesn't hide another change" {
  expect taken_over_by(cup_file.replace("Semi", "Half").replace("winner of Half", "loser of Half"))
    == "F"

  // The alias says which team the old name was.
  renamed = cup_file.replace("Brill", "Bees") + "\nalias: Bees = Brill"
  expect taken_over_by(renamed) == ""
  expect taken_over_by(renamed.replace("Ashford v Bees", "Ashford v Cowes")) == "A1"
}

test "a stage is known by its name, wherever it is in the file" {
  plate = "knockout: Plate\nQ 2027-01-01 Goole v Hull\nleague: Group"
  expect taken_over_by(cup_file.replace("league: Group", plate)) == ""
}

test "an id keeps its sides while it's out of the file, and one with none isn't taken over" {
  before = brought_up_to_date(Lineups(), samples.cup())
  later = brought_up_to_date(before, samples.read(cup_file.replace("A1", "# A1")))
  turned = samples.read(cup_file.replace("Ashford v Brill", "Brill v Ashford"))
  expect taken_over(later, turned) == Set.of(["A1"])
  expect taken_over(Lineups(), turned).is_empty()
}
