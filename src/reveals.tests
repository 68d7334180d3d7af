import ./samples

test "a match reveals the earlier ones in its tie, and the stages that its sides came from" {
  cup = samples.cup()
  revealed = between(0, cup.matches.size).map(at => samples.ids(cup, revealed_by(cup, at)))
  expect revealed == ["", "", "", "A1 A2 A3", "S1 A1 A2 A3", "", "P1", "P1 P2", "S1 S2 P1 P2 P3"]
}
