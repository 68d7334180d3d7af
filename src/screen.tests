import ./samples { all_results, having_watched, dated_scores_of }

// Returns a word for each match of the sample cup.
fn outline(fan: Fan, file: Str = all_results) -> Text {
  words = screen(samples.cup(), fan, dated_scores_of(file)).map(status => match status {
    :shown(score) => samples.written(score)
    :awaited => "awaited"
    :not_needed => "unneeded"
    :protected => "?"
    :held => "held"
  })

  words.join(" ")
}

test "nothing is shown until it's watched" {
  expect outline(Fan {}) == "? ? ? ? ? ? ? ? ?"
  expect outline(having_watched("A2")) == "? 1-0 ? ? ? ? ? ? ?"
}

test "a match that was watched out of turn is held until those that it reveals are seen" {
  expect outline(having_watched("A1 A2 S1 S2 P2 F")) == "1-0 1-0 ? held held ? held ? held"
  expect outline(having_watched("A1 A2 A3 S2")) == "1-0 1-0 0-1 ? held ? ? ? ?"
}

test "a game is only known to be unneeded once the fan has seen the series end" {
  expect outline(having_watched("P1 P3")) == "? ? ? ? ? 1-0 ? held ?"
  expect outline(having_watched("P1 P2")) == "? ? ? ? ? 1-0 0-1 unneeded ?"
}

test "a result that hasn't come in holds up the matches that reveal it" {
  expect outline(having_watched("P1 P2"), "P2 0-1") == "? ? ? ? ? awaited held ? ?"
}

test "a followed team's later rounds open up once the fan has seen it go out" {
  expect outline(having_watched("A2", ["Cowes"])) == "1-0 1-0 ? ? ? 1-0 0-1 unneeded ?"
  expect outline(having_watched("A2 A3", ["Cowes"])) == "1-0 1-0 0-1 2-0 1-0 1-0 0-1 unneeded 3-2"
  expect outline(having_watched("A1 A3", ["Ashford"])) == "1-0 1-0 0-1 ? ? 1-0 0-1 unneeded ?"
}
