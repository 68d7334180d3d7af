import ./samples { all_results, dated_scores_of, having_watched, january, results_of }

fn text_for(watched: Str, occasion: Occasion, results: Str = all_results) -> Text {
  make(samples.cup(), having_watched(watched), dated_scores_of(results), occasion).text
}

test "a roundup has results, ties, tables, the backlog, what's waiting and what's to come" {
  expect text_for("A1 A2 S1 P1", Occasion { today: january(12) }) == """
    Cup, as of Tue 2027-01-12

    New results
      A1  Fri 2027-01-01        Group             Ashford 1-0 Brill
      A2  Sat 2027-01-02        Group             Brill 1-0 Cowes
      P1  Sat 2027-01-09 19:45  Play-off, game 1  Ely 1-0 Frome

    Ties
      Play-off: Ely 1-0 Frome in games. Seen 1 of 3.

    Group
      #  Team     P  W  D  L  F  A  GD  Pts
      1  Ashford  1  1  0  0  1  0  +1    3
      2  Brill    2  1  0  1  1  1   0    3
      3  Cowes    1  0  0  1  0  1  -1    0
      Leaves out 1 match so far.

    Watch in this order
      1.  A3  Sun 2027-01-03  Group             Cowes v Ashford
      2.  P2  Mon 2027-01-11  Play-off, game 2  Frome v Ely
      3.  S2  Tue 2027-01-12  Semi, second leg  Deal v 1st in Group

    Waiting
      S1  Sun 2027-01-10  Semi, first leg  1st in Group v Deal  would reveal A3

    Coming up
      P3  Wed 2027-01-13  Play-off, game 3  Ely v Frome (if needed)

    """
}

test "what was reported last time isn't new, unless it has been corrected" {
  first = make(samples.cup(), having_watched("A1"), dated_scores_of(all_results), Occasion {
    today: january(1),
  })

  expect first.reported.keys() == ["A1"]

  again = Occasion { today: january(1), reported: first.reported }
  expect text_for("A1", again).contains("No new results")
    and not text_for("A1", again).contains("Pts")
  expect text_for("A1", again, "A1 1-1").contains("Ashford 1-1 Brill  (corrected)")
  expect text_for("A1", again, "").contains("Ashford v Brill  no result yet")
}

test "a full roundup repeats old results, and has every fixture" {
  full =
    text_for("A1", Occasion { today: january(1), reported: results_of("A1 1-0"), is_full: true })
  expect full.contains("Ashford 1-0 Brill\n") and full.contains("Pts")
  expect full.contains("winner of Semi v winner of Play-off")
}

test "a series that went the distance looks like one that didn't" {
  occasion = Occasion { today: january(31) }
  expect text_for("P1 P3 F", occasion, "P1 1-0\nP2 0-1\nF 1-0")
    == text_for("P1 P3 F", occasion, "P1 1-0\nP2 1-0\nP3 0-1\nF 0-3")
}

test "a match that would reveal many others names the first few" {
  expect text_for("F", Occasion { today: january(31) })
    .contains("would reveal S1, S2, P1 and 2 more")
}

type Word = a | longer | accented | wide

table spelling(word: Word) -> Text {
  :a        => "a"
  :longer   => "1860"
  :accented => "München"
  :wide     => "東京"
}

type Cells = List<Word> where it.size > 0

// The claims take it on trust that the library's `format_table` only adds padding.
test "each row of a listing is one line, which has its cells in order" (
  first: Cells,
  rest: List<Cells>,
) {
  rows = ([first] + rest).map(cells => cells.map(word => spelling(word)))
  lines = listing("Heading", rows).lines().map(line => line.words().map(word => Text(word)))
  expect lines[2..] == rows
}
