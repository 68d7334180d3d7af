// Sides that are meant for a place in an earlier stage, but aren't written as one.
import server/scenarios { run_command, write_file }
import ../competition_file
import ../samples { problem }
import ./tool { cup, cup_files, with_tool }

test "a slip in the final's line doesn't show a followed team's result" with scenarios {
  slip = each("17.30 winner of Semi", "Winner Semi")
  with_tool(cup_files(), () => {
    write_file("cup", samples.cup_file.replace("winner of Semi", slip))
    outcome = run_command("{cup} -r results --follow Ashford")
    expect not outcome.stdout.contains("3-2")
    expect outcome.exit_code == 1 and outcome.stderr.contains("line 15 of the competition file")
  })
}

test "a place that's spelled out doesn't show a followed team's play-off" with scenarios {
  file = """
    competition: Cup
    league: League
    teams: Brill, Cowes, Deal, Frome, Ashford
    L1 2027-01-02 Brill v Ashford
    knockout: Play-off
    P 2027-01-05 {each("fifth in League", "League’s winner")} v Ely
    """

  with_tool(cup_files(), () => {
    write_file("cup", file)
    outcome = run_command("cup --today 2027-01-08 --follow Ashford -r -", input: "L1 1-0\nP 0-3")
    expect outcome.stdout == ""
    expect outcome.exit_code == 1 and outcome.stderr.contains("line 6 of the competition file")
  })
}

const played_semi = """
  competition: Harbour Cup
  league: Group A
    teams: Ashford, Brill
    teams: 1860 München
  A1 2027-01-02 Ashford v Brill
  knockout: Semi-final
  S1 2027-01-05 Cowes v Deal

  """

table Place  | wording: Str {
  winner     | "Winner"
  winners    | "winners"
  loser      | "LOSER"
  losing     | "losing side"
  runner_up  | "runner-up"
  runners_up | "Runners up"
  champions  | "champions"
  first      | "first"
  third      | "Third place"
  numbered   | "2nd"
}

table Source | wording: Str {
  league     | "Group A"
  tie        | "semi-final"
  unhyphened | "Semi Final"
  id         | "S1"
}

type Joint = of | within | from | space | dash

table joint_text(joint: Joint) -> Str {
  :of     => " of "
  :within => " in "
  :from   => " from "
  :space  => " "
  :dash   => " - "
}

// A side that's taken for a new team would no longer reveal the stage that it came from.
test "however a place in an earlier stage is worded, it's never taken for a team" (
  place: Place,
  joint: Joint,
  source: Source,
  is_place_first: Bool,
) {
  (left, right) = if is_place_first {
    (place.wording, source.wording)
  } else {
    (source.wording, place.wording)
  }

  side = each("", "17.30 ", "3pm ", "the ") + left + joint_text(joint) + right
  stage = each(
    "knockout: Final\nF 2027-01-09 {side} v Ely",
    "league: Final\nteams: {side}, Ely\nF 2027-01-09 Ely v {side}",
  )

  found = competition_file.read(played_semi + stage) catch e {
    expect e.number == 9
    return
  }

  expect found.stages[2].sides[0] is :placed(_, _)
}

table Mark     | text: Str {
  space        | " "
  hyphen       | "-"
  apostrophe   | "'"
  curly        | "’"
  accent       | "´"
  en_dash      | "–"
  fixed_hyphen | "\u{2011}"
  bracket      | "（"
  arrow        | "→"
}

type Word = group | a | semi | final | fifth | last | best | s | rovers

// A side that's taken for a new team would no longer reveal the stage that it came from.
test "whatever the words around it, an earlier stage's name is never part of a team's" (
  before: List<(Word, Mark)>,
  inside: Mark,
  after: List<(Mark, Word)>,
  is_shouted: Bool,
) {
  (first, second) = each(("Group", "A"), ("Semi", "final"))
  side = before.map(((word, mark)) => "{word.name}{mark.text}").join("")
    + "{first}{inside.text}{second}"
    + after.map(((mark, word)) => "{mark.text}{word.name}").join("")
  written = if is_shouted { side.upper_ascii() } else { side }
  stage = each(
    "knockout: Final\nF 2027-01-09 Ely v {written}",
    "league: Final\nteams: {written}, Ely\nF 2027-01-09 Ely v {written}",
  )

  expect problem(played_semi + stage).starts_with("9: a side here looks like a place")
}

fn problem_with_finalist(name: Str, earlier: Str = played_semi) -> Text {
  problem(earlier + "knockout: Final\nF 2027-01-09 {name} v Ely")
}

test "a team may have a word for a place, a match's id or its own stage's name in its own" {
  name = each(
    "Born Winners",
    "First Vienna",
    "Ely 2nd XI",
    "Winners of Group AB",
    "Group Aé",
    "S1 Rovers",
    "Final Rovers",
    "W49",
    "TBD",
  )
  expect problem_with_finalist(name) == ""
}

test "a real team is refused if it has an earlier stage's name, or a match's id and a place" {
  expect problem_with_finalist(each("Group A Rovers", "S1’s winner")).starts_with("9: a side here")

  reserves = played_semi.replace("Group A", "2nd XI")
  expect problem_with_finalist("Ely 2nd XI", reserves).ends_with("give that stage another name")
}

test "a stage whose name has no words is still looked for" {
  starred = played_semi.replace("Semi-final", "★")
  expect problem_with_finalist("★ winner", starred).starts_with("9: a side here")
  expect problem_with_finalist(each("Frome", "Born Winners", "☆"), starred) == ""
}
