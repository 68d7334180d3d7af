// Names whose spaces differ from one input to another.
import server/scenarios { write_file }
import ./tool { roundup, with_tool }

test "a team takes its rows and can be followed, whichever spaces its name has" with scenarios {
  swiss = """
    competition: Cup
    knockout: Semi
    S 2027-01-02 FC\u{a0}Basel v Thun
    knockout: Final
    F 2027-01-06 winner of Semi v Young Boys
    """
  list = """
    date,home,away,score
    2027-01-02,FC\u{a0}Basel,Thun,2-1
    2027-01-06,FC Basel,Young  Boys,0-1
    """

  with_tool([], () => {
    write_file("cup.txt", swiss)
    expect roundup(
      "cup.txt --today 2027-01-08 --follow 'FC\u{a0}Basel' --watched S,F --published -",
      list,
    ) == """
      Cup, as of Fri 2027-01-08

      New results
        S  Sat 2027-01-02  Semi   FC Basel 2-1 Thun
        F  Wed 2027-01-06  Final  FC Basel 0-1 Young Boys

      Ties
        Semi: Won by FC Basel.
        Final: Won by Young Boys.

      Nothing to catch up on.

      """
  })
}

table Gap     | text: Str {
  plain       | " "
  double      | "  "
  tab         | "\t"
  no_break    | "\u{a0}"
  narrow      | "\u{202f}"
  ideographic | "\u{3000}"
  mixed       | " \u{a0}\u{2009}"
}

// Every place where a name is read has a gap of its own.
fn spaced_roundups(memory: Str, gaps: [Gap; 8]) -> List<Text> {
  fixture = "F 2027-01-02 FC{gaps[0].text}Basel v Young{gaps[1].text}Boys"
  alias = "alias: Young{gaps[2].text}Boys = BSC{gaps[3].text}YB"
  write_file("cup.txt", "competition: Cup\nknockout: Final\n{fixture}\n{alias}")

  list = "date,home,away,score\n2027-01-02,FC{gaps[4].text}Basel,BSC{gaps[5].text}YB,2-1"
  command = "cup.txt --today 2027-01-08 --memory {memory}"
  [
    roundup("{command} --follow 'FC{gaps[6].text}Basel' --published -", list),
    roundup("{command} --unfollow 'FC{gaps[7].text}Basel' --watched F"),
  ]
}

test "wherever a name is read, any run of spaces in it is as good as one" (gaps: [Gap; 8])
    with scenarios {
  with_tool([], () => {
    plain = spaced_roundups("plain", [Gap.plain; 8])
    expect plain[1].contains("FC Basel 2-1 Young Boys")
    expect spaced_roundups("drawn", gaps) == plain
  })
}
