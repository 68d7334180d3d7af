// What becomes of marks and results when a match is postponed, or a new season starts.
import server/scenarios { run_command, write_file }
import ../samples
import ./tool { cup, cup_files, roundup_for, with_tool }

test "a match that's postponed past the day that was given up through is protected" with scenarios {
  with_tool(cup_files(), () => {
    _ = run_command("cup --today 2027-01-05 --give-up-through 2027-01-05")
    write_file("cup", samples.cup_file.replace("A3 2027-01-03", "A3 2027-01-08"))

    roundup = run_command("cup --today 2027-01-08 -r results").stdout
    expect not roundup.contains("Cowes 0-1 Ashford")
    expect roundup.contains("1.  A3") and roundup.contains("Brill 1-0 Cowes")
  })
}

test "last season's marks don't let out this season's results" with scenarios {
  with_tool(cup_files(), () => {
    _ = run_command("{cup} -r results -w A1 -g A2")
    write_file("cup", samples.cup_file.replace("2027", "2028"))

    roundup = run_command("cup --today 2028-01-31 -r -", input: "A1 0-5\nA2 0-5").stdout
    expect not roundup.contains("0-5")
  })
}

pub const last_season = """
  competition: Town League

  league: League
    teams: Ashford, Brill, Cowes
    L1 2026-01-03 Ashford v Brill
    L2 2026-01-10 Brill v Cowes
    L3 2026-01-17 Cowes v Ashford
  """

fn this_season() -> Text { last_season.replace("2026", "2027") }

pub fn play_last_season() -> Text {
  options = "--today 2026-01-18 --follow Ashford --watched L1,L3"
  roundup_for(last_season, options, "L1 1-0\nL2 2-2\nL3 0-3")
}

test "last season's results are withdrawn, and aren't shown as this season's" with scenarios {
  with_tool([], () => {
    _ = play_last_season()

    first = roundup_for(this_season(), "--today 2027-01-08")
    expect first.contains("No new results")
      and first.contains("1  Brill    0  0  0  0  0  0   0    0")
    expect not roundup_for(this_season(), "--today 2027-01-08").contains("Pts")
    expect not roundup_for(this_season(), "--today 2027-01-08 --all").contains("Brill 2-2 Cowes")
    expect roundup_for(this_season(), "--today 2027-01-10", "L2 1-0").contains("Brill 1-0 Cowes\n")
  })
}

test "this season's result is new though last season's was the same, and a small move keeps it"
    with scenarios {
  with_tool([], () => {
    expect play_last_season() == """
      Town League, as of Sun 2026-01-18

      New results
        L1  Sat 2026-01-03  League  Ashford 1-0 Brill
        L2  Sat 2026-01-10  League  Brill 2-2 Cowes
        L3  Sat 2026-01-17  League  Cowes 0-3 Ashford

      League
        #  Team     P  W  D  L  F  A  GD  Pts
        1  Ashford  2  2  0  0  4  0  +4    6
        2  Brill    2  0  1  1  2  3  -1    1
        3  Cowes    2  0  1  1  2  5  -3    1

      Nothing to catch up on.

      """

    expect roundup_for(this_season(), "--today 2027-01-08 --watched L1", "L1 1-0") == """
      Town League, as of Fri 2027-01-08

      New results
        L1  Sun 2027-01-03  League  Ashford 1-0 Brill

      League
        #  Team     P  W  D  L  F  A  GD  Pts
        1  Ashford  1  1  0  0  1  0  +1    3
        2  Cowes    0  0  0  0  0  0   0    0
        3  Brill    1  0  0  1  0  1  -1    0

      Nothing to catch up on.

      Coming up
        L2  Sun 2027-01-10  League  Brill v Cowes

      """

    moved = this_season().replace("2027-01-03", "2027-01-05")
    expect roundup_for(moved, "--today 2027-01-11 --all") == """
      Town League, as of Mon 2027-01-11

      Results
        L1  Tue 2027-01-05  League  Ashford 1-0 Brill

      League
        #  Team     P  W  D  L  F  A  GD  Pts
        1  Ashford  1  1  0  0  1  0  +1    3
        2  Cowes    0  0  0  0  0  0   0    0
        3  Brill    1  0  0  1  0  1  -1    0
        Leaves out 1 match so far.

      Nothing to catch up on.

      Waiting
        L2  Sun 2027-01-10  League  Brill v Cowes  no result yet

      Coming up
        L3  Sun 2027-01-17  League  Cowes v Ashford

      """
  })
}

type Leg = home | away
type Day = Int where 1 <= it <= 5

// The organizer may move a match, and the fan may give a result, take one back, hand over a list's
// row or save a match.
data Run {
  moved: (Leg, Day)?,
  today: Day,
  given: (Leg, Ending?)?,
  listed: (Day, Ending)?,
  saved: Leg?,
}

table Ending | score: Str {
  win        | "1-0"
  draw       | "0-0"
}

// What the model knows of a match. A result can only have been meant for the days up to when it was
// given, or up to the match's date then. `seen` is what the last roundup could show of that result,
// and `row_day` is the date of its row, if it wasn't given by id.
data Known {
  date: Int,
  ending: Ending? = none,
  meant_up_to: Int = 0,
  seen: Ending? = none,
  row_day: Int? = none,
}

// A row that's off its match's date mustn't be within two days of the other match too.
fn is_row_for(day: Int, date: Int, other_date: Int) -> Bool {
  date != other_date and (day == date or (day - date).abs() <= 2 < (day - other_date).abs())
}

// Returns each match's id and what follows its stage, from the lines that have a score.
fn scores_in(text: Str) -> List<Text> {
  rows = text.lines()
    .map(line => line.words().list())
    .filter(words => words.size >= 7 and words[5] is "1-0" | "0-0")
  rows.map(words => "{words[0]} {words[5..].join(" ")}").sorted()
}

test "however the fixtures move, a result counts only while its match is on a day that it was meant for" (
  runs: [Run; 6],
) with scenarios {
  with_tool([], () => {
    var legs = [Known { date: 1 }, Known { date: 3 }]
    for run in runs {
      if run.moved is some((leg, day)) { legs[Int(leg)].date = day }

      var file = "competition: C\nleague: L\nteams: A, B\n"
      var options = "--today 2027-01-0{run.today}"
      if run.listed is some((day, ending)) {
        write_file("list", "date,home,away,score\n2027-01-0{day},A,B,{ending.score}")
        options.add(" --published list")
      }

      var results = "", news = List<Text>(), shown = List<Text>(), is_withdrawn = false
      for leg in [Leg.away, Leg.home] {
        other_date = legs[1 - Int(leg)].date
        edit known = legs[Int(leg)]
        file.add("{leg.name} 2027-01-0{known.date} A v B\n")
        options.add(" {if run.saved == leg { "--save" } else { "--give-up" }} {leg.name}")

        if known.date > known.meant_up_to {
          if known.seen is not none { is_withdrawn = true }
          known = Known { date: known.date }
        }

        if run.given is some((named, ending)) and named == leg {
          results = "{leg.name} {ending?.score else "none"}"
          known.ending = ending
          known.meant_up_to = max(Int(run.today), known.date)
          known.row_day = none
        }

        is_by_id = known.ending is not none and known.row_day is none
        if run.listed is some((day, ending))
            and is_row_for(day, known.date, other_date)
            and not is_by_id {
          known.ending = ending
          known.row_day = day
          known.meant_up_to = max(Int(run.today), known.date)
        }

        is_astray = known.row_day is some(day) and not is_row_for(day, known.date, other_date)
        is_late = known.row_day is some(day) and day > max(Int(run.today), known.date)
        visible = if run.saved == leg or is_astray or is_late { none } else { known.ending }
        if visible is some(ending) {
          row = "{leg.name} {ending.score} B"
          shown.push(row)
          if known.seen != visible {
            news.push(if known.seen is none { row } else { "{row} (corrected)" })
          }
        } else if known.seen is not none {
          is_withdrawn = true
        }

        known.seen = visible
      }

      text = roundup_for(file, options, results)
      expect scores_in(text) == news
      expect text.contains("Pts") == (is_withdrawn or not news.is_empty())
      expect scores_in(roundup_for(file, "{options} --all")) == shown
    }
  })
}
