import ./reveals { between }
import ./published_file
import ./rivals { indistinct_matches }
import ./samples { cup_with, dated, results_of }

fn Placing.scores(self) -> Results { Map.of_pairs(@results.map((id, found) => (id, found.score))) }

type Move = Int where -2 <= it <= 2
type SpreadDay = Int where 3 <= it <= 16

// When a match is down for, who wins it, and how far out its row is if the list has one.
data Fate { day: SpreadDay, is_home_win: Bool, moved: Move? }

// A list's row, and the match that it's really about.
data Report { row: ListedRow, about: Size }

// `teams` has each match's two teams, in alphabetical order.
data Story {
  competition: Competition,
  results: Results,
  teams: List<List<Text>>,
  list: List<Report>,
}

// Plays out the competition from `dated`. No two matches have the same winning score, so no table
// is level.
fn story_of(fates: [Fate]) -> Story {
  var days = fates.map(fate => Int(fate.day))
  days[3..5].sort()
  competition = dated(days)
  var results = Results()
  for at, fate in fates {
    win = score.parse("{2.pow(at)}-0") else panic("that's a score")
    results[competition.matches[at].id] = if fate.is_home_win { win } else { win.swapped() }
  }

  statuses = screen.screen(competition, having_watched_all(competition), as_dated_scores(results))
  view = View { competition, statuses }
  var teams = List<List<Text>>(), list = List<Report>()
  for at, fate in fates {
    home = view.team(competition.home(at)) else panic("every match has a winner")
    away = view.team(competition.away(at)) else panic("every match has a winner")
    teams.push([home, away].sorted())
    date = samples.january(days[at] + (fate.moved else continue))
    row = ListedRow { date, home, away, score: results[competition.matches[at].id] }
    list.push(Report { row, about: at })
  }

  Story { competition, results, teams, list }
}

// Places the rows for one match, while all the others have their results by id.
fn Story.placed_for(self, at: Size, remembered: PlacedRows, list: [Report]) -> Placing {
  var by_id = copy @results
  _ = by_id.swap_remove(@competition.matches[at].id)
  place(@competition, by_id, remembered, list.map(report => report.row))
}

fn Story.taken_by(self, at: Size) -> Report? {
  found = try @placed_for(at, Map(), @list).scores().get(@competition.matches[at].id)
  @list.first_where(report => [found, found.swapped()].has(report.row.score))
    else panic("that's no row's score")
}

fn Story.days_out(self, report: Report, at: Size) -> Int {
  (report.row.date.day - @competition.matches[at].kickoff.date.day).abs()
}

test "no row goes to two matches, and none that's a day or two out goes to the wrong one" (
  fates: [Fate; 10],
) {
  story = story_of(fates)
  var taken = Set<Size>()
  for at in 0..fates.size {
    report = story.taken_by(at) else continue
    expect taken.add(report.about)
    expect report.about == at or story.days_out(report, at) == 0
  }
}

test "however the dates change, a remembered row counts just where it would if it were given again" (
  fates: [Fate; 10],
  new_days: [SpreadDay?; 10],
) {
  story = story_of(fates)
  later =
    story_of(between(0, 10).map(at => Fate { ..fates[at], day: new_days[at] else fates[at].day }))
  for at in 0..fates.size {
    report = story.taken_by(at) else continue
    remembered = story.placed_for(at, Map(), story.list).placed_rows
    expect later.placed_for(at, remembered, []).scores()
      == later.placed_for(at, Map(), [report]).scores()
  }
}

// Of the later rounds, only the final can bring two of a stage's teams together again.
fn Story.is_left_for(self, report: Report, other: Size, at: Size) -> Bool {
  has_same_teams = @teams[other] == @teams[at]
  may_be_rematch =
    @competition.matches[other].id == "F" and @competition.stage_of(at).name == "Group"
  other != at and (has_same_teams or may_be_rematch) and @days_out(report, other) <= 2
}

test "whatever the dates, a match takes the row that the rules give" (fates: [Fate; 10]) {
  story = story_of(fates)
  all = between(0, fates.size)
  indistinct = indistinct_matches(story.competition)
  for at in all {
    own = story.list.filter(report => {
      days_out = story.days_out(report, at)
      is_left = days_out > 0 and all.any(other => story.is_left_for(report, other, at))
      story.teams[report.about] == story.teams[at] and days_out <= 2 and not is_left
    })

    nearest = own.min_by(report => (story.days_out(report, at), -report.about))
    expect story.taken_by(at) == if indistinct.has(at) { none } else { nearest }
  }
}

// These give the same results as `samples.all_results`.
const whole_cup: List<Text> = [
  "2027-01-01,Ashford,Brill,1-0",
  "2027-01-02,Brill,Cowes,1-0",
  "2027-01-03,Cowes,Ashford,0-1",
  "2027-01-10,Ashford,Deal,2-0",
  "2027-01-12,Deal,Ashford,1-0",
  "2027-01-09,Ely,Frome,1-0",
  "2027-01-11,Frome,Ely,0-1",
  "2027-01-20,Ely,Ashford,2-3",
]

fn placed(
  lines: [Text],
  by_id: Str = "",
  remembered: PlacedRows = Map(),
  file: Str = samples.cup_file,
) -> Placing {
  competition = samples.read(file)
  rows = published_file.read("date,home,away,score\n{lines.join("\n")}", competition)
  place(competition, results_of(by_id), remembered, rows)
}

test "one list of a whole cup is enough, in any order" (turns: [u8; 8]) {
  shuffled = between(0, 8).sorted_by(at => turns[at]).map(at => whole_cup[at])
  expect placed(shuffled).scores() == results_of(samples.all_results)
}

test "the last row for a match counts, and is swapped to suit" {
  lines: List<Text> = ["2027-01-01,Ashford,Brill,9-0", "2027-01-01,Brill,Ashford,1-2 aet pens 3-4"]
  expect placed(lines).scores() == results_of("A1 2-1 aet pens 4-3")
  expect placed(lines.reversed()).scores() == results_of("A1 9-0")
}

test "a row that's three days out, or for other teams, fits no match" {
  line: Text = each(
    "2027-01-04,Ashford,Brill",
    "2026-12-29,Ashford,Brill",
    "2026-01-01,Ashford,Brill",
    "2027-01-01,Ashford,Deal",
    "2027-01-01,Brill,Brill",
  )
  expect placed(["{line},1-0"]).scores().is_empty()
}

test "a row between the teams of a match two days on is that match's, and not the same day's" {
  expect placed(["2027-01-01,Ashford,Cowes,1-0"]).scores() == results_of("A3 0-1")
}

test "days are counted across the end of a month or a year, and the ends of the calendar are safe" {
  (date, played, is_taken) = each(
    ("2027-01-01", "2026-12-30", true),
    ("2027-02-27", "2027-03-01", true),
    ("2028-02-27", "2028-03-01", false),
    ("0001-01-01", "0001-01-03", true),
    ("9999-12-31", "9999-12-29", true),
  )
  file = samples.cup_file.replace("A1 2027-01-01", "A1 {date}")
  expect placed(["{played},Ashford,Brill,1-0"], file: file).scores().has("A1") == is_taken
}

test "the nearest row counts, and the later of two that are equally near" {
  near: List<Text> = ["2026-12-31,Ashford,Brill,1-0", "2027-01-02,Brill,Ashford,0-2"]
  far: List<Text> = ["2027-01-03,Ashford,Brill,9-0"]
  expect placed(far + near + far).scores() == results_of("A1 2-0")
  expect placed(far + near.reversed() + far).scores() == results_of("A1 1-0")
}

test "a row that could be the next game's isn't taken, and doesn't block one that's further off" {
  next_game: List<Text> = ["2027-01-{each("10", "11")},Ely,Frome,9-0"]
  expect not placed(next_game).scores().has("P1")
  expect placed(next_game + ["2027-01-07,Ely,Frome,1-0"]).scores()["P1"]
    == results_of("P1 1-0")["P1"]
}

test "a result that's given by id outranks its row, and decides who goes through" {
  placing = placed(whole_cup + ["2027-01-20,Deal,Ely,5-0"], by_id: "S2 3-0")
  expect placing.scores() == results_of(samples.all_results + "\nS2 3-0\nF 5-0")
  expect not placing.placed_rows.has("S2") and not placing.fresh.has("S2")
}

test "a match takes no row while having watched everything wouldn't name its teams" {
  expect placed(whole_cup[1..]).scores() == results_of("A2 1-0\nA3 0-1\nP1 1-0\nP2 0-1")

  // Ely have won two games, but those would be held back until the first had a result.
  later_games = whole_cup[..5] + whole_cup[6..] + ["2027-01-13,Ely,Frome,1-0"]
  expect placed(later_games).scores().has("P3") and not placed(later_games).scores().has("F")
}

test "matches that can't be told apart take no row" {
  expect placed(whole_cup, file: cup_with("P3", "01-11")).fresh
    == Set.of(["A1", "A2", "A3", "S1", "S2", "P1"])
  expect placed(["2027-01-13,Ely,Frome,1-0"], file: cup_with("P3", "01-11")).fresh.is_empty()
}

// Returns the final's result in a later run, which has no rows.
fn final_after(by_id: Str, file: Str = samples.cup_file) -> Text {
  later = placed([], by_id, placed(whole_cup).placed_rows, file)
  expect later.fresh.is_empty() and later.placed_rows.has("F")
  later.scores().get("F").map(score => samples.written(score)) else "none"
}

test "a remembered row doesn't count while its match has another team in it" {
  expect final_after("") == "3-2"
  expect final_after("S2 3-0") == "none"
  expect final_after("S2 3-0\nP1 0-0") == "none"
}

test "a remembered row stays while a side isn't known, and follows its teams if they change places" {
  turned = samples.cup_file.replace(
    "winner of Semi v winner of Play-off",
    "winner of Play-off v winner of Semi",
  )
  by_id = each("", "S2 2-0")
  expect final_after(by_id) == "3-2" and final_after(by_id, turned) == "2-3"
}

test "a remembered row stays with a team that's renamed" {
  renamed = samples.cup_file.replace("Ashford", "Ashford Town")
  aliased = renamed + "\nalias: Ashford Town = Ashford"
  expect final_after("", each(renamed, aliased)) == "3-2"
  expect final_after("S2 3-0", aliased) == "none"

  remembered = placed([], "", placed(whole_cup).placed_rows, renamed).placed_rows
  expect not placed([], "S2 3-0", remembered, renamed).scores().has("F")
}
