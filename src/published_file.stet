// Reads a published list of results, which is comma-separated. README.md describes the format.
//
// The fan hands a list over unread, so only the line that names its columns can get it refused.
// Each other line is read on its own, so that a fault in one row has no say in how the next is
// read.
import csv
import time
import unicode
import ./competition { Competition }
import ./lines { spelling_key, single_spaced }
import ./score { Score }

// A row as a list has it, before any match has taken it. The teams have the competition's own
// names, and are in the list's order.
pub data ListedRow { date: time.Date, home: Text, away: Text, score: Score }

pub table MissingColumn | wording: Str {
  date                  | "date column"
  home                  | "home column"
  away                  | "away column"
  score                 | "score column, nor a home score column in its place"
  home_score            | "home score column"
  away_score            | "away score column"
}

// The positions of the fields that are needed.
data Columns { date: Size, home: Size, away: Size, score: ScoreColumns }
type ScoreColumns = whole(Size) | apart(home: Size, away: Size)

pub fn read(file: [u8], competition: Competition) -> List<ListedRow> {
  // Only the first line that isn't blank has a say in whether a list is refused, or why.
  spec first_line = lines_of(file).first()
  claim if first_line is none { fails :date }
  claim if first_line is some(line) {
    (if find_columns(line) returns _ { succeeds })
      and if find_columns(line) fails missing { fails missing }
  }

  lines = lines_of(file)
  heading = lines.first() else fail MissingColumn.date
  columns = find_columns(heading)
  lines[1..].filter_map(line => read_row(line, columns, competition))
}

const line_ends = ascii_set("\r\n")

// Returns the lines that aren't blank.
fn lines_of(file: [u8]) -> List<Text> {
  text = file.utf8_lossy().replace("\u{feff}", "")
  text.split_in(line_ends).map(line => Text(unicode.trim(line))).filter(line => not line.is_empty())
}

// A line that can't be read has no fields.
fn fields_of(line: Str) -> List<Text> {
  strict = csv.repair(line, ',', csv.Leniency { quotes: :allow_bare, trim_around_quotes: true })
  [fields] = csv.rows(strict, ',') catch _ { return [] } else return []
  fields.map(field => Text(unicode.trim(field)))
}

fn find_columns(heading: Str) -> Columns {
  names =
    fields_of(heading).map(name => unicode.words(name).join("").replace("_", "").lower_ascii())
  Columns {
    date: names.find_where(name => name == "date") else fail MissingColumn.date,
    home: names.find_where(name => name is "home" | "hometeam") else fail MissingColumn.home,
    away: names.find_where(name => name is "away" | "awayteam") else fail MissingColumn.away,
    score: find_score_columns(names),
  }
}

fn find_score_columns(names: [Text]) -> ScoreColumns {
  if names.find_where(name => name == "score") is some(at) { return :whole(at) }

  home = names.find_where(name => name is "homescore" | "fthg")
  away = names.find_where(name => name is "awayscore" | "ftag")
  match (home, away) {
    (some(home_at), some(away_at)) => :apart(home_at, away_at)
    (some(_), none) => fail MissingColumn.away_score
    (none, some(_)) => fail MissingColumn.home_score
    (none, none) => fail MissingColumn.score
  }
}

fn read_row(line: Str, columns: Columns, competition: Competition) -> ListedRow? {
  fields = fields_of(line)
  ListedRow {
    date: try read_date(try fields.get(columns.date)),
    home: try competition.spellings.get(spelling_key(try fields.get(columns.home))),
    away: try competition.spellings.get(spelling_key(try fields.get(columns.away))),
    score: try match columns.score {
      :whole(at) => read_score(try fields.get(at))
      :apart(home, away) => read_goals(try fields.get(home), try fields.get(away))
    },
  }
}

fn read_date(field: Str) -> time.Date? {
  [day, month, year] = field.split('/').list() else return time.Date.parse(field)
  time.Date.parse("{year}-{month}-{day}")
}

fn read_score(field: Str) -> Score? {
  score.parse(single_spaced(field).replace(" -", "-").replace("- ", "-").lower_ascii())
}

fn read_goals(home: Str, away: Str) -> Score? { Score { goals: try score.goals_of(home, away) } }
