// Reads a competition file. README.md describes the format.
import time
import unicode
import ./competition {
  Competition, Format, Kickoff, League, Match, Points, Ranking, Side, Stage, has_distinct_ids,
}
import ./knockout { Tie, has_right_size }
import ./lines { BadLine, Line, spelling_key }

// The line that opens a stage, and the lines below it.
data Section { heading: Line, name: Text, format: Format, body: List<Line> }

// The stage that a side is entered in, and its position among that stage's sides.
data Entrant { stage: Size, side: Size }

// `stage_positions` and `entered` find a stage by its `spelling_key`, and a side by its `side_key`.
// `stage_names` is kept ready for searching, since each team's name is searched for all of them.
type Reader {
  stages: List<Stage> = [],
  stage_positions: Map<Text, Size> = Map(),
  stage_names: List<SoughtName> = [],
  matches: List<Match> = [],
  id_keys: Set<Text> = Set(),
  entered: Map<Side, Entrant> = Map(),
}
  claim has_distinct_ids(@matches)
  claim every fixture in @matches { @id_keys.has(fixture.id.lower_ascii()) }

pub fn read(file: Str) -> Competition {
  claim if succeeds { has_distinct_ids(result.matches) }

  all = lines.meaningful(file)
  opening = all.first() else fail BadLine { number: 1, problem: "the file is empty" }
  title = setting(opening, "competition") else fail opening.bad("expected `competition: NAME`")

  var reader = Reader {}
  outline = all[1..].filter(line => setting(line, "alias") is none)
  for section in sections(outline) { reader.add_stage(section) }

  var found = Competition { title, stages: reader.stages, matches: reader.matches }
  found.spellings = read_spellings(all[1..], found.teams())
  found
}

// An `alias:` line belongs to no stage, and may come before its team is entered.
fn read_spellings(all: [Line], teams: [Text]) -> Map<Text, Text> {
  own_names = Map.of(teams, team => (spelling_key(team), team))
  var spellings = copy own_names
  for line in all {
    alias = setting(line, "alias") else continue
    (name, some(others)) = alias.cut_last('=') else fail line.bad(expected_alias)
    team =
      own_names.get(spelling_key(name)) else fail line.bad("this team isn't in the competition")
    for other in others.split(',') {
      if other.is_blank() { fail line.bad(expected_alias) }
      if spellings.get_or_insert(spelling_key(other), team) != team {
        fail line.bad("a spelling here belongs to another team")
      }
    }
  }

  spellings
}

const expected_alias = "expected `alias: TEAM = SPELLING, SPELLING`"

// Returns the value of a line such as `teams: Ashford, Brill`, if the line has this key.
fn setting(line: Line, key: Str) -> Str? { line.text.strip_prefix(key)?.strip_prefix(": ") }

fn sections(all: [Line]) -> List<Section> {
  var found = List<Section>()
  for line in all {
    if read_heading(line) is some((name, format)) {
      found.push(Section { heading: line, name, format, body: [] })
    } else if found.is_empty() {
      fail line.bad("expected a stage, such as `league: NAME`")
    } else {
      found[found.size - 1].body.push(line)
    }
  }

  found
}

fn read_heading(line: Line) -> (Str, Format)? {
  if setting(line, "league") is some(name) { return (name, :league(League {})) }
  for tie in Tie.all {
    if setting(line, tie.heading) is some(name) { return (name, :tie(tie)) }
  }

  none
}

fn Reader.add_stage(edit self, section: Section) {
  heading = section.heading
  if @find_stage(section.name) is not none { fail heading.bad("another stage has this name") }

  first = @matches.size
  var stage = Stage { name: section.name, format: section.format, sides: [], first, end: first }
  match section.format {
    :league(_) => @read_league(edit stage, section.body)
    :tie(tie) => {
      @read_tie(edit stage, tie, section.body)
      if not has_right_size(tie, section.body.size) {
        fail heading.bad("this stage should have {tie.expected}")
      }
    }
  }

  stage.end = @matches.size
  if stage.end == first { fail heading.bad("this stage has no matches") }
  if not stage.is_linked(@matches) {
    fail heading.bad("a side that comes from an earlier stage has no match in this one")
  }

  @stage_positions[spelling_key(stage.name)] = @stages.size
  @stage_names.push(sought_name(stage.name))
  @stages.push(stage)
}

fn Reader.find_stage(self, name: Str) -> Size? { @stage_positions.get(spelling_key(name)) }

fn Reader.read_league(edit self, edit stage: Stage, body: [Line]) {
  var league = League {}
  for line in body {
    if setting(line, "teams") is some(names) {
      for name in names.split(',') { @enter(edit stage, @read_side(line, name), line) }
    } else if setting(line, "points") is some(numbers) {
      league.points = read_points(numbers) else fail line.bad("expected `points: WIN DRAW LOSS`")
    } else if setting(line, "ranking") is some(wording) {
      league.ranking = Ranking.all.first_where(ranking => ranking.wording == wording)
        else fail line.bad("expected `ranking: head-to-head` or `ranking: goal difference`")
    } else if setting(line, "tiebreak") is some(names) {
      for name in names.split(',') { league.tiebreak.push(@find_side(name, line)) }
    } else {
      @add_match(read_fixture(line), line)
    }
  }

  stage.format = :league(league)
}

fn read_points(text: Str) -> Points? {
  [win, draw, loss] = text.words().map(word => u16.of(try word.to_u64())) else return none
  Points { win: try win, draw: try draw, loss: try loss }
}

// A tie's sides are those of its first match.
fn Reader.read_tie(edit self, edit stage: Stage, tie: Tie, body: [Line]) {
  for index, line in body {
    fixture = read_fixture(line)
    if index == 0 {
      for name in [fixture.home, fixture.away] { @enter(edit stage, @read_side(line, name), line) }
    }

    @add_match(fixture, line)
    if index > 0 {
      [before, this] = @matches.last_items(2) else panic("this isn't the tie's first match")
      if this.kickoff.instant() < before.kickoff.instant() {
        fail line.bad("a tie's matches have to be in date order")
      }

      if tie == :away_goals and this.home == before.home {
        fail line.bad("away goals need each side to be at home once")
      }
    }
  }
}

fn Reader.read_side(self, line: Line, text: Str) -> Side {
  name = text.trim()
  if name.is_empty() { fail line.bad("a team's name is missing") }
  reference = read_reference(name) else return :team(name)
  source = @find_stage(reference.stage_name) else fail line.bad("no earlier stage has this name")

  stage = @stages[source]
  if (stage.format is :league(_)) != reference.is_to_league {
    fail line.bad("write `winner of` or `loser of` for a tie, and `1st in` for a league")
  }

  if not 1 <= reference.position <= stage.sides.size { fail line.bad("there's no such place") }
  :placed(source, reference.position - 1)
}

// A side such as `winner of Semi-final 1` or `2nd in Group A`.
data Reference { stage_name: Text, position: Int, is_to_league: Bool }

fn read_reference(text: Str) -> Reference? {
  (first, some(rest)) = text.cut(' ') else return none
  (second, some(stage_name)) = rest.cut(' ') else return none
  word = first.lower_ascii()
  match (word[..], second.lower_ascii()[..]) {
    ("winner", "of") => Reference { stage_name, position: 1, is_to_league: false }
    ("loser", "of") => Reference { stage_name, position: 2, is_to_league: false }
    (_, "in") => {
      Reference { stage_name, position: try read_ordinal(word), is_to_league: true }
    }
    else => none
  }
}

fn read_ordinal(word: Str) -> Int? {
  digits = try ["st", "nd", "rd", "th"].filter_map(suffix => word.strip_suffix(suffix)).first()
  digits.to_int()
}

// A stage's name is looked for by its `spaced_words`, or as it's written if it has only symbols.
type SoughtName = words(Text) | symbols(Text)

fn sought_name(name: Str) -> SoughtName {
  words = spaced_words(name)
  if words.is_blank() { :symbols(name) } else { :words(words) }
}

// Says whether a name is like `fifth in League`.
fn Reader.names_earlier_stage(self, name: Str) -> Bool {
  words = spaced_words(name)
  @stage_names.any(sought => match sought {
    :words(stage_words) => words.contains(stage_words)
    :symbols(written) => name.contains(written)
  })
}

// Says whether a name is like `S1 winner`, with an earlier match's id and a word for a place.
fn Reader.names_match_and_place(self, name: Str) -> Bool {
  words = spaced_words(name)
  has_place_word(words) and @matches.any(fixture => {
    (before, some(after)) = words.cut_text(spaced_words(fixture.id)) else return false
    has_place_word(before) or has_place_word(after)
  })
}

const place_words =
  "winner winners champion champions loser losers losing runner runners first second third fourth"

fn has_place_word(words: Str) -> Bool {
  words.words().any(word => place_words.words().has(word) or read_ordinal(word) is not none)
}

// Turns `Semi-final (1)` into ` semi final 1 `, so that a search for it finds only whole words.
fn spaced_words(name: Str) -> Text {
  words = unicode.split_where(spelling_key(name), c => {
    c.is_space() or unicode.is_punctuation_or_symbol(c)
  })

  " {words.filter(word => not word.is_empty()).join(" ")} "
}

// Sides are the same if their keys are, however they're capitalized.
fn side_key(side: Side) -> Side {
  if side is :team(name) { :team(spelling_key(name)) } else { side }
}

// A team is named in one stage only. Its name in a later one would show that it got through.
fn Reader.enter(edit self, edit stage: Stage, side: Side, line: Line) {
  // If a mistyped place were taken for a team, it would no longer reveal its stage, and a followed
  // team would be lost track of.
  if side is :team(name) and (@names_earlier_stage(name) or @names_match_and_place(name)) {
    fail line.bad(
      "a side here looks like a place in an earlier stage. Write just `winner of STAGE`, `loser of STAGE` or `1st in STAGE`, and any time as 19:45. If it's a real team, give that stage another name"
    )
  }

  key = side_key(side)
  if @entered.has(key) {
    fail line.bad(
      "a side here is already entered. For a later stage, write `winner of STAGE` or `1st in STAGE`"
    )
  }

  @entered[key] = Entrant { stage: @stages.size, side: stage.sides.size }
  stage.sides.push(side)
}

// A match's line, before its sides have been looked up.
data Fixture { id: Text, kickoff: Kickoff, home: Text, away: Text }

fn read_fixture(line: Line) -> Fixture {
  (id, some(after_id)) = line.text.cut(' ') else fail line.bad(expected_match)
  if id.ends_with(":") { fail line.bad("this stage has no such setting") }
  if not is_id(id) {
    fail line.bad("a match's id has only letters, digits, - and _")
  }

  (date_text, some(after_date)) = after_id.cut(' ') else fail line.bad(expected_match)
  date = time.Date.parse(date_text) else fail line.bad("expected a date, such as 2027-01-31")
  (clock, sides) = cut_time(after_date) else fail line.bad("expected a time, such as 19:45")
  [home, away] = sides.split_text(" v ").list() else fail line.bad(expected_match)
  Fixture { id, kickoff: Kickoff { date, time: clock }, home, away }
}

const expected_match = "expected a match: `ID DATE [TIME] HOME v AWAY`"

// An id can't start with a dash, or the command line would take it for an option.
fn is_id(id: Str) -> Bool {
  not id.starts_with("-") and id.bytes.all(b => b.is_letter() or b.is_digit() or b is '-' | '_')
}

// Splits off a leading time, if there is one. Returns none if it's a time that doesn't exist.
fn cut_time(text: Str) -> (time.TimeOfDay?, Str)? {
  (word, some(rest)) = text.cut(' ') else return (none, text)
  (hours, some(minutes)) = word.cut(':') else return (none, text)
  if hours.to_u64() is none { return (none, text) }
  clock = try time.TimeOfDay.of(try hours.to_int(), try minutes.to_int(), 0)
  (clock, rest)
}

fn Reader.add_match(edit self, fixture: Fixture, line: Line) {
  home = @find_side(fixture.home, line)
  away = @find_side(fixture.away, line)
  if home == away { fail line.bad("a side can't play itself") }
  if not @id_keys.add(fixture.id.lower_ascii()) { fail line.bad("another match has this id") }
  @matches.push(Match { id: fixture.id, stage: @stages.size, kickoff: fixture.kickoff, home, away })
}

// Returns a side's position in the stage that's being read.
fn Reader.find_side(self, text: Str, line: Line) -> Size {
  if @entered.get(side_key(@read_side(line, text))) is some(entrant)
      and entrant.stage == @stages.size {
    return entrant.side
  }

  fail line.bad("a side here isn't in this stage")
}
