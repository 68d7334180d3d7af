// Plays out whole tournaments, and compares what the real command prints with a plain model of
// the rules. The model knows just this one competition, and calls none of the program's code.
import time
import server/scenarios { write_file }
import ./tool { roundup, with_tool }

const competition_file = """
  competition: Model
  league: Group
    teams: Ash, Bay, Cot
    tiebreak: Cot, Ash, Bay
    a 2027-01-01 Ash v Bay
    b 2027-01-02 Bay v Cot
    c 2027-01-03 Cot v Ash
  two legs: Semi
    s1 2027-01-04 1st in Group v Dee
    s2 2027-01-05 Dee v 1st in Group
  series: Best
    p1 2027-01-06 2nd in Group v Ely
    p2 2027-01-07 2nd in Group v Ely
    p3 2027-01-08 2nd in Group v Ely
  knockout with replay: Final
    f1 2027-01-09 winner of Semi v winner of Best
    f2 2027-01-10 winner of Semi v winner of Best
  """

// Each match, with all that it gives away, directly or not.
table Id | gives_away: Str {
  a      | ""
  b      | ""
  c      | ""
  s1     | "a b c"
  s2     | "a b c s1"
  p1     | "a b c"
  p2     | "a b c p1"
  p3     | "a b c p1 p2"
  f1     | "a b c s1 s2 p1 p2 p3"
  f2     | "a b c s1 s2 p1 p2 p3 f1"
}

fn Id.reveals(self, other: Id) -> Bool { @gives_away.words().has(other.name) }

type Team = ash | bay | cot | dee | ely

fn Team.title(self) -> Text { @name[..1].upper_ascii() + @name[1..] }

type Few = Int where 0 <= it <= 2

// The goals in a match, and who would win a shoot-out.
data Luck { home: Few, away: Few, home_wins_shootout: Bool }

fn Luck.home_wins(self) -> Bool {
  if @home == @away { @home_wins_shootout } else { @home > @away }
}

data Played { home: Team, away: Team, luck: Luck, has_shootout: Bool = false }

// What really happened. A match that wasn't needed isn't here.
type World = Map<Id, Played>

data Tally {
  team: Team,
  won: Int = 0,
  drawn: Int = 0,
  lost: Int = 0,
  scored: Int = 0,
  conceded: Int = 0,
}

fn Tally.points(self) -> Int { 3 * @won + @drawn }

fn tally(team: Team, games: [Played]) -> Tally {
  var total = Tally { team }
  for game in games {
    if game.home != team and game.away != team { continue }
    (own, other) = if game.home == team {
      (game.luck.home, game.luck.away)
    } else {
      (game.luck.away, game.luck.home)
    }

    total.scored += own
    total.conceded += other
    if own > other {
      total.won += 1
    } else if own == other {
      total.drawn += 1
    } else {
      total.lost += 1
    }
  }

  total
}

fn play(luck: [Luck; 10]) -> World {
  var world = World()
  world[:a] = Played { home: :ash, away: :bay, luck: luck[0] }
  world[:b] = Played { home: :bay, away: :cot, luck: luck[1] }
  world[:c] = Played { home: :cot, away: :ash, luck: luck[2] }
  group = [Team.cot, Team.ash, Team.bay].sorted_by(team => -tally(team, world.values()).points())

  lead = luck[3].home - luck[3].away + luck[4].away - luck[4].home
  world[:s1] = Played { home: group[0], away: :dee, luck: luck[3] }
  world[:s2] = Played { home: :dee, away: group[0], luck: luck[4], has_shootout: lead == 0 }
  is_dee_through = if lead == 0 { luck[4].home_wins_shootout } else { lead < 0 }

  is_split = luck[5].home_wins() != luck[6].home_wins()
  for id in [Id.p1, Id.p2, Id.p3] {
    if id == :p3 and not is_split { break }
    own = luck[Int(id)]
    world[id] = Played { home: group[1], away: :ely, luck: own, has_shootout: own.home == own.away }
  }

  home = if is_dee_through { Team.dee } else { group[0] }
  away = if luck[if is_split { 7 } else { 5 }].home_wins() { group[1] } else { Team.ely }
  world[:f1] = Played { home, away, luck: luck[8] }
  if luck[8].home == luck[8].away {
    world[:f2] = Played { home, away, luck: luck[9], has_shootout: luck[9].home == luck[9].away }
  }

  world
}

fn Played.score(self) -> Text {
  kicks = if not @has_shootout {
    ""
  } else if @luck.home_wins_shootout {
    " pens 5-4"
  } else {
    " pens 4-5"
  }

  "{@luck.home}-{@luck.away}{kicks}"
}

// How results reach the program.
data Feed { option: Text, text: Text }

fn by_id(world: World) -> Feed {
  Feed { option: "-r", text: world.map((id, game) => "{id.name} {game.score()}").join("\n") }
}

// How a publisher gives a match, and where in the list.
data Printing { is_turned: Bool, turn: Few }

fn Played.turned(self) -> Played {
  luck = Luck {
    home: @luck.away,
    away: @luck.home,
    home_wins_shootout: not @luck.home_wins_shootout,
  }

  Played { ..self, home: @away, away: @home, luck }
}

fn as_list(world: World, printings: [Printing; 10]) -> Feed {
  rows = world.keys().sorted_by(id => printings[Int(id)].turn).map(id => {
    game = if printings[Int(id)].is_turned { world[id].turned() } else { world[id] }
    "{(Int(id) + 1).zero_pad(2)}/01/2027,{game.home.name},{game.away.name},{game.score()}\n"
  })

  Feed { option: "--published", text: "date,home,away,score\n" + rows.join("") }
}

type Action = watched | give_up | save

// Some matches are marked, and the first few may be watched so that later rounds are reached.
data Step { watched_first: WatchedCount, marks: [(Id, Action)?; 3], follow: Team? }
type WatchedCount = Int where 0 <= it <= 10

data Viewer { marks: Map<Id, Action> = Map(), following: Set<Team> = Set() }

// Takes a step, and returns the options that tell the program about it.
fn Viewer.take_step(edit self, step: Step) -> Text {
  var given = Map.of(Id.all[..step.watched_first], id => (id, Action.watched))
  for mark in step.marks {
    if mark is some((id, action)) { given[id] = action }
  }

  var options = ""
  for id, action in given {
    @marks[id] = action
    options.add(" --{action.name.replace("_", "-")} {id.name}")
  }

  if step.follow is some(team) {
    _ = @following.add(team)
    options.add(" --follow {team.name}")
  }

  options
}

// Returns the matches whose results the viewer may see.
fn Viewer.allowed(self, world: World) -> List<Id> {
  var allowed = List<Id>()
  for id, game in world {
    is_kept = match @marks.get(id) {
      some(action) => action == :save
      none => @following.is_empty() or @following.has(game.home) or @following.has(game.away)
    }

    if not is_kept and world.all((other, _) => allowed.has(other) or not id.reveals(other)) {
      allowed.push(id)
    }
  }

  allowed
}

// Returns the roundup from a run that's given this feed.
fn Feed.give(self, memory: Str, options: Str) -> Text {
  roundup("cup --today 2027-02-01 --memory {memory} {@option} -{options}", @text)
}

// Returns the lines under a heading, with one space between their words.
fn section(text: Str, heading: Str) -> List<Text> {
  body = text.cut_text("\n{heading}\n").1 else return []
  body.cut_text("\n\n").0.lines().map(line => line.words().list().join(" "))
}

test "the results, the table and the backlog match the model" (luck: [Luck; 10], steps: [Step; 2])
    with scenarios {
  world = play(luck)
  with_tool([("cup", competition_file)], () => {
    var viewer = Viewer {}
    for step in steps {
      text = by_id(world).give("memory", viewer.take_step(step) + " --all")
      allowed = viewer.allowed(world)

      results = section(text, "Results")
      expect results.map(line => line.cut(' ').0) == allowed.map(id => id.name)
      for at, id in allowed {
        game = world[id]
        expect results[at].contains(
          "{game.home.title()} {game.luck.home}-{game.luck.away} {game.away.title()}"
        )
      }

      games = allowed.filter(id => id is :a | :b | :c).map(id => world[id])
      for team in [Team.ash, Team.bay, Team.cot] {
        row = tally(team, games)
        difference = "{if row.scored > row.conceded { "+" } else { "" }}{row.scored - row.conceded}"
        cells = "{row.won + row.drawn + row.lost} {row.won} {row.drawn} {row.lost} {row.scored} {row.conceded}"
        expect section(text, "Group")
          .any(line => line.ends_with("{team.title()} {cells} {difference} {row.points()}"))
      }

      order = section(text, "Watch in this order")
        .filter_map(line => Id.from_name(try line.words().get(1)))
      for turn, id in order {
        expect not allowed.has(id) and not order[turn..].any(later => id.reveals(later))
      }

      for id, game in world {
        is_followed = viewer.following.is_empty()
          or viewer.following.has(game.home)
          or viewer.following.has(game.away)
        if viewer.marks.get(id).map(action => action == :save) else is_followed {
          expect order.has(id)
        }
      }
    }
  })
}

// The second world goes its own way in every match that the viewer never gets to see, so it may
// have other finalists, a longer series or a replay.
test "two worlds that differ only in what's hidden print the same roundups" (
  luck: [Luck; 10],
  other_luck: [Luck; 10],
  steps: [Step; 3],
) with scenarios {
  world = play(luck)
  var viewer = Viewer {}, commands = List<Text>(), mixed = other_luck
  for step in steps {
    commands.push(viewer.take_step(step))
    for id in viewer.allowed(world) { mixed[Int(id)] = luck[Int(id)] }
  }

  other_world = play(mixed)
  with_tool([("cup", competition_file)], () => {
    for options in commands + [" --all"] {
      expect by_id(world).give("one", options) == by_id(other_world).give("other", options)
    }
  })
}

test "a list that's given once prints what the same results would by id" (
  luck: [Luck; 10],
  printings: [Printing; 10],
  steps: [Step; 3],
) with scenarios {
  world = play(luck)
  with_tool([("cup", competition_file)], () => {
    var viewer = Viewer {}
    for at, step in steps {
      options = viewer.take_step(step)
      given = if at == 0 { world } else { World() }
      expect as_list(given, printings).give("rows", options) == by_id(given).give("ids", options)
    }
  })
}

type Move = Int where -2 <= it <= 2

// Returns a list whose rows are out by these many days, for a calendar that may be more spread out.
fn moved_list(world: World, moves: [Move; 10], days_apart: Int) -> Feed {
  rows = world.map((id, game) => {
    date = date_of(id, days_apart, moves[Int(id)])
    "{date},{game.home.name},{game.away.name},{game.score()}\n"
  })

  Feed { option: "--published", text: "date,home,away,score\n" + rows.join("") }
}

fn date_of(id: Id, days_apart: Int, moved: Int = 0) -> time.Date {
  time.Date.of(2026, 12, 1)?.plus_days(Int(id) * days_apart + moved) else panic("that's a date")
}

fn spread_out(days_apart: Int) {
  var file = Text(competition_file)
  for id in Id.all {
    old_date = "2027-01-{(Int(id) + 1).zero_pad(2)}"
    file = file.replace("{id.name} {old_date}", "{id.name} {date_of(id, days_apart)}")
  }

  write_file("cup", file)
}

test "with matches five days apart, rows that are out print what the same results would by id" (
  luck: [Luck; 10],
  moves: [Move; 10],
  step: Step,
) with scenarios {
  world = play(luck)
  var viewer = Viewer {}
  options = viewer.take_step(step)
  with_tool([("cup", competition_file)], () => {
    spread_out(5)
    expect moved_list(world, moves, 5).give("rows", options) == by_id(world).give("ids", options)
  })
}

// Three days is the closest that matches can be without one's row landing on another's own date.
test "with matches three days apart, a hidden match's row has no say on whichever day it's dated" (
  luck: [Luck; 10],
  moves: [Move; 10],
  step: Step,
) with scenarios {
  world = play(luck)
  var viewer = Viewer {}, seen = copy world
  options = viewer.take_step(step)
  allowed = viewer.allowed(world)
  seen.retain((id, _) => allowed.has(id))
  with_tool([("cup", competition_file)], () => {
    spread_out(3)
    expect moved_list(world, moves, 3).give("one", options)
      == moved_list(seen, moves, 3).give("other", options)
  })
}

// A hidden match's row may have another score, other teams or be left out.
test "two lists that differ only in what's hidden print the same roundups" (
  luck: [Luck; 10],
  other_luck: [Luck; 10],
  is_left_out: [Bool; 10],
  printings: [Printing; 10],
  steps: [Step; 3],
) with scenarios {
  world = play(luck)
  var viewer = Viewer {}, commands = List<Text>(), other_world = play(other_luck)
  other_world.retain((id, _) => not is_left_out[Int(id)])
  for step in steps {
    commands.push(viewer.take_step(step))
    for id in viewer.allowed(world) { other_world[id] = world[id] }
  }

  with_tool([("cup", competition_file)], () => {
    for options in commands + [" --all"] {
      expect as_list(world, printings).give("one", options)
        == as_list(other_world, printings).give("other", options)
    }
  })
}
