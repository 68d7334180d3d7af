// scores COMPETITION [--results FILE] [--watched IDS] [--give-up IDS] ...
import cli
import io
import system
import time
import zone
import ./competition { Competition }
import ./competition_file
import ./fan { Mark }
import ./lines { BadLine }
import ./memory { NotAMemory, Season }
import ./request { Refusal, Request }
import ./results_file { Entry }
import ./roundup { Occasion }

// Prints the results, tables and fixtures that give away nothing about the matches that you have
// yet to watch, and an order in which to watch those. IDS is one or more match ids, as in A1,A2.
data Options {
  competition: cli.File,        // the competition's stages and fixtures
  results: cli.FileOrDash?,     // fresh results to remember
  watched: List<Text>,          // you have watched these matches
  give_up: List<Text>,          // you won't watch these matches
  give_up_through: time.Date?,  // give up on the matches up to this day, except saved ones
  save: List<Text>,             // protect these matches, whoever is playing
  follow: List<Text>,           // protect only the matches of the teams that you follow
  unfollow: List<Text>,         // stop following a team
  all: Bool,                    // print old results too, and every table and fixture
  today: time.Date?,            // use this date in place of today's
  memory: cli.File?,            // where to remember things (default: scores.memory)
}

Options is cli.Cli {
  competition as "COMPETITION",
  results as "-r --results FILE",
  watched as "-w --watched IDS",
  give_up as "-g --give-up IDS",
  give_up_through as "--give-up-through DATE",
  save as "-s --save IDS",
  follow as "--follow TEAM",
  unfollow as "--unfollow TEAM",
  all as "-a --all",
  today as "--today DATE",
  memory as "--memory FILE"
}

// Why a run stopped, in words for the fan.
data Failure { message: Text }

fn Options.request(self) -> Request {
  Request {
    marks: marked(@watched, :watched) + marked(@give_up, :given_up) + marked(@save, :saved),
    give_up_through: @give_up_through,
    follow: @follow,
    unfollow: @unfollow,
  }
}

fn marked(lists: [Text], mark: Mark) -> List<(Text, Mark)> {
  lists.flat_map(list => list.split(',').map(id => (Text(id.trim()), mark)))
}

fn local_date() -> time.Date {
  local = zone.local(system.time_zone()) catch e { fail Failure { message: "{e}. Use --today" } }
  local.to_local(Clock.now()).date
}

fn read_competition(path: Path) -> Competition {
  competition_file.read(io.read_text(path)) catch BadLine(bad) { fail bad_line("competition", bad) }
}

fn read_results(path: Path?, competition: Competition) -> List<Entry> {
  contents = io.reader_or_stdin(path).read_all()
  text = contents.utf8() else fail Failure { message: "the results file isn't UTF-8" }
  results_file.read(text, competition) catch bad { fail bad_line("results", bad) }
}

fn bad_line(file: Str, bad: BadLine) -> Failure {
  Failure { message: "line {bad.number} of the {file} file: {bad.problem}" }
}

// Brings the memory up to date in one save, and returns the roundup's text.
fn catch_up(options: Options) -> Text {
  competition = read_competition(options.competition.path())
  entries = if options.results is some(file) { read_results(file.path(), competition) } else { [] }
  today = options.today else local_date()

  var text = ""
  io.update(options.memory?.path() else "scores.memory", saved => {
    var remembered = memory.decode(saved)
    edit season = remembered.seasons.get_or_insert(competition.title, Season {})
    season.fan = request.apply(options.request(), season.fan, competition, today)
    season.add_results(entries)

    occasion = Occasion { today, reported: season.reported, is_full: options.all }
    made = roundup.make(competition, season.fan, season.results, occasion)
    season.reported = made.reported
    text = made.text
    remembered.encode()
  })

  text
}

fn report(exit_code: u8, message: Str) -> u8 {
  io.report(exit_code, "scores: {system.unquoted_line(message)}")
}

fn main() -> u8 {
  // All that's printed is a roundup, so what's proved of one holds of the output.
  claim before io.write_stdout(printed) {
    any roundup.make(_, _, _, _) returned made { printed == made.text.bytes }
  }

  options = cli.read<Options>("scores") catch e { return cli.report(e) }
  text = catch_up(options) catch e {
    return match e {
      Failure(failure) => report(1, failure.message)
      Refusal(refusal) => report(1, refusal.reason)
      NotAMemory(_) => report(1, "the memory file is damaged, or isn't one. It hasn't been changed")
      io.Error(error) => report(1, "{error.unquoted()}")
    }
  }

  io.write_stdout(text) catch e {
    return report(
      3,
      "the roundup was lost ({e.unquoted()}). Your changes are saved, and --all shows it again",
    )
  }

  0
}
