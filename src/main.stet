// scores COMPETITION [--results FILE] [--published FILE] [--watched IDS] ...
import cli
import io
import system
import time
import zone
import ./command { Command }
import ./competition { Competition }
import ./competition_file
import ./fan { Mark }
import ./lines { BadLine }
import ./memory { Memory, NotAMemory }
import ./published_file { ListedRow }
import ./request { Refusal, Request }
import ./results_file { ResultLine }

// Prints the results, tables and fixtures that give away nothing about the matches that you have
// yet to watch, and an order in which to watch those. IDS is one or more match ids, as in A1,A2.
data Options {
  competition: cli.File,            // the competition's stages and fixtures
  results: List<cli.FileOrDash>,    // fresh results to remember
  published: List<cli.FileOrDash>,  // a published list of results, as CSV
  watched: List<Text>,              // you have watched these matches
  give_up: List<Text>,              // you won't watch these matches
  give_up_through: time.Date?,      // give up on the matches up to this day, except saved ones
  save: List<Text>,                 // protect these matches, whoever is playing
  follow: List<Text>,               // protect only the matches of the teams that you follow
  unfollow: List<Text>,             // stop following a team
  all: Bool,                        // print old results too, and every table and fixture
  today: time.Date?,                // use this date in place of today's
  memory: cli.File?,                // where to remember things (default: scores.memory)
}

Options is cli.Cli {
  competition as "COMPETITION",
  results as "-r --results FILE",
  published as "--published FILE",
  watched as "-w --watched IDS",
  give_up as "-g --give-up IDS",
  give_up_through as "--give-up-through DATE",
  save as "-s --save IDS",
  follow as "--follow TEAM",
  unfollow as "--unfollow TEAM",
  all as "-a --all",
  today as "--today DATE",
  memory as "--memory FILE"
}

// Why a run stopped, in words for the fan.
data Failure { message: Text }

fn Options.request(self) -> Request {
  claim result.give_up_through == @give_up_through
    and result.follow == @follow
    and result.unfollow == @unfollow

  // Each id gets the mark of the option that it was listed under.
  claim every given in result.marks {
    match given.1 {
      :watched => lists_id(@watched, given.0)
      :given_up => lists_id(@give_up, given.0)
      :saved => lists_id(@save, given.0)
    }
  }

  // None that the fan asks to save is lost on the way.
  claim every id: Text {
    if lists_id(@save, id) { result.marks.has((id, :saved)) }
  }

  Request {
    marks: marked(@watched, :watched) + marked(@give_up, :given_up) + marked(@save, :saved),
    give_up_through: @give_up_through,
    follow: @follow,
    unfollow: @unfollow,
  }
}

spec fn lists_id(lists: [Text], id: Str) -> Bool {
  any list in lists {
    any part in list.parts(',') { part.trim() == id }
  }
}

fn marked(lists: [Text], mark: Mark) -> List<(Text, Mark)> {
  claim every given in result { given.1 == mark and lists_id(lists, given.0) }
  claim every id: Text {
    if lists_id(lists, id) { result.has((id, mark)) }
  }

  lists.flat_map(list => list.split(',').map(id => (Text(id.trim()), mark)))
}

fn local_date() -> time.Date {
  local = zone.local(system.time_zone()) catch e { fail Failure { message: "{e}. Use --today" } }
  local.to_local(Clock.now()).date
}

fn read_competition(path: Path) -> Competition {
  competition_file.read(io.read_text(path)) catch BadLine(bad) { fail bad_line("competition", bad) }
}

fn read_results(path: Path?, competition: Competition) -> List<ResultLine> {
  // This adds no test of its own on what the results are.
  claim every results_file.read returned result_lines { succeeds and result == result_lines }
  claim if succeeds { results_file.read returned _ }

  // It's given all that was read.
  claim before results_file.read(given, _) {
    last io.Reader.read_all returned all and all == given.bytes
  }

  contents = io.reader_or_stdin(path).read_all()
  text = contents.utf8() else fail Failure { message: "the results file isn't UTF-8" }
  results_file.read(text, competition) catch bad { fail bad_line("results", bad) }
}

fn read_all_results(files: [cli.FileOrDash], competition: Competition) -> List<ResultLine> {
  // Each file is read in turn, and nothing that it gives is left out.
  claim before read_results(path, _) {
    files.get(read_results.calls.size) is some(file) and path == file.path()
  }

  claim if succeeds {
    read_results.calls.size == files.size
      and result == read_results.calls.flat_map(call => call.result else List<ResultLine>())
  }

  var result_lines = List<ResultLine>()
  for file in files { result_lines += read_results(file.path(), competition) }
  result_lines
}

fn read_list(path: Path?, competition: Competition) -> List<ListedRow> {
  // This adds no test of its own on what the list says, and it's given all that was read.
  claim every published_file.read returned rows { succeeds and result == rows }
  claim if succeeds { published_file.read returned _ }
  claim before published_file.read(given, _) {
    last io.Reader.read_all returned all and all == given
  }

  contents = io.reader_or_stdin(path).read_all()
  published_file.read(contents, competition) catch missing {
    fail Failure { message: "the published list has no {missing.wording}" }
  }
}

fn read_all_lists(files: [cli.FileOrDash], competition: Competition) -> List<ListedRow> {
  // Each list is read in turn, and none of its rows is left out.
  claim before read_list(path, _) {
    files.get(read_list.calls.size) is some(file) and path == file.path()
  }

  claim if succeeds {
    read_list.calls.size == files.size
      and result == read_list.calls.flat_map(call => call.result else List<ListedRow>())
  }

  var rows = List<ListedRow>()
  for file in files { rows += read_list(file.path(), competition) }
  rows
}

fn bad_line(file: Str, bad: BadLine) -> Failure {
  Failure { message: "line {bad.number} of the {file} file: {bad.problem}" }
}

// This is a function of its own because a claim can't name what `io.update` failed with.
fn update_memory(file: cli.File?, change: fn([u8]?) -> List<u8> fails Refusal | NotAMemory) {
  io.update(file?.path() else "scores.memory", saved => change(saved))
}

// Brings the memory up to date in one save, and returns the roundup's text.
fn catch_up(options: Options) -> Text {
  claim fails == has_stopped()

  competition = read_competition(options.competition.path())
  result_lines = read_all_results(options.results, competition)
  rows = read_all_lists(options.published, competition)
  today = options.today else local_date()
  command = Command { competition, request: options.request(), today, is_full: options.all }

  var text = ""
  update_memory(options.memory, saved => {
    // The command runs on what the file holds, and the file gets the memory that comes of that.
    claim before memory.decode(contents) { contents == saved }
    claim if succeeds {
      last Command.run returned outcome
        and any Memory.encode(kept) returned contents {
          identical(kept, outcome.memory) and contents == result
        }
    }

    // Nothing else stops it.
    claim if fails { memory.decode failed _ or Command.run failed _ }

    outcome = command.run(memory.decode(saved), result_lines, rows)
    text = outcome.text
    outcome.memory.encode()
  })

  text
}

const damaged_memory = "the memory file is damaged, or isn't one. It hasn't been changed"

fn lost_roundup(error: io.Error) -> Text {
  "the roundup was lost ({error.unquoted()}). Your changes are saved, and --all shows it again"
}

fn report(exit_code: u8, message: Str) -> u8 {
  io.report(exit_code, "scores: {system.unquoted_line(message)}")
}

// This is the command that the fan gave, with what was read from the files that it names.
spec fn is_as_asked(command: Command, result_lines: [ResultLine], rows: [ListedRow]) -> Bool {
  any cli.read<Options>(_, _, _, _, _) returned options {
    command.request == options.request()
      and command.is_full == options.all
      and (if options.today is some(day) {
        command.today == day
      } else {
        any local_date() returned day { command.today == day }
      })
      and (any read_competition(path) returned found {
        path == options.competition.path() and identical(found, command.competition)
      })
      and (any read_all_results(files, _) returned found {
        identical(files, options.results) and found == result_lines
      })
      and any read_all_lists(files, _) returned found {
        identical(files, options.published) and found == rows
      }
  }
}

// The message is the request's own refusal, or says what couldn't be read or saved.
spec fn is_reason_to_stop(message: Str) -> Bool {
  (any read_competition failed Failure(failure) { message == failure.message })
    or (any read_results failed Failure(failure) { message == failure.message })
    or (any read_list failed Failure(failure) { message == failure.message })
    or (any local_date failed failure { message == failure.message })
    or (any request.apply failed refusal { message == refusal.reason })
    or (memory.decode failed _ and message == damaged_memory)
    or (any read_competition failed io.Error(error) { message == error.unquoted() })
    or (any read_results failed io.Error(error) { message == error.unquoted() })
    or (any read_list failed io.Error(error) { message == error.unquoted() })
    or (any update_memory failed io.Error(error) { message == error.unquoted() })
}

spec fn has_stopped() -> Bool {
  read_competition failed _
    or read_results failed _
    or read_list failed _
    or local_date failed _
    or io.update failed _
}

fn main() -> u8 {
  // The fan's own command is run, on the memory that has just been read.
  claim before Command.run(command, remembered, result_lines, rows) {
    is_as_asked(command, result_lines, rows)
      and last memory.decode returned found
      and identical(found, remembered)
  }

  // All that's printed is its roundup, and only once its memory has been saved.
  claim before io.write_stdout(printed) {
    io.update returned _ and last Command.run returned outcome and printed == outcome.text.bytes
  }

  // Nothing else is run, saved or printed.
  claim before Command.run(_, _, _, _) { io.update never returned _ }
  claim io.update.calls.size <= 1
  claim never uses Stdout except [io.write_stdout, cli.read, cli.report]
  claim never uses files except [files.read, io.update]

  // Standard error only says why a run stopped.
  claim before report(_, message) {
    is_reason_to_stop(message)
      or any io.write_stdout failed error { message == lost_roundup(error) }
  }

  claim report.calls.size == if result is 1 | 3 { 1 } else { 0 }
  claim before cli.report(error) {
    any cli.read<Options> failed found { identical(found, error) }
  }

  claim never uses Log except [report, cli.report, io.update]

  // The exit code only says which step failed, if any did.
  claim if cli.read<Options> returned _ {
    result == if has_stopped() { 1 } else if io.write_stdout failed _ { 3 } else { 0 }
  }

  // A run that isn't stopped prints its roundup, once.
  claim if cli.read<Options> returned _ and result != 1 { io.write_stdout.calls.size == 1 }

  options = cli.read<Options>("scores") catch e { return cli.report(e) }
  text = catch_up(options) catch e {
    return match e {
      Failure(failure) => report(1, failure.message)
      Refusal(refusal) => report(1, refusal.reason)
      NotAMemory(_) => report(1, damaged_memory)
      io.Error(error) => report(1, error.unquoted())
    }
  }

  io.write_stdout(text) catch e { return report(3, lost_roundup(e)) }

  0
}
