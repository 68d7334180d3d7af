// What one run does to the memory, and what it has to say, apart from reading and writing files.
import time
import ./competition { Competition, has_distinct_ids }
import ./lineups
import ./memory {
  Memory, Season, Update, agree_on_shown_days, has_no_stale_result, has_right_days,
  has_right_results, has_right_rows,
}
import ./published { Placing, Sources, say_the_same_where_open }
import ./published_file { ListedRow }
import ./request { Request }
import ./results_file { ResultLine }
import ./roundup { Occasion }
import ./screen { DatedScore, agree_where_open }
import ./view { View }

// All that a run is given, except for results and rows.
pub data Command { competition: Competition, request: Request, today: time.Date, is_full: Bool }

pub data Outcome { memory: Memory, text: Text }

spec fn Command.season_in(self, memory: Memory) -> Season {
  memory.seasons.get(@competition.title) else Season {}
}

spec fn Command.update(self, memory: Memory, result_lines: [ResultLine]) -> Update {
  @season_in(memory).updated(result_lines, @competition, @today)
}

fn Command.occasion(self, update: Update) -> Occasion {
  claim result.today == @today
    and result.is_full == @is_full
    and identical(result.reported, update.season.reported)
    and identical(result.forgotten, update.forgotten)

  Occasion {
    today: @today,
    reported: update.season.reported,
    forgotten: update.forgotten,
    is_full: @is_full,
  }
}

// The results that a run works from: those given by id, and then the rows for the other matches.
spec fn Command.placing(
  self,
  memory: Memory,
  result_lines: [ResultLine],
  rows: [ListedRow],
) -> Placing {
  given = @update(memory, result_lines).season
  published.place(@competition, given.results, given.placed_rows, rows)
}

pub fn Command.run(
  self,
  take memory: Memory,
  result_lines: [ResultLine],
  rows: [ListedRow],
) -> Outcome {
  spec before = @season_in(old memory)

  // It's refused just when the request is, and for that reason, so no result has a say in it.
  spec taken_over = lineups.taken_over(before.lineups, @competition)
  spec asked = request.apply(@request, before.fan, @competition, taken_over, @today)
  claim if fails refusal { asked fails refusal }

  // The request and the results are added to what was remembered.
  claim if succeeds { identical(@season_in(result.memory).fan, asked) }
  claim if succeeds {
    has_right_results(@season_in(result.memory), before, result_lines, @competition)
  }

  // No result is left for a match that has moved past the days that it could have been meant for.
  claim if succeeds {
    has_right_days(@season_in(result.memory), before, result_lines, @competition.matches, @today)
  }

  claim if succeeds and has_distinct_ids(@competition.matches) {
    has_no_stale_result(@season_in(result.memory), @competition.matches)
  }

  // The rows that matches have taken are remembered, and forgotten by the same rule.
  spec placing = @placing(old memory, result_lines, rows)
  claim if succeeds {
    after = @season_in(result.memory)
    identical(after.placed_rows, placing.placed_rows)
      and has_right_rows(after, before, result_lines, placing.fresh, @competition, @today)
  }

  // No row replaces a result that was given by id.
  claim if succeeds {
    every id, score in @season_in(result.memory).results {
      placing.results.get(id) == DatedScore { score }
    }
  }

  // The roundup is for the fan and the results that are now remembered, of both kinds.
  claim if succeeds {
    after = @season_in(result.memory)
    made = roundup.make(
      @competition,
      after.fan,
      placing.results,
      @occasion(@update(old memory, result_lines)),
    )
    result.text == made.text and identical(after.reported, made.reported)
  }

  // The next run goes by the sides that each id has now.
  claim if succeeds {
    identical(
      @season_in(result.memory).lineups,
      lineups.brought_up_to_date(before.lineups, @competition),
    )
  }

  // Other competitions are left alone.
  claim if succeeds {
    every title: Text {
      title == @competition.title
        or identical(result.memory.seasons.get(title), (old memory).seasons.get(title))
    }
  }

  edit season = memory.seasons.get_or_insert(@competition.title, Season {})
  update = season.updated(result_lines, @competition, @today)
  fan = request.apply(@request, season.fan, @competition, update.taken_over, @today)
  occasion = @occasion(update)
  season = Season { ..update.season, fan }
  placed = published.place(@competition, season.results, season.placed_rows, rows)
  season.remember_rows(placed, @competition.matches, @today)

  made = roundup.make(@competition, season.fan, placed.results, occasion)
  season.reported = made.reported
  Outcome { memory, text: made.text }
}

// The two memories differ at most in their results for this competition, and when those were given.
spec fn Command.are_alike(self, one: Memory, other: Memory) -> Bool {
  identical(@season_in(one).fan, @season_in(other).fan)
    and identical(@season_in(one).reported, @season_in(other).reported)
    and identical(@season_in(one).lineups, @season_in(other).lineups)
}

// No result or row, whether it's remembered or fresh, has a say in whether a command is refused, or
// why.
pub proof fn refusals_give_nothing_away(
  command: Command,
  one: Memory,
  result_lines: [ResultLine],
  rows: [ListedRow],
  other: Memory,
  other_lines: [ResultLine],
  other_rows: [ListedRow],
) {
  require command.are_alike(one, other)
  claim if command.run(one, result_lines, rows) fails refusal {
    (if command.run(other, other_lines, other_rows) returns _ { false })
      and if command.run(other, other_lines, other_rows) fails other_refusal {
        other_refusal == refusal
      }
  }
}

// Two runs whose results differ only for closed matches have the same text, whenever those results
// were given. They leave memories that are alike again, so the same goes for the next run, and for
// all that follow, as long as the results that are shown were given for the same days.
pub proof fn runs_give_nothing_away(
  command: Command,
  one: Memory,
  result_lines: [ResultLine],
  rows: [ListedRow],
  other: Memory,
  other_lines: [ResultLine],
  other_rows: [ListedRow],
) {
  require command.are_alike(one, other)
  require agree_on_shown_days(command.season_in(one), command.season_in(other))
  claim if command.run(one, result_lines, rows) returns first
      and command.run(other, other_lines, other_rows) returns second {
    season = command.season_in(first.memory)
    results = command.placing(one, result_lines, rows).results
    statuses = screen.screen(command.competition, season.fan, results)
    if agree_where_open(
      command.competition,
      statuses,
      results,
      command.placing(other, other_lines, other_rows).results,
    ) {
      first.text == second.text
        and command.are_alike(first.memory, second.memory)
        and if every at, fixture in command.competition.matches {
          if statuses.get(at) is some(:shown(_)) {
            season.last_days.get(fixture.id)
              == command.season_in(second.memory).last_days.get(fixture.id)
          }
        } {
          agree_on_shown_days(season, command.season_in(second.memory))
        }
    }
  }

  if command.run(one, result_lines, rows) returns first
      and command.run(other, other_lines, other_rows) returns _ {
    season = command.season_in(first.memory)
    occasion = command.occasion(command.update(one, result_lines))
    memory.only_shown_days_count(
      command.season_in(one),
      result_lines,
      command.season_in(other),
      other_lines,
      command.competition,
      command.today,
    )

    roundup.gives_nothing_away(
      command.competition,
      season.fan,
      command.placing(one, result_lines, rows).results,
      command.placing(other, other_lines, other_rows).results,
      occasion,
    )
  }
}

// The same, by what the lists say: if they differ only in their rows for closed matches, whether in
// the score, the teams or in having a row at all, the two runs have the same text.
pub proof fn lists_give_nothing_away(
  command: Command,
  one: Memory,
  result_lines: [ResultLine],
  rows: [ListedRow],
  other: Memory,
  other_lines: [ResultLine],
  other_rows: [ListedRow],
) {
  require command.are_alike(one, other), has_distinct_ids(command.competition.matches)
  require agree_on_shown_days(command.season_in(one), command.season_in(other))
  claim if command.run(one, result_lines, rows) returns first
      and command.run(other, other_lines, other_rows) returns second {
    fan = command.season_in(first.memory).fan
    statuses =
      screen.screen(command.competition, fan, command.placing(one, result_lines, rows).results)
    if say_the_same_where_open(
      View { competition: command.competition, statuses },
      command.sources(one, result_lines, rows),
      command.sources(other, other_lines, other_rows),
    ) {
      first.text == second.text and command.are_alike(first.memory, second.memory)
    }
  }

  runs_give_nothing_away(command, one, result_lines, rows, other, other_lines, other_rows)
  if command.run(one, result_lines, rows) returns first
      and command.run(other, other_lines, other_rows) returns _ {
    published.closed_rows_change_nothing(
      command.competition,
      command.season_in(first.memory).fan,
      command.sources(one, result_lines, rows),
      command.sources(other, other_lines, other_rows),
    )
  }
}

spec fn Command.sources(
  self,
  memory: Memory,
  result_lines: [ResultLine],
  rows: [ListedRow],
) -> Sources {
  given = @update(memory, result_lines).season
  Sources { by_id: given.results, remembered: given.placed_rows, rows }
}
