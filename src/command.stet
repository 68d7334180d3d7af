// What one run does to the memory, and what it has to say, apart from reading and writing files.
part command_spec, proofs/command

import time
import ./competition { Competition, has_distinct_ids }
import ./lineups
import ./memory {
  Memory, Season, Update, agree_on_shown_days, has_no_stale_result, has_right_days,
  has_right_results, has_right_rows,
}
import ./published { Placing, Sources, say_the_same_where_open }
import ./published_file { ListedRow }
import ./request { Request }
import ./results_file { ResultLine }
import ./roundup { Occasion }
import ./screen { DatedScore, agree_where_open }
import ./view { View }

// All that a run is given, except for results and rows.
pub data Command { competition: Competition, request: Request, today: time.Date, is_full: Bool }

pub data Outcome { memory: Memory, text: Text }

fn Command.occasion(self, update: Update) -> Occasion {
  claim result.today == @today
    and result.is_full == @is_full
    and identical(result.reported, update.season.reported)
    and identical(result.forgotten, update.forgotten)

  Occasion {
    today: @today,
    reported: update.season.reported,
    forgotten: update.forgotten,
    is_full: @is_full,
  }
}

pub fn Command.run(
  self,
  take memory: Memory,
  result_lines: [ResultLine],
  rows: [ListedRow],
) -> Outcome {
  spec before = @season_in(old memory)

  // It's refused just when the request is, and for that reason, so no result has a say in it.
  spec taken_over = lineups.taken_over(before.lineups, @competition)
  spec asked = request.apply(@request, before.fan, @competition, taken_over, @today)
  claim if fails refusal { asked fails refusal }

  // The request and the results are added to what was remembered.
  claim if succeeds { identical(@season_in(result.memory).fan, asked) }
  claim if succeeds {
    has_right_results(@season_in(result.memory), before, result_lines, @competition)
  }

  // No result is left for a match that has moved past the days that it could have been meant for.
  claim if succeeds {
    has_right_days(@season_in(result.memory), before, result_lines, @competition.matches, @today)
  }

  claim if succeeds and has_distinct_ids(@competition.matches) {
    has_no_stale_result(@season_in(result.memory), @competition.matches)
  }

  // The rows that matches have taken are remembered, and forgotten by the same rule.
  spec placing = @placing(old memory, result_lines, rows)
  claim if succeeds {
    after = @season_in(result.memory)
    identical(after.placed_rows, placing.placed_rows)
      and has_right_rows(after, before, result_lines, placing.fresh, @competition, @today)
  }

  // No row replaces a result that was given by id.
  claim if succeeds {
    every id, score in @season_in(result.memory).results {
      placing.results.get(id) == DatedScore { score }
    }
  }

  // The roundup is for the fan and the results that are now remembered, of both kinds.
  claim if succeeds {
    after = @season_in(result.memory)
    made = roundup.make(
      @competition,
      after.fan,
      placing.results,
      @occasion(@update(old memory, result_lines)),
    )
    result.text == made.text and identical(after.reported, made.reported)
  }

  // The next run goes by the sides that each id has now.
  claim if succeeds {
    identical(
      @season_in(result.memory).lineups,
      lineups.brought_up_to_date(before.lineups, @competition),
    )
  }

  // Other competitions are left alone.
  claim if succeeds {
    every title: Text {
      title == @competition.title
        or identical(result.memory.seasons.get(title), (old memory).seasons.get(title))
    }
  }

  edit season = memory.seasons.get_or_insert(@competition.title, Season {})
  update = replace(edit season, Season {}).updated(result_lines, @competition, @today)
  fan = request.apply(@request, update.season.fan, @competition, update.taken_over, @today)
  occasion = @occasion(update)
  season = Season { ..update.season, fan }
  placed = published.place(@competition, season.results, season.placed_rows, rows)
  season.remember_rows(placed, @competition.matches, @today)

  made = roundup.make(@competition, season.fan, placed.results, occasion)
  season.reported = made.reported
  Outcome { memory, text: made.text }
}
