// What's kept between runs. It's binary, so that opening the file doesn't give a score away.
part memory_spec, proofs/memory

import bytes { Bytes }
import time
import ./competition { Competition, Match, has_distinct_ids }
import ./fan { Fan }
import ./lineups { Lineups }
import ./published { Placing, PlacedRows }
import ./results_file { ResultLine }
import ./score { Score }
import ./screen { Results }

// `results` were given by id and `placed_rows` by the rows of lists, and both have the hidden ones
// too. `reported` is those that the last roundup could show. For each result of either kind,
// `last_days` has the latest day that its match could have been meant to be on.
pub data Season {
  fan: Fan = Fan {},
  results: Results = Map(),
  reported: Results = Map(),
  last_days: Map<Text, time.Date> = Map(),
  placed_rows: PlacedRows = Map(),
  lineups: Lineups = Map(),
}

// Memories have this field under its first name.
pub Season is Bytes { placed_rows as "scorelines" }

// Each competition is kept under its title, so a mark can't land on another's match of the same id.
pub data Memory { seasons: Map<Text, Season> = Map() }

pub Memory is Bytes { is_saved = true }

pub data NotAMemory {}

// This keeps some other file that's named by mistake from being taken for a memory and replaced.
const signature = "scores memory\n"

pub fn decode(saved: [u8]?) -> Memory {
  contents = saved else return Memory {}
  body = contents.strip_prefix(signature) else fail NotAMemory {}
  bytes.try_decode<Memory>(body) else fail NotAMemory {}
}

pub fn Memory.encode(self) -> List<u8> {
  // The next run reads back what this one saves.
  claim decode(result) == self

  concat([signature, bytes.encode(self)])
}

// `taken_over` has the ids whose sides have changed, and `forgotten` has those whose results had
// been reported and are now forgotten.
pub data Update { season: Season, taken_over: Set<Text>, forgotten: Set<Text> }

// Fits a season to the competition file as it is now, by forgetting the results whose ids have new
// matches, and adds those that are given by id today.
pub fn Season.updated(
  take self,
  result_lines: [ResultLine],
  competition: Competition,
  today: time.Date,
) -> Update {
  spec before = old self
  claim has_right_results(result.season, before, result_lines, competition)
  claim has_right_days(result.season, before, result_lines, competition.matches, today)
  claim if has_distinct_ids(competition.matches) {
    has_no_stale_result(result.season, competition.matches)
  }

  claim has_right_rows(result.season, before, result_lines, Set(), competition, today)
  claim every id, row in result.season.placed_rows { before.placed_rows.get(id) == row }

  claim identical(result.taken_over, lineups.taken_over(before.lineups, competition))
  claim identical(result.season.lineups, lineups.brought_up_to_date(before.lineups, competition))
  claim identical(result.season.fan, before.fan)
  claim identical(result.season.reported, before.reported)
  claim every id: Text {
    result.forgotten.has(id) == (before.reported.has(id) and is_outdated(before, competition, id))
  }

  taken_over = lineups.taken_over(@lineups, competition)
  outdated = @outdated_ids(competition.matches, taken_over)
  prove every id: Text { outdated.has(id) == is_outdated(before, competition, id) }

  forgotten = @reported_among(outdated)
  @forget_results(outdated)
  @lineups = lineups.brought_up_to_date(@lineups, competition)

  spec kept = @results
  days = Map.of(competition.matches, fixture => (fixture.id, fixture.last_day_meant(today)))
  @date_older_results(days, today)
  @add_results(result_lines, days, today)
  prove every id: Text {
    latest_score(kept, result_lines, id)
      == if is_given(result_lines, id) {
        latest_score(before.results, result_lines, id)
      } else {
        kept.get(id)
      }
  } by {
    only_what_is_given_changes(kept, before.results, result_lines, id)
  }

  Update { season: self, taken_over, forgotten }
}

pub fn Season.remember_rows(edit self, placing: Placing, matches: [Match], today: time.Date) {
  claim identical(@placed_rows, placing.placed_rows)
  claim every id: Text {
    if placing.fresh.has(id) and any fixture in matches { fixture.id == id } {
      @last_days.get(id) is some(day) and is_new_last_day(day, matches, id, today)
    } else {
      @last_days.get(id) == (old @last_days).get(id)
    }
  }

  @placed_rows = placing.placed_rows
  for fixture in matches {
    if placing.fresh.has(fixture.id) { @last_days[fixture.id] = fixture.last_day_meant(today) }
  }
}

// A match isn't the one that its id's result was given for if it has taken over that id, or has
// moved past the result's last day.
fn Season.outdated_ids(self, matches: [Match], taken_over: Set<Text>) -> Set<Text> {
  claim every id: Text {
    result.has(id) == any fixture in matches {
      fixture.id == id
        and (taken_over.has(id) or (@last_days.get(id) is some(day) and fixture.kickoff.date > day))
    }
  }

  outdated = matches.filter(fixture => {
    taken_over.has(fixture.id)
      or (@last_days.get(fixture.id) is some(day) and fixture.kickoff.date > day)
  })

  Set.of(outdated.map(fixture => fixture.id))
}

fn Season.reported_among(self, ids: Set<Text>) -> Set<Text> {
  claim every id: Text { result.has(id) == (@reported.has(id) and ids.has(id)) }

  Set.of(@reported.keys().filter(id => ids.has(id)))
}

fn Season.forget_results(edit self, ids: Set<Text>) {
  claim every id: Text {
    if ids.has(id) {
      not @results.has(id) and not @placed_rows.has(id) and not @last_days.has(id)
    } else {
      @results.get(id) == (old @results).get(id)
        and @placed_rows.get(id) == (old @placed_rows).get(id)
        and @last_days.get(id) == (old @last_days).get(id)
    }
  }

  for id in ids { @forget_result(id) }
}

fn Season.forget_result(edit self, id: Str) {
  _ = @results.swap_remove(id)
  _ = @placed_rows.swap_remove(id)
  _ = @last_days.swap_remove(id)
}

// The last day that's meant by a result that's given today. `days` has those of the file's matches.
// A match that isn't in the file now may come back, in a later season.
fn last_day_for(id: Str, days: Map<Text, time.Date>, today: time.Date) -> time.Date {
  days.get(id) else today
}

// The earliest memories kept no last days, so their results count as given today.
fn Season.date_older_results(edit self, days: Map<Text, time.Date>, today: time.Date) {
  claim every id: Text {
    @last_days.get(id)
      == if @results.has(id) and not (old @last_days).has(id) {
        last_day_for(id, days, today)
      } else {
        (old @last_days).get(id)
      }
  }

  for id, _ in @results {
    if not @last_days.has(id) { @last_days[id] = last_day_for(id, days, today) }
  }
}

fn Season.add_results(
  edit self,
  result_lines: [ResultLine],
  days: Map<Text, time.Date>,
  today: time.Date,
) {
  claim every id: Text {
    @results.get(id) == latest_score(old @results, result_lines, id)
  }

  claim every id: Text {
    @last_days.get(id)
      == if is_given(result_lines, id) {
        @results.get(id).map(_ => last_day_for(id, days, today))
      } else {
        (old @last_days).get(id)
      }
  }

  claim every id: Text {
    @placed_rows.get(id)
      == if is_given(result_lines, id) { none } else { (old @placed_rows).get(id) }
  }

  for line in result_lines {
    if line.score is some(score) {
      _ = @placed_rows.swap_remove(line.id)
      @results[line.id] = score
      @last_days[line.id] = last_day_for(line.id, days, today)
    } else {
      @forget_result(line.id)
    }
  }
}

test "a memory reads back as it was saved" (memory: Memory) {
  expect decode(memory.encode()) == memory
}

test "only a missing file is an empty memory" {
  expect decode(none) == Memory {}
  expect decode(each("", "competition: Cup", signature).bytes) fails NotAMemory {}
}
