// What's kept between runs. It's binary, so that opening the file doesn't give a score away.
import bytes { Bytes }
import time
import ./competition { Match }
import ./fan { Fan }
import ./results_file { Entry }
import ./score { Score }
import ./screen { Results }

// `results` has the hidden ones too. `reported` is those that the last roundup could show. For
// each result, `last_days` has the latest day that its match could have been meant to be on.
pub data Season {
  fan: Fan = Fan {},
  results: Results = Map(),
  reported: Results = Map(),
  last_days: Map<Text, time.Date> = Map(),
}

// Each competition is kept under its title, so a mark can't land on another's match of the same id.
pub data Memory { seasons: Map<Text, Season> = Map() }

pub Memory is Bytes { is_saved = true }

pub data NotAMemory {}

// This keeps some other file that's named by mistake from being taken for a memory and replaced.
const signature = "scores memory\n"

pub fn decode(saved: [u8]?) -> Memory {
  contents = saved else return Memory {}
  body = contents.strip_prefix(signature) else fail NotAMemory {}
  bytes.try_decode<Memory>(body) else fail NotAMemory {}
}

pub fn Memory.encode(self) -> List<u8> {
  // The next run reads back what this one saves.
  claim decode(result) == self

  concat([signature, bytes.encode(self)])
}

// A later entry for a match replaces an earlier one.
pub spec fn latest_score(results: Results, entries: [Entry], id: Str) -> Score? {
  entry = entries.last() else return results.get(id)
  if entry.id == id { entry.score } else { latest_score(results, entries[..entries.size - 1], id) }
}

// A match that has moved past its result's last day isn't the one that the result was given for.
fn Season.has_moved_on(self, fixture: Match) -> Bool {
  @last_days.get(fixture.id) is some(day) and fixture.kickoff.date > day
}

// Returns the ids of the reported results that `update_results` is going to forget.
pub fn Season.outdated_reports(self, matches: [Match]) -> Set<Text> {
  outdated = matches.filter(fixture => @reported.has(fixture.id) and @has_moved_on(fixture))
  Set.of(outdated.map(fixture => fixture.id))
}

// Forgets the results whose matches have moved on, and adds those that are given today.
pub fn Season.update_results(edit self, entries: [Entry], matches: [Match], today: time.Date) {
  @forget_outdated_results(matches)
  @add_results(entries)
  @fill_in_last_days(matches, today)
}

fn Season.forget_outdated_results(edit self, matches: [Match]) {
  for fixture in matches {
    if @has_moved_on(fixture) {
      _ = @results.swap_remove(fixture.id)
      _ = @last_days.swap_remove(fixture.id)
    }
  }
}

// A result has no last day yet if it has just been given, or if the memory is from before those
// were kept.
fn Season.fill_in_last_days(edit self, matches: [Match], today: time.Date) {
  for fixture in matches {
    if @results.has(fixture.id) {
      _ = @last_days.get_or_insert(fixture.id, max(fixture.kickoff.date, today))
    }
  }

  // A match that isn't in the file now may come back, in a later season.
  for id, _ in @results { _ = @last_days.get_or_insert(id, today) }
}

fn Season.add_results(edit self, entries: [Entry]) {
  claim every id: Text { @results.get(id) == latest_score(old @results, entries, id) }

  for entry in entries {
    _ = @last_days.swap_remove(entry.id)
    match entry.score {
      some(score) => @results[entry.id] = score
      none => _ = @results.swap_remove(entry.id)
    }
  }
}

test "a memory reads back as it was saved" (memory: Memory) {
  expect decode(memory.encode()) == memory
}

test "only a missing file is an empty memory" {
  expect decode(none) == Memory {}
  expect decode(each("", "competition: Cup", signature).bytes) fails NotAMemory {}
}
