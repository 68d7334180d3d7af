// The order in which to watch the protected matches.
//
// This goes by the calendar, and not by which results have come in, since a result for a replay or
// a seventh game says how the matches before it went.
import time
import ./competition { Competition, Kickoff, ms_in_day }
import ./reveals { between, is_chain, revealed_by, reveals }
import ./view { Status }

spec fn respects_reveals(competition: Competition, due: [Int], from: Int) -> Bool {
  every later in from..due.size {
    every earlier in 0..due.size {
      if reveals(competition, later, earlier) { earlier < later and due[earlier] <= due[later] }
    }
  }
}

spec fn is_earlier_in_league(competition: Competition, one: Int, other: Int) -> Bool {
  first = competition.matches.get(one) else return false
  second = competition.matches.get(other) else return false
  first.stage == second.stage
    and competition.stages[first.stage].format is :league(_)
    and is_earlier(first.kickoff, second.kickoff)
}

spec fn is_earlier(one: Kickoff, other: Kickoff) -> Bool {
  (one.date.day_number(), one.time?.ms_since_midnight() else 0)
    < (other.date.day_number(), other.time?.ms_since_midnight() else 0)
}

spec fn keeps_leagues_in_order(competition: Competition, due: [Int]) -> Bool {
  every one in 0..due.size {
    every other in 0..due.size {
      if is_earlier_in_league(competition, one, other) { due[one] <= due[other] }
    }
  }
}

// Returns when each match is due. That's its kickoff, unless a match that reveals it is dated
// earlier, as when a series ends early and the next round is brought forward.
pub fn due_times(competition: Competition) -> List<Int> {
  claim result.size == competition.matches.size
  claim every at, fixture in competition.matches { result[at] <= fixture.kickoff.instant() }
  claim respects_reveals(competition, result, 0)
  claim keeps_leagues_in_order(competition, result)

  var due = competition.matches.map(fixture => fixture.kickoff.instant())
  for later in reverse 0..competition.matches.size {
    // A match only reveals ones before it, so going backward never disturbs those that are done.
    invariant respects_reveals(competition, due, later)

    // A match reveals all of a league or none of it, so all of its matches get the same deadline.
    invariant keeps_leagues_in_order(competition, due)

    bring_forward(edit due, revealed_by(competition, later), due[later])
  }

  due
}

fn bring_forward(edit due: List<Int>, matches: [Size], deadline: Int) {
  claim due.size == (old due).size
  claim every at in 0..due.size {
    due[at] == if matches.has(at) { min((old due)[at], deadline) } else { (old due)[at] }
  }

  for at in matches { due[at] = min(due[at], deadline) }
}

// Returns the first instant after a day, to compare with due times.
pub fn end_of(day: time.Date) -> Int { (day.day_number() + 1) * ms_in_day }

pub fn viewing_order(competition: Competition, statuses: [Status], today: time.Date) -> List<Size> {
  require statuses.size == competition.matches.size

  // It has only protected matches, none of them twice, and all that are dated up to today.
  claim every at in result { at < statuses.size and statuses[at] is :protected }
  claim every turn in 0..result.size {
    every before in 0..turn { result[before] != result[turn] }
  }

  claim every at, fixture in competition.matches {
    if statuses[at] is :protected and fixture.kickoff.date.day_number() <= today.day_number() {
      result.has(at)
    }
  }

  // If a match reveals a protected one, even by way of others, that one comes first.
  claim every chain: List<Size> {
    if chain.size >= 2
        and is_chain(competition, chain)
        and statuses[chain[chain.size - 1]] is :protected {
      is_ahead_of(result, chain[chain.size - 1], chain[0])
    }
  }

  // A league's match shows how the table stood, so it never comes ahead of one played before it.
  claim every turn in 0..result.size {
    every before in 0..turn {
      not is_earlier_in_league(competition, result[turn], result[before])
    }
  }

  due = due_times(competition)
  tomorrow = end_of(today)
  var order =
    between(0, statuses.size).filter(at => statuses[at] is :protected and due[at] < tomorrow)
  order.sort_by(at => (due[at], competition.matches[at].stage, turn_in_stage(competition, at)))
  prove every chain: List<Size> {
    if chain.size >= 2
        and is_chain(competition, chain)
        and statuses[chain[chain.size - 1]] is :protected {
      is_ahead_of(order, chain[chain.size - 1], chain[0])
    }
  } by {
    if chain.size >= 2
        and is_chain(competition, chain)
        and statuses[chain[chain.size - 1]] is :protected {
      chain_goes_back(competition, due, chain, chain.size - 1)
      prove if order.has(chain[0]) { order.has(chain[chain.size - 1]) }
    }
  }

  order
}

// Orders a stage's matches that are due at once. A league's can be listed in any order.
fn turn_in_stage(competition: Competition, at: Size) -> Int {
  is_league = competition.stage_of(at).format is :league(_)
  if is_league { competition.matches[at].kickoff.instant() } else { at }
}

// Wherever `later` is in the order, `earlier` has already been.
spec fn is_ahead_of(order: [Size], earlier: Size, later: Size) -> Bool {
  every turn in 0..order.size {
    if order[turn] == later { order[..turn].has(earlier) }
  }
}

proof fn chain_goes_back(competition: Competition, due: [Int], chain: [Size], link: Int) {
  require due.size == competition.matches.size, respects_reveals(competition, due, 0)
  require is_chain(competition, chain), 1 <= link < chain.size
  claim chain[link] < chain[0] < due.size and due[chain[link]] <= due[chain[0]]

  spec first = competition.matches[chain[0]].stage
  spec reached = competition.matches[chain[link]].stage
  claim reached < first or (reached == first and competition.stages[first].format is :tie(_))

  if link > 1 { chain_goes_back(competition, due, chain, link - 1) }
}
