// Applies what the fan says on the command line. No result is in reach here, so a refusal can't
// give one away.
part request_spec

import time
import ./backlog
import ./competition { Competition, Match }
import ./fan { Fan, Mark }
import ./lines { spelling_key }

pub data Request {
  marks: List<(Text, Mark)> = [],
  give_up_through: time.Date? = none,
  follow: List<Text> = [],
  unfollow: List<Text> = [],
}

pub data Refusal { reason: Text }

// Returns the fan as they are after the request. `taken_over` has the ids whose sides have changed.
pub fn apply(
  request: Request,
  before: Fan,
  competition: Competition,
  taken_over: Set<Text>,
  today: time.Date,
) -> Fan {
  // A saved match stays saved until the fan names it as watched or given up on.
  claim if succeeds {
    every id: Text {
      if before.marks.get(id) == :saved and not lets_go(request.marks, id) {
        result.marks.get(id) == :saved
      }
    }
  }

  // If a saved id has been taken over, nothing is accepted until the fan names it.
  claim if succeeds {
    every id in taken_over {
      if before.marks.get(id) == :saved { names_id(request.marks, id) }
    }
  }

  // A match that the fan asks to save is saved, whatever else they ask for.
  claim if succeeds {
    every given in request.marks {
      if given.1 == :saved { has_saved(result, competition, given.0) }
    }
  }

  // The fan is only done with a match once they say so, by its id or by its date. What they said of
  // the last match to have an id doesn't count.
  claim if succeeds {
    every id: Text {
      if is_done_with(result, id) and (taken_over.has(id) or not is_done_with(before, id)) {
        lets_go(request.marks, id)
          or (request.give_up_through is some(last_day) and is_dated_by(competition, id, last_day))
      }
    }
  }

  // No match that they're done with is dated after the last day that they could have meant.
  claim if succeeds { is_done_in_time(result, competition.matches) }

  // Unless they name the match, that day is the one that it was, or the one they give up through.
  claim if succeeds {
    every id: Text {
      if is_done_with(result, id)
          and not lets_go(request.marks, id)
          and (before.last_days.has(id) or not before.marks.has(id)) {
        result.last_days.get(id) is some(day)
          and (before.last_days.get(id) == day or request.give_up_through == day)
      }
    }
  }

  // A team stays followed until the fan names it.
  claim if succeeds {
    every team in before.following {
      result.following.has(team) or names_team(request.unfollow, team)
    }
  }

  // A team that the fan asks to follow is followed, under the competition's own spelling.
  claim if succeeds {
    every typed in request.follow { names_team(result.following, typed) }
  }

  claim if succeeds {
    every team in result.following { competition.teams().has(team) }
  }

  // Following a first team lets the others' results out, so that only happens when it's asked for.
  claim if succeeds {
    every team in result.following {
      before.following.has(team) or names_team(request.follow, team)
    }
  }

  var fan = copy before
  fan.date_older_marks(competition.matches, today)
  drop_taken_over_marks(edit fan, taken_over, request.marks)
  set_marks(edit fan, request.marks, competition, today)
  if request.give_up_through is some(last_day) {
    if last_day > today { fail Refusal { reason: "--give-up-through is after today" } }
    give_up_through(edit fan, last_day, competition)
  }

  drop_postponed_marks(edit fan, competition)
  set_following(edit fan, request, competition)
  check_nothing_is_renamed(fan, competition)
  fan
}

// The match that was saved may have another id now, so the fan has to say what becomes of this one.
// Its mark is left for `set_marks` to replace.
fn drop_taken_over_marks(edit fan: Fan, taken_over: Set<Text>, marks: [(Text, Mark)]) {
  claim if succeeds {
    every id: Text {
      if taken_over.has(id) and (old fan).marks.get(id) != :saved {
        not fan.marks.has(id)
      } else {
        fan.marks.get(id) == (old fan).marks.get(id)
          and fan.last_days.get(id) == (old fan).last_days.get(id)
      }
    }
  }

  named = Set.of(marks.map(given => given.0.lower_ascii()))
  unnamed =
    taken_over.keys().filter(id => fan.marks.get(id) == :saved and not named.has(id.lower_ascii()))
  if not unnamed.is_empty() {
    fail Refusal {
      reason: "you saved {unnamed.join(", ")}, whose sides have changed. Use --save, --watched or --give-up for what's there now, and in the same command --save any new id",
    }
  }

  for id in taken_over {
    if fan.marks.get(id) != :saved { fan.forget_mark(id) }
  }
}

fn set_marks(edit fan: Fan, marks: [(Text, Mark)], competition: Competition, today: time.Date) {
  claim if succeeds {
    every each in marks {
      if each.1 == :saved { has_saved(fan, competition, each.0) }
    }
  }

  claim every id: Text {
    if is_done_with(fan, id) and not lets_go(marks, id) {
      is_done_with(old fan, id) and fan.last_days.get(id) == (old fan).last_days.get(id)
    }
  }

  ids = competition.ids()
  positions = competition.positions_by_key()
  due = backlog.due_times(competition)
  var given = Map<Size, Mark>()
  for done, (typed, mark) in marks {
    invariant every at, kept in given {
      at < competition.matches.size
        and positions.get(competition.matches[at].id.lower_ascii()) == at
        and fan.marks.get(competition.matches[at].id) == kept
    }

    invariant every each in marks[..done] {
      if each.1 == :saved {
        positions.get(each.0.lower_ascii()) is some(at) and given.get(at) == :saved
      }
    }

    // Giving up is how a fan lets go of a saved match that has left the competition.
    if mark == :given_up and find_gone(fan, typed, ids, positions) is some(gone) {
      fan.forget_mark(gone)
      continue
    }

    at = find_match(typed, positions)
    fixture = competition.matches[at]
    check_for_slip(fixture.id, mark, given.get_or_insert(at, mark), due[at] < backlog.end_of(today))
    fan.set_mark(fixture, mark, today)
  }
}

fn find_match(typed: Str, positions: Map<Text, Size>) -> Size {
  positions.get(typed.lower_ascii())
    else fail Refusal { reason: "the competition has no match `{typed}`" }
}

// Refuses a mark that looks like a slip of the finger, since it could spoil its match. `first_mark`
// is the first that this request gave the match.
fn check_for_slip(id: Str, mark: Mark, first_mark: Mark, is_due: Bool) {
  if mark != first_mark { fail Refusal { reason: "{id} is marked in two ways" } }
  if mark == :watched and not is_due {
    fail Refusal { reason: "{id} can't have been watched, since it hasn't been played yet" }
  }
}

// Returns the saved id that the fan means, if the competition no longer has it. Where the file has
// only changed an id's case, the old one has to be typed exactly, to tell it from the new one.
fn find_gone(fan: Fan, typed: Str, ids: Set<Text>, positions: Map<Text, Size>) -> Text? {
  if not ids.has(typed) and fan.marks.get(typed) == :saved { return typed }

  key = typed.lower_ascii()
  if positions.has(key) { return none }
  for id, mark in fan.marks {
    if mark == :saved and id.lower_ascii() == key { return id }
  }

  none
}

fn give_up_through(edit fan: Fan, last_day: time.Date, competition: Competition) {
  claim every id: Text {
    fan.marks.get(id) == (old fan).marks.get(id)
      or (not (old fan).marks.has(id) and is_dated_by(competition, id, last_day))
  }

  claim every id: Text {
    fan.last_days.get(id) == last_day
      or (fan.last_days.get(id) == (old fan).last_days.get(id)
        and fan.marks.get(id) == (old fan).marks.get(id))
  }

  for fixture in competition.matches {
    if fixture.kickoff.date <= last_day { fan.give_up_through(fixture.id, last_day) }
  }
}

fn drop_postponed_marks(edit fan: Fan, competition: Competition) {
  claim is_done_in_time(fan, competition.matches)
  claim every id: Text { keeps_or_drops(fan, old fan, id) }

  for done, fixture in competition.matches {
    invariant is_done_in_time(fan, competition.matches[..done])
    invariant every id: Text { keeps_or_drops(fan, old fan, id) }

    if fan.is_postponed(fixture) { fan.forget_mark(fixture.id) }
  }
}

fn set_following(edit fan: Fan, request: Request, competition: Competition) {
  for typed in request.unfollow {
    at = find_name(fan.following, typed) else fail Refusal { reason: "you don't follow {typed}" }
    _ = fan.following.remove(at)
  }

  teams = competition.teams()
  for typed in request.follow {
    at = find_name(teams, typed) else fail Refusal { reason: "the competition has no team {typed}" }
    fan.following.push_unique(teams[at])
  }
}

fn find_name(names: [Text], typed: Str) -> Size? {
  key = spelling_key(typed)
  names.find_where(name => spelling_key(name) == key)
}

// If the competition file renamed a followed team or a saved match, it would lose its protection.
fn check_nothing_is_renamed(fan: Fan, competition: Competition) {
  teams = competition.teams()
  for name in fan.following {
    if teams.has(name) { continue }
    fail Refusal {
      reason: "you follow {name}, which isn't in the competition now. Use --unfollow, and in the same command --follow any new name",
    }
  }

  ids = competition.ids()
  for id, mark in fan.marks {
    if mark != :saved or ids.has(id) { continue }
    fail Refusal {
      reason: "you saved {id}, which isn't in the competition now. Use --give-up, and in the same command --save any new id",
    }
  }
}
