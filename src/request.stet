// Applies what the fan says on the command line. No result is in reach here, so a refusal can't
// give one away.
import time
import unicode
import ./backlog
import ./competition { Competition }
import ./fan { Fan, Mark }

pub data Request {
  marks: List<(Text, Mark)> = [],
  give_up_through: time.Date? = none,
  follow: List<Text> = [],
  unfollow: List<Text> = [],
}

pub data Refusal { reason: Text }

// Returns the fan as they are after the request.
pub fn apply(request: Request, before: Fan, competition: Competition, today: time.Date) -> Fan {
  var fan = copy before
  set_marks(edit fan, request.marks, competition, today)
  if request.give_up_through is some(last_day) {
    if last_day > today { fail Refusal { reason: "--give-up-through is after today" } }
    give_up_through(edit fan, last_day, competition)
  }

  set_following(edit fan, request, competition)
  check_nothing_is_renamed(fan, competition)
  fan
}

fn set_marks(edit fan: Fan, marks: [(Text, Mark)], competition: Competition, today: time.Date) {
  ids = competition.ids()
  positions = competition.positions_by_key()
  due = backlog.due_times(competition)
  var given = Map<Size, Mark>()
  for (typed, mark) in marks {
    // Giving up is how a fan lets go of a saved match that has left the competition.
    is_gone = not ids.has(typed) and fan.marks.get(typed) == :saved
    if is_gone and mark == :given_up {
      _ = fan.marks.swap_remove(typed)
      continue
    }

    at = positions.get(typed.lower_ascii())
      else fail Refusal { reason: "the competition has no match `{typed}`" }
    id = competition.matches[at].id
    if given.get_or_insert(at, mark) != mark {
      fail Refusal { reason: "{id} is marked in two ways" }
    }

    // This would be a slip of the finger, and the match would be spoiled once it was played.
    if mark == :watched and due[at] >= backlog.end_of(today) {
      fail Refusal { reason: "{id} can't have been watched, since it hasn't been played yet" }
    }

    fan.marks[id] = mark
  }
}

// This leaves alone the matches that have a mark, so one that's saved stays saved.
fn give_up_through(edit fan: Fan, last_day: time.Date, competition: Competition) {
  for fixture in competition.matches {
    if fixture.kickoff.date <= last_day and not fan.marks.has(fixture.id) {
      fan.marks[fixture.id] = :given_up
    }
  }
}

fn set_following(edit fan: Fan, request: Request, competition: Competition) {
  for typed in request.unfollow {
    at = find_name(fan.following, typed) else fail Refusal { reason: "you don't follow {typed}" }
    _ = fan.following.remove(at)
  }

  teams = competition.teams()
  for typed in request.follow {
    at = find_name(teams, typed) else fail Refusal { reason: "the competition has no team {typed}" }
    fan.following.push_unique(teams[at])
  }
}

fn find_name(names: [Text], typed: Str) -> Size? {
  key = unicode.name_key(typed)
  names.find_where(name => unicode.name_key(name) == key)
}

// If the competition file renamed a followed team or a saved match, it would lose its protection.
fn check_nothing_is_renamed(fan: Fan, competition: Competition) {
  teams = competition.teams()
  for name in fan.following {
    if teams.has(name) { continue }
    fail Refusal {
      reason: "you follow {name}, which isn't in the competition now. Use --unfollow, and in the same command --follow any new name",
    }
  }

  ids = competition.ids()
  for id, mark in fan.marks {
    if mark != :saved or ids.has(id) { continue }
    fail Refusal {
      reason: "you saved {id}, which isn't in the competition now. Use --give-up, and in the same command --save any new id",
    }
  }
}
