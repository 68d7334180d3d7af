// Notes which sides each id has, so that a match that takes over an id isn't taken for the last
// one.
import ./competition { Competition, Side }
import ./lines { spelling_key }

// A side as the file has it. A stage goes by its name, since its position may change.
pub type Written = team(Text) | placed(stage: Text, place: Size, is_in_league: Bool)

pub data Lineup { home: Written, away: Written }

// The sides that each id last had, including the ids that have left the file.
pub type Lineups = Map<Text, Lineup>

fn written(competition: Competition, side: Side) -> Written {
  match side {
    :team(name) => :team(name)
    :placed(source, place) => {
      stage = competition.stages[source]
      :placed(stage.name, place, stage.format is :league(_))
    }
  }
}

fn lineup_of(competition: Competition, at: Size) -> Lineup {
  Lineup {
    home: written(competition, competition.home(at)),
    away: written(competition, competition.away(at)),
  }
}

pub fn brought_up_to_date(take lineups: Lineups, competition: Competition) -> Lineups {
  for at, fixture in competition.matches { lineups[fixture.id] = lineup_of(competition, at) }
  lineups
}

// Returns the ids that have other sides than they last had.
pub fn taken_over(lineups: Lineups, competition: Competition) -> Set<Text> {
  stage_names = Map.of(competition.stages, stage => (spelling_key(stage.name), stage.name))
  var ids = Set<Text>()
  for at, fixture in competition.matches {
    last = lineups.get(fixture.id) else continue
    now = lineup_of(competition, at)
    if not is_same_side(last.home, now.home, competition.spellings, stage_names)
        or not is_same_side(last.away, now.away, competition.spellings, stage_names) {
      _ = ids.add(fixture.id)
    }
  }

  ids
}

// The maps give today's names by their keys. An old name that isn't there has been changed.
fn is_same_side(
  last: Written,
  now: Written,
  teams: Map<Text, Text>,
  stages: Map<Text, Text>,
) -> Bool {
  if last == now { return true }
  match last {
    :team(name) => {
      owner = teams.get(spelling_key(name)) else return true
      now == :team(owner)
    }
    :placed(stage, place, is_in_league) => {
      :placed(new_name, _, _) = now else return false
      now == :placed(stages.get(spelling_key(stage)) else new_name, place, is_in_league)
    }
  }
}
