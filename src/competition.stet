// A competition's structure: its stages, who is in each, and when its matches are. There are no
// results here, so all of it is safe to show.
import time
import ./knockout { Tie, has_right_size }

pub type Format = league(League) | tie(Tie)

// What a league awards for a win, a draw and a loss.
pub data Points { win: u16 = 3, draw: u16 = 1, loss: u16 = 0 }

// How a league orders sides that are level on points.
pub table Ranking | wording: Str {
  goal_difference | "goal difference"
  head_to_head    | "head-to-head"
}

// `tiebreak` is the organizer's order for sides that finish level on points.
pub data League {
  points: Points = Points {},
  ranking: Ranking = :goal_difference,
  tiebreak: List<Size> = [],
}

// A side is a team, or whoever takes a place in an earlier stage. Places count from 0, so a tie's
// winner is 0 and its loser is 1.
pub type Side = team(Text) | placed(stage: Size, place: Size)

// A stage's matches are `first..end` in its competition's list.
pub data Stage { name: Text, format: Format, sides: List<Side>, first: Size, end: Size }

pub data Kickoff { date: time.Date, time: time.TimeOfDay? }

pub const ms_in_day = 86_400_000

// Returns a number that sorts kickoffs. One with no time counts as the start of its day.
pub fn Kickoff.instant(self) -> Int {
  @date.day_number() * ms_in_day + (@time?.ms_since_midnight() else 0)
}

// `home` and `away` are positions in the stage's sides.
pub data Match { id: Text, stage: Size, kickoff: Kickoff, home: Size, away: Size }

pub fn Match.day(self) -> Int { @kickoff.date.day_number() }

// What's said of a match today can be meant for any day up to today, or up to the match's own date.
pub fn Match.last_day_meant(self, today: time.Date) -> time.Date { max(@kickoff.date, today) }

// `spellings` gives the team for each name that a published list may use, by its `spelling_key`.
pub data Competition {
  title: Text,
  stages: List<Stage>,
  matches: List<Match>,
  spellings: Map<Text, Text> = Map(),
} where is_well_formed(stages, matches) and stages.all(stage => stage.is_linked(matches))

// The stages share out the matches, and each only draws on stages that come before it. No side
// plays itself, and a tie has two sides and all the matches that it might need.
fn is_well_formed(stages: [Stage], matches: [Match]) -> Bool {
  (every at, fixture in matches {
    fixture.stage < stages.size
      and stages[fixture.stage].first <= at < stages[fixture.stage].end
      and fixture.home < stages[fixture.stage].sides.size
      and fixture.away < stages[fixture.stage].sides.size
      and fixture.home != fixture.away
  })
    and every index, stage in stages {
      stage.first <= stage.end <= matches.size
        and (if stage.format is :tie(tie) {
          stage.sides.size == 2 and has_right_size(tie, stage.end - stage.first)
        } else {
          true
        })
        and (every at in stage.first..stage.end { matches[at].stage == index })
        and every _, side in stage.sides {
          if side is :placed(source, _) { source < index and stages[source].end <= stage.first }
        }
    }
}

// Each side that comes from an earlier stage has a match in this one. So a match that reveals all
// of this stage also reveals, by way of it, every stage that its sides came from.
pub fn Stage.is_linked(self, matches: [Match]) -> Bool {
  own = matches[@first..@end]
  every at, side in @sides {
    side is :team(_) or own.any(fixture => fixture.home == at or fixture.away == at)
  }
}

pub fn Competition.stage_of(self, at: Size) -> read Stage { @stages[@matches[at].stage] }

pub fn Competition.home(self, at: Size) -> read Side { @stage_of(at).sides[@matches[at].home] }

pub fn Competition.away(self, at: Size) -> read Side { @stage_of(at).sides[@matches[at].away] }

pub fn Competition.ids(self) -> Set<Text> {
  claim every fixture in @matches { result.has(fixture.id) }

  Set.of(@matches.map(fixture => fixture.id))
}

// Marks and results are kept by id, so two matches that shared one would give each other away.
pub spec fn has_distinct_ids(matches: [Match]) -> Bool {
  every later in 0..matches.size {
    every earlier in 0..later {
      matches[earlier].id.lower_ascii() != matches[later].id.lower_ascii()
    }
  }
}

pub spec fn Competition.is_indexed_by(self, positions: Map<Text, Size>) -> Bool {
  (every key, at in positions { at < @matches.size and @matches[at].id.lower_ascii() == key })
    and every fixture in @matches { positions.has(fixture.id.lower_ascii()) }
}

// Ids may be typed in either case, so each match is found here by its id in lower case.
pub fn Competition.positions_by_key(self) -> Map<Text, Size> {
  claim @is_indexed_by(result)

  var positions = Map<Text, Size>()
  for at, fixture in @matches { positions[fixture.id.lower_ascii()] = at }
  positions
}

pub fn Competition.teams(self) -> List<Text> {
  @stages.flat_map(stage => stage.sides.filter_map(side => if side is :team(name) {
    name
  } else {
    none
  }))
}

// Says what a side is called until its team is known.
pub fn Competition.describe(self, side: Side) -> Text {
  match side {
    :team(name) => name
    :placed(source, place) => {
      stage = @stages[source]
      match stage.format {
        :league(_) => "{ordinal(place + 1)} in {stage.name}"
        :tie(_) => "{if place == 0 { "winner" } else { "loser" }} of {stage.name}"
      }
    }
  }
}

fn ordinal(number: Int) -> Text {
  if 11 <= number % 100 <= 13 { return "{number}th" }
  suffix = match number % 10 {
    1 => "st"
    2 => "nd"
    3 => "rd"
    else => "th"
  }

  "{number}{suffix}"
}

expect [1, 2, 3, 4, 11, 22, 113].map(n => ordinal(n)).join(" ") == "1st 2nd 3rd 4th 11th 22nd 113th"
