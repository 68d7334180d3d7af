// How a match ended.

pub data Goals { home: u32, away: u32 }

pub type Shootout = Goals where it.home != it.away

// `goals` includes any that were scored in extra time.
pub data Score { goals: Goals, had_extra_time: Bool = false, shootout: Shootout? = none }

// Each team has the same goals and kicks in both, though they list the teams in opposite orders.
pub spec fn is_swapped(one: Score, other: Score) -> Bool {
  one.goals.home == other.goals.away
    and one.goals.away == other.goals.home
    and one.had_extra_time == other.had_extra_time
    and one.shootout?.home == other.shootout?.away
    and one.shootout?.away == other.shootout?.home
}

// Returns the same ending as it's written with the other team first.
pub fn Score.swapped(self) -> Score {
  claim is_swapped(result, self)

  Score {
    ..self,
    goals: Goals { home: @goals.away, away: @goals.home },
    shootout: @shootout.map(kicks => Shootout(Goals { home: kicks.away, away: kicks.home })),
  }
}

// A result between two of a stage's sides, which are given by their positions.
pub data Game { home: Size, away: Size, score: Score }

// Reads a score such as `2-1`, `2-1 aet` or `1-1 aet pens 4-3`.
pub fn parse(text: Str) -> Score? {
  (play, penalties) = text.cut_text(" pens ")
  var score = Score {
    goals: try parse_goals(play.trim_suffix(" aet")),
    had_extra_time: play.ends_with(" aet"),
  }

  if penalties is some(kicks) { score.shootout = try Shootout.of(try parse_goals(kicks)) }
  score
}

fn parse_goals(text: Str) -> Goals? {
  (home, some(away)) = text.cut('-') else return none
  goals_of(home, away)
}

pub fn goals_of(home: Str, away: Str) -> Goals? {
  Goals { home: try u32.of(try home.to_u64()), away: try u32.of(try away.to_u64()) }
}

spec fn goals_text(goals: Goals) -> [u8] {
  signed_decimal(goals.home) + ['-'] + signed_decimal(goals.away)
}

spec fn play_text(score: Score) -> [u8] {
  if score.had_extra_time { goals_text(score.goals) + " aet" } else { goals_text(score.goals) }
}

// How a results file gives a score.
pub spec fn score_text(score: Score) -> [u8] {
  kicks = score.shootout else return play_text(score)
  play_text(score) + " pens " + goals_text(kicks)
}

// However a match ended, its score can be read, so no ending gets a file refused.
pub proof fn every_score_is_read(text: Str, score: Score) {
  require text == score_text(score)
  claim parse(text) == score

  play = play_text(score)
  prove every c in play { c != 'p' }
  if score.shootout is some(kicks) {
    prove appears_at(text, " pens ", play.size)
    if text.cut_text(" pens ").1 is some(rest) { goals_are_read(rest, kicks) }
  }

  goals_are_read(text.cut_text(" pens ").0.trim_suffix(" aet"), score.goals)
}

proof fn goals_are_read(text: Str, goals: Goals) {
  require text == goals_text(goals)
  claim parse_goals(text) == goals
}
