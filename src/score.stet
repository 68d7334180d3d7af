// How a match ended.

pub data Goals { home: u32, away: u32 }

pub type Shootout = Goals where it.home != it.away

// `goals` includes any that were scored in extra time.
pub data Score { goals: Goals, had_extra_time: Bool = false, shootout: Shootout? = none }

// A result between two of a stage's sides, which are given by their positions.
pub data Game { home: Size, away: Size, score: Score }

// Reads a score such as `2-1`, `2-1 aet` or `1-1 aet pens 4-3`.
pub fn parse(text: Str) -> Score? {
  (play, penalties) = text.cut_text(" pens ")
  var score = Score {
    goals: try parse_goals(play.trim_suffix(" aet")),
    had_extra_time: play.ends_with(" aet"),
  }

  if penalties is some(kicks) { score.shootout = try Shootout.of(try parse_goals(kicks)) }
  score
}

fn parse_goals(text: Str) -> Goals? {
  (home, some(away)) = text.cut('-') else return none
  Goals { home: try u32.of(try home.to_u64()), away: try u32.of(try away.to_u64()) }
}
