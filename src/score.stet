// How a match ended.

pub data Goals { home: u32, away: u32 }

pub type Shootout = Goals where it.home != it.away

// `goals` includes any that were scored in extra time.
pub data Score { goals: Goals, had_extra_time: Bool = false, shootout: Shootout? = none }

// A result between two of a stage's sides, which are given by their positions.
pub data Game { home: Size, away: Size, score: Score }

// Reads a score such as `2-1`, `2-1 aet` or `1-1 aet pens 4-3`.
pub fn parse(text: Str) -> Score? {
  (play, penalties) = text.cut_text(" pens ")
  var score = Score {
    goals: try parse_goals(play.trim_suffix(" aet")),
    had_extra_time: play.ends_with(" aet"),
  }

  if penalties is some(kicks) { score.shootout = try Shootout.of(try parse_goals(kicks)) }
  score
}

fn parse_goals(text: Str) -> Goals? {
  (home, some(away)) = text.cut('-') else return none
  Goals { home: try u32.of(try home.to_u64()), away: try u32.of(try away.to_u64()) }
}

pub fn Score.written(self) -> Text {
  var text = "{@goals.home}-{@goals.away}"
  if @had_extra_time { text.add(" aet") }
  if @shootout is some(kicks) { text.add(" pens {kicks.home}-{kicks.away}") }
  text
}

test "a score reads back as it was written" (score: Score) {
  expect parse(score.written()) == score
}

test "anything else isn't a score" {
  expect parse(each("", "2", "2-", "-1-0", "2-1 x", "1-1 pens 3-3", "1-1 pens", "4294967296-0"))
    is none
}
