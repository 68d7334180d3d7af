// A competition's structure: its stages, who is in each, and when its matches are. There are no
// results here, so all of it is safe to show.
import time

pub type Format = league(League)

// What a league awards for a win, a draw and a loss.
pub data Points { win: u16 = 3, draw: u16 = 1, loss: u16 = 0 }

// `tiebreak` is the organizer's order for sides that finish level on points.
pub data League { points: Points = Points {}, tiebreak: List<Size> = [] }

pub type Side = team(Text)

// A stage's matches are `first..end` in its competition's list.
pub data Stage { name: Text, format: Format, sides: List<Side>, first: Size, end: Size }

pub data Kickoff { date: time.Date, time: time.TimeOfDay? }

// `home` and `away` are positions in the stage's sides.
pub data Match { id: Text, stage: Size, kickoff: Kickoff, home: Size, away: Size }

pub data Competition { title: Text, stages: List<Stage>, matches: List<Match> }

// Ids may be typed in either case, so each is found here by its lower-case form.
pub fn Competition.ids_by_key(self) -> Map<Text, Text> {
  Map.of(@matches, each => (each.id.lower_ascii(), each.id))
}
