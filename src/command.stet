// What one run does to the memory, and what it has to say, apart from reading and writing files.
import time
import ./competition { Competition }
import ./memory { Memory, Season, latest_score }
import ./request { Request }
import ./results_file { Entry }
import ./roundup { Occasion }

// All that a run is given, except for results.
pub data Command { competition: Competition, request: Request, today: time.Date, is_full: Bool }

pub data Outcome { memory: Memory, text: Text }

spec fn Command.season_in(self, memory: Memory) -> Season {
  memory.seasons.get(@competition.title) else Season {}
}

pub fn Command.run(self, take memory: Memory, entries: [Entry]) -> Outcome {
  spec before = @season_in(old memory)

  // It's refused just when the request is, and for that reason, so no result has a say in it.
  spec asked = request.apply(@request, before.fan, @competition, @today)
  claim if fails refusal { asked fails refusal }

  // The request and the results are added to what was remembered.
  claim if succeeds { identical(@season_in(result.memory).fan, asked) }
  claim if succeeds {
    every id: Text {
      @season_in(result.memory).results.get(id) == latest_score(before.results, entries, id)
    }
  }

  // The roundup is for the fan and the results that are now remembered.
  claim if succeeds {
    after = @season_in(result.memory)
    occasion = Occasion { today: @today, reported: before.reported, is_full: @is_full }
    made = roundup.make(@competition, after.fan, after.results, occasion)
    result.text == made.text and identical(after.reported, made.reported)
  }

  // Other competitions are left alone.
  claim if succeeds {
    every title: Text {
      title == @competition.title
        or identical(result.memory.seasons.get(title), (old memory).seasons.get(title))
    }
  }

  edit season = memory.seasons.get_or_insert(@competition.title, Season {})
  season.fan = request.apply(@request, season.fan, @competition, @today)
  season.add_results(entries)

  occasion = Occasion { today: @today, reported: season.reported, is_full: @is_full }
  made = roundup.make(@competition, season.fan, season.results, occasion)
  season.reported = made.reported
  Outcome { memory, text: made.text }
}
