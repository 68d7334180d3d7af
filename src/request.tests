import ./samples { january }

fn after(request: Request, before: Fan = Fan {}) -> Fan {
  apply(request, before, samples.cup(), Set(), january(9))
}

fn refusal(request: Request, before: Fan = Fan {}) -> Text {
  _ = after(request, before) catch e { return e.reason }
  ""
}

fn with_mark(id: Str, mark: Mark) -> Fan { Fan { marks: Map.of_pairs([(Text(id), mark)]) } }

test "a mark replaces the one before it, in whichever case the id is typed" {
  expect after(Request { marks: [("a1", :saved)] }, with_mark("A1", :watched))
    == with_mark("A1", :saved)
}

test "a mark that looks like a slip is refused" {
  expect refusal(Request { marks: [("A9", each(Mark.all))] }) == "the competition has no match `A9`"
  expect refusal(Request { marks: [("A1", :watched), ("a1", :saved)] })
    == "A1 is marked in two ways"
  expect refusal(Request { marks: [("S1", :watched)] }).contains("hasn't been played yet")
  expect refusal(Request { give_up_through: january(10) }) == "--give-up-through is after today"
}

test "today's match can be watched, and a later one can be given up on" {
  expect refusal(Request { marks: [("P1", :watched), ("F", :given_up)] }) == ""
}

test "giving up through a day spares what's saved" {
  fan = after(Request { marks: [("A1", :saved)], give_up_through: january(2) })
  expect fan.marks == Map.of_pairs([("A1", Mark.saved), ("A2", Mark.given_up)])
}

test "teams are followed under the competition's own spelling" {
  fan = after(Request { follow: ["ELY", "deal", "Ely"] })
  expect fan.following == ["Ely", "Deal"]
  expect after(Request { unfollow: ["ely"] }, fan).following == ["Deal"]
  expect refusal(Request { follow: ["Eli"] }) == "the competition has no team Eli"
  expect refusal(Request { unfollow: ["Brill"] }, fan) == "you don't follow Brill"
}

test "a followed team or a saved match that the file has renamed is refused until it's let go" {
  follower = Fan { following: ["Ely Town"] }
  expect refusal(Request {}, follower).starts_with("you follow Ely Town")
  expect after(Request { unfollow: ["Ely Town"], follow: ["Ely"] }, follower).following == ["Ely"]

  saver = with_mark("Old", :saved)
  expect refusal(Request {}, saver).starts_with("you saved Old")
  expect after(Request { marks: [("Old", :given_up), ("F", :saved)] }, saver)
    == with_mark("F", :saved)
  expect after(Request { marks: [("f", :given_up), ("F", :saved)] }, with_mark("f", :saved))
    == with_mark("F", :saved)
}

table Past | id: Str | day: Int {
  a1       | "A1"    | 1
  a2       | "A2"    | 2
  a3       | "A3"    | 3
  p1       | "P1"    | 9
}

type PastDay = Int where 1 <= it <= 9

// The claims on `apply` would all hold if it refused everything.
test "a fair request is accepted, and each match gets the mark that it should" (
  had: Map<Past, Mark>,
  named: Map<Past, Mark>,
  last_day: PastDay?,
) {
  before = Fan {
    marks: Map.of_pairs(had.map((past, mark) => (Text(past.id), mark))),
    following: ["Brill"],
  }

  request = Request {
    marks: named.map((past, mark) => (Text(past.name), mark)),
    give_up_through: last_day.map(day => january(day)),
    follow: ["ely"],
    unfollow: ["brill"],
  }

  var expected = Fan { following: ["Ely"] }
  for past in Past.all {
    if past.day <= (last_day else 0) { expected.marks[past.id] = :given_up }
    if (named.get(past) else had.get(past)) is some(mark) { expected.marks[past.id] = mark }
  }

  fan = after(request, before)
  expect fan.marks == expected.marks and fan.following == expected.following
}

test "a saved match that has left the competition can be let go in either case" {
  expect after(Request { marks: [("OLD", :given_up)] }, with_mark("Old", :saved)) == Fan {}
}

type Pair = home | away

// The organizer may move a match, and then the fan runs the command.
data Run { moved: (Pair, PastDay)?, today: PastDay, named: (Pair, Mark)?, last_day: PastDay? }

// A fan can only have meant a match as it stood when they spoke. So what they say covers the days
// up to the one that they gave up through, or for a match that they name, up to today or its own
// date.
test "however the fixtures move, a match is let go only while it's on a day that the fan meant" (
  runs: List<Run>,
) {
  var fan = Fan {}, dates = [3, 5], meant_up_to = [0, 0], is_saved = [false, false]
  for run in runs {
    if run.moved is some((game, day)) { dates[Int(game)] = day }
    league = samples.read(
      "competition: C\nleague: L\nteams: A, B\nhome {january(dates[0])} A v B\naway {january(dates[1])} B v A"
    )

    today = max(run.today, run.last_day else 1)
    var request = Request { give_up_through: run.last_day.map(day => january(day)) }
    if run.named is some((game, mark)) and (mark != :watched or dates[Int(game)] <= today) {
      request.marks.push((game.name, mark))
      is_saved[Int(game)] = mark == :saved
      meant_up_to[Int(game)] = max(today, dates[Int(game)])
    }

    fan = apply(request, fan, league, Set(), january(today))
    for at, game in Pair.all {
      meant_up_to[at] = max(meant_up_to[at], run.last_day else 0)
      if dates[at] > meant_up_to[at] { meant_up_to[at] = 0 }

      expect fan.protects(game.name, "A", "B") == (is_saved[at] or meant_up_to[at] == 0)
    }
  }
}
