// Memories that earlier versions wrote.
import codec
import server/scenarios { run_command, write_file }
import ../fan { Fan, Mark }
import ../request { Request }
import ../samples { january }
import ./changed_dates { last_season, play_last_season }
import ./tool { roundup_for, with_tool }

test "a mark from a memory that has no last days is kept, and covers the days so far" {
  before = Fan { marks: Map.of_pairs([("A1", Mark.watched)]) }
  fan = request.apply(Request {}, before, samples.cup(), Set(), january(9))
  expect fan.marks.get("A1") == :watched and fan.last_days.get("A1") == january(9)
}

// A build that kept no days for results wrote this, from the run in `play_last_season`.
const old_memory = """
  73636f726573206d656d6f72790a81ac04624b546f776e204c656167756583ba2685525a7266424c31832013a4
  bebfe900e0824610b1d30100424c32832013a4bebfe900e0824610b1d30202424c33832013a4bebfe900e08246
  10b1d3000383131cb84e5fe164424c3119f74f424c3319f74f6147417368666f726464424c31c04344424c33c0
  434466424c31832013a4bebfe900e0824610b1d30100424c32832013a4bebfe900e0824610b1d30202424c3383
  2013a4bebfe900e0824610b1d30003
  """

fn write_old_memory(hex: Str = old_memory) {
  write_file("scores.memory", codec.from_hex(hex.replace("\n", "")) else panic("that's hex"))
}

fn is_l2_shown_on(date: Str) -> Bool {
  roundup_for(last_season.replace("2026-01-10", date), "--today 2026-03-01 --all")
    .contains("Brill 2-2 Cowes")
}

test "a result from a memory that kept no days counts as given on the next run" with scenarios {
  with_tool([], () => {
    write_old_memory()
    expect roundup_for(last_season, "--today 2026-02-01").contains("No new results")
    expect is_l2_shown_on("2026-02-01")
    expect not is_l2_shown_on("2026-02-02") and not is_l2_shown_on("2026-01-10")
  })
}

test "a result from an older memory counts as given by id" with scenarios {
  with_tool([], () => {
    write_old_memory()
    write_file("list", "date,home,away,score\n2026-01-10,Brill,Cowes,5-0")
    options = "--today 2026-02-01 --all --published list"
    expect roundup_for(last_season, options).contains("Brill 2-2 Cowes")
    expect roundup_for(last_season, options, "L2 none").contains("Brill 5-0 Cowes")
  })
}

test "a result is forgotten though its match was out of the file for a while" with scenarios {
  with_tool([], () => {
    if each(false, true) { write_old_memory() } else { _ = play_last_season() }
    _ = roundup_for(last_season.replace("L2", "# L2"), "--today 2026-02-01")
    expect not is_l2_shown_on("2026-02-02")
  })
}

const short_league = """
  competition: Cup
  league: L
  teams: A, B, C
  L1 2027-01-02 A v B
  L2 2027-01-02 B v C
  """

// A build that kept no dates for rows wrote this on 2027-01-20, for `short_league`. The fan had
// given up through the 3rd and saved L2. L1's row is 3-1 and was dated the 4th, and L2's is 4-4.
const undated_memory = """
  73636f726573206d656d6f72790a81ac04624343757085131cba268552805f5a7264424c31196651424c321966
  516083131cb84e5fe162424c311955516064424c32c0777d424c31c0108264424c31834610ba42b1d341418320
  13a4bebfe900e0824610b1d303014142424c32834610ba42b1d34142832013a4bebfe900e0824610b1d3040441
  4362424c31832013a4bebfe900e0824610b1d30301
  """

test "a row from a memory that kept no dates stays, until a list gives it again" with scenarios {
  with_tool([], () => {
    write_old_memory(undated_memory)
    earlier = short_league.replace("L1 2027-01-02", "L1 2026-12-20")
    expect roundup_for(each(short_league, earlier), "--today 2027-01-20 --all").contains("A 3-1 B")

    write_file("list", "date,home,away,score\n2027-01-02,A,B,3-1")
    expect roundup_for(short_league, "--today 2027-01-20 --all --published list")
      .contains("A 3-1 B")
    expect roundup_for(earlier, "--today 2027-01-20 --all").contains("A v B  no result yet")
  })
}

test "a memory that kept no sides goes by those on its next run" with scenarios {
  turned = short_league.replace("A v B", "B v A").replace("B v C", "C v B")
  with_tool([], () => {
    write_old_memory(undated_memory)
    expect roundup_for(turned, "--today 2027-01-20 --all").contains("B 1-3 A")

    write_file("league", short_league)
    expect run_command("league --today 2027-01-20").stderr.contains("you saved L2, whose sides")
    expect roundup_for(short_league, "--today 2027-01-20 --give-up L2").ends_with("""
      Watch in this order
        1.  L1  Sat 2027-01-02  L  A v B

      Waiting
        L2  Sat 2027-01-02  L  B v C  no result yet

      """)
  })
}
