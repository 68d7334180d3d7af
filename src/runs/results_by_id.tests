// Giving, correcting and taking back results by their matches' ids.
import server/scenarios { run_command, write_file }
import ./tool { cup, cup_files, with_tool }

test "results can come from standard input, and be corrected or taken back" with scenarios {
  with_tool(cup_files(), () => {
    expect run_command("{cup} -r - -w A1,A2", input: "A1 5-0\nA1 4-0").stdout
      .contains("Ashford 4-0")
    expect run_command("{cup} -r -", input: "A1 3-0").stdout.contains("3-0 Brill  (corrected)")
    expect run_command("{cup} -r -", input: "A1 none").stdout.contains("v Brill  no result yet")
  })
}

test "results that are given in two files aren't half forgotten" with scenarios {
  with_tool(cup_files(), () => {
    write_file("saturday", "A1 1-0")
    write_file("sunday", "A2 2-0")

    roundup = run_command("{cup} -r saturday -r sunday -w A1,A2").stdout
    expect roundup.contains("Ashford 1-0 Brill") and roundup.contains("Brill 2-0 Cowes")
  })
}

type Sheet = first | second | third

// Each line corrects the ones before it, so the order matters too.
test "results that are split among files count as those files would, one after another" (
  lines: [(Sheet, Bool); 4],
) with scenarios {
  with_tool(cup_files(), () => {
    var options = "", joined = ""
    for sheet in Sheet.all {
      var text = ""
      for goals, (place, is_opener) in lines {
        if place == sheet {
          text.add("{if is_opener { "A1" } else { "A2" }} {goals}-0\n")
        }
      }

      write_file(sheet.name, text)
      options.add(" -r {sheet.name}")
      joined.add(text)
    }

    expect run_command("{cup} -w A1,A2 --memory split{options}")
      == run_command("{cup} -w A1,A2 --memory whole -r -", input: joined)
  })
}
