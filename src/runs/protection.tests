// Saved matches and followed teams stay protected, and no output hints at how they ended.
import server/scenarios { run_command }
import ../samples
import ./tool { cup, cup_files, with_tool }

test "a saved match stays hidden through later commands that don't name it" with scenarios {
  with_tool(cup_files(), () => {
    _ = run_command("{cup} -r results --save a2")
    for options in [
      "--follow Deal",
      "--give-up-through 2027-01-31",
      "--unfollow Deal",
      "-w A1 -g A3",
    ] {
      roundup = run_command("{cup} --all {options}").stdout
      expect roundup.contains("1.  A2  Sat 2027-01-02  Group")
        and not roundup.contains("Brill 1-0 Cowes")
    }

    expect run_command("{cup} --give-up A2").stdout.contains("Brill 1-0 Cowes")
  })
}

test "a followed team is remembered, and protected all the way to the final" with scenarios {
  with_tool(cup_files(), () => {
    _ = run_command("{cup} --follow Ashford")

    first = run_command("{cup} -r results").stdout
    expect first.contains("Brill 1-0 Cowes") and not first.contains("Ashford 1-0 Brill")
    expect run_command("{cup} -w A1,A3,S1,S2").stdout
      .ends_with("Watch in this order\n  1.  F  Wed 2027-01-20  Final  Ashford v Ely\n")

    // Brill's match is protected now, and so the final has to wait for it.
    expect run_command("{cup} --unfollow Ashford --follow Brill").stdout.contains("1.  A2")
    expect run_command("{cup} --give-up A2").stdout.contains("Ashford 3-2 Ely")
  })
}

// The group is level, the series goes the distance and the final has no winner.
const other_results = "A1 0-0\nA2 0-0\nA3 0-0\nS1 0-4294967295\nS2 4294967295-0 aet\nP1 1-0\nP2 1-1 pens 9-8\nP3 0-1\nF 2-2"

test "standard error and the exit code are the same however the protected matches ended"
    with scenarios {
  (options, exit_code) = each(
    ("-w P3,F", 0),
    ("-g S2 --save P3", 0),
    ("-w P3,Z", 1),
    ("-w P3 -g P3", 1),
    ("-w P3 --today 2027-01-12", 1),
    ("--unfollow Ely", 1),
    ("--follow", 2),
  )

  with_tool(cup_files(), () => {
    outcomes = [samples.all_results, other_results, ""].map(results => {
      own = "{cup} --memory memory-{results.size}"
      fresh = run_command("{own} -r - {options}", input: results)
      _ = run_command("{own} -r -", input: results)
      [fresh, run_command("{own} {options}")]
    })

    expect outcomes[0].all(outcome => outcome.exit_code == exit_code)
    expect outcomes[1] == outcomes[0] and outcomes[2] == outcomes[0]
  })
}
