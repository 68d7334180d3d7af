// These tests run the real main on a simulated machine.
import server/scenarios {
  check_all_or_nothing, check_concurrent, read_file, read_file_bytes, run_command, start_command,
  write_file,
}
import ./runs/tool { cup, cup_files, refused, with_tool }
import ./samples

test "results and marks are remembered from one run to the next" with scenarios {
  with_tool(cup_files(), () => {
    expect run_command("{cup} --results results").stdout.contains("No new results")
    expect run_command("{cup} --watched A1").stdout.contains("Ashford 1-0 Brill")

    third = run_command("{cup} --watched A2 --give-up A3").stdout
    expect third.contains("Brill 1-0 Cowes") and third.contains("Ashford v Deal")
    expect not third.contains("Ashford 1-0 Brill")
    expect run_command("{cup} --all").stdout.contains("Ashford 1-0 Brill")
  })
}

test "results can come from standard input, and be corrected or taken back" with scenarios {
  with_tool(cup_files(), () => {
    expect run_command("{cup} -r - -w A1,A2", input: "A1 5-0\nA1 4-0").stdout
      .contains("Ashford 4-0")
    expect run_command("{cup} -r -", input: "A1 3-0").stdout.contains("3-0 Brill  (corrected)")
    expect run_command("{cup} -r -", input: "A1 none").stdout.contains("v Brill  no result yet")
  })
}

test "a mark in one competition doesn't touch another's match of the same id" with scenarios {
  with_tool(cup_files(), () => {
    write_file("other", samples.cup_file.replace("competition: Cup", "competition: Shield"))
    _ = run_command("{cup} -r results -w A1")
    expect run_command("other --today 2027-01-31 -r results").stdout.contains("No new results")
    expect run_command("{cup} --all").stdout.contains("Ashford 1-0 Brill")
  })
}

test "a refused command says why, and changes nothing" with scenarios {
  with_tool(cup_files(), () => {
    _ = run_command(cup)
    before = read_file_bytes("scores.memory")
    expect run_command("{cup} -r results -w A1,Z") == refused("the competition has no match `Z`")
    expect run_command("{cup} -w A1 -r -", input: "A1 1-0\nZ 7-0")
      == refused("line 2 of the results file: the competition has no match with this id")
    expect run_command("results")
      == refused("line 1 of the competition file: expected `competition: NAME`")
    write_file("latin", concat(["A1 7-0 ", [0xff]]))
    expect run_command("{cup} -r latin") == refused("the results file isn't UTF-8")
    expect run_command("missing") == refused("missing: no such file or folder")
    expect run_command("{cup} --today").exit_code == 2
    expect read_file_bytes("scores.memory") == before
  })
}

test "a file that isn't a memory is left alone" with scenarios {
  with_tool(cup_files(), () => {
    expect run_command("{cup} --memory cup")
      == refused("the memory file is damaged, or isn't one. It hasn't been changed")
    expect read_file("cup") == samples.cup_file
  })
}

test "the marks are kept if the roundup can't be printed" with scenarios {
  with_tool(cup_files(), () => {
    process = start_command("{cup} -r results -w A1")
    process.close_output()
    expect process.wait_for_exit(1m) == 3
    expect run_command("{cup} --all").stdout.contains("Ashford 1-0 Brill")
  })
}

table Concurrent | arguments: Str {
  add_results    | "-r results -w A1"
  add_rows       | "--published list -w A1"
  watch          | "-w A2"
  save           | "--save A1"
}

test "two commands at once act as if one ran after the other" (
  first: Concurrent,
  second: Concurrent,
) with scenarios {
  with_tool(
    cup_files(),
    () => check_concurrent("{cup} {first.arguments}", "{cup} {second.arguments}"),
  )
}

test "whatever fails, the memory is the old one or the new one" with scenarios {
  with_tool(cup_files(), () => {
    _ = run_command("{cup} -w A1")
    check_all_or_nothing("{cup} -r results -w A2", reads: ["{cup} --all"])
  })
}

test "a saved match stays hidden through later commands that don't name it" with scenarios {
  with_tool(cup_files(), () => {
    _ = run_command("{cup} -r results --save a2")
    for options in [
      "--follow Deal",
      "--give-up-through 2027-01-31",
      "--unfollow Deal",
      "-w A1 -g A3",
    ] {
      roundup = run_command("{cup} --all {options}").stdout
      expect roundup.contains("1.  A2  Sat 2027-01-02  Group")
        and not roundup.contains("Brill 1-0 Cowes")
    }

    expect run_command("{cup} --give-up A2").stdout.contains("Brill 1-0 Cowes")
  })
}

test "a followed team is remembered, and protected all the way to the final" with scenarios {
  with_tool(cup_files(), () => {
    _ = run_command("{cup} --follow Ashford")

    first = run_command("{cup} -r results").stdout
    expect first.contains("Brill 1-0 Cowes") and not first.contains("Ashford 1-0 Brill")
    expect run_command("{cup} -w A1,A3,S1,S2").stdout
      .ends_with("Watch in this order\n  1.  F  Wed 2027-01-20  Final  Ashford v Ely\n")

    // Brill's match is protected now, and so the final has to wait for it.
    expect run_command("{cup} --unfollow Ashford --follow Brill").stdout.contains("1.  A2")
    expect run_command("{cup} --give-up A2").stdout.contains("Ashford 3-2 Ely")
  })
}

// The group is level, the series goes the distance and the final has no winner.
const other_results = "A1 0-0\nA2 0-0\nA3 0-0\nS1 0-4294967295\nS2 4294967295-0 aet\nP1 1-0\nP2 1-1 pens 9-8\nP3 0-1\nF 2-2"

test "standard error and the exit code are the same however the protected matches ended"
    with scenarios {
  (options, exit_code) = each(
    ("-w P3,F", 0),
    ("-g S2 --save P3", 0),
    ("-w P3,Z", 1),
    ("-w P3 -g P3", 1),
    ("-w P3 --today 2027-01-12", 1),
    ("--unfollow Ely", 1),
    ("--follow", 2),
  )

  with_tool(cup_files(), () => {
    outcomes = [samples.all_results, other_results, ""].map(results => {
      own = "{cup} --memory memory-{results.size}"
      fresh = run_command("{own} -r - {options}", input: results)
      _ = run_command("{own} -r -", input: results)
      [fresh, run_command("{own} {options}")]
    })

    expect outcomes[0].all(outcome => outcome.exit_code == exit_code)
    expect outcomes[1] == outcomes[0] and outcomes[2] == outcomes[0]
  })
}

test "without --today, the backlog goes by the clock" with scenarios {
  with_tool(cup_files(), () => {
    roundup = run_command("cup").stdout
    expect roundup.starts_with("Cup, as of Mon 2027-03-01\n") and roundup.contains("9.  F ")
  })
}

test "results that are given in two files aren't half forgotten" with scenarios {
  with_tool(cup_files(), () => {
    write_file("saturday", "A1 1-0")
    write_file("sunday", "A2 2-0")

    roundup = run_command("{cup} -r saturday -r sunday -w A1,A2").stdout
    expect roundup.contains("Ashford 1-0 Brill") and roundup.contains("Brill 2-0 Cowes")
  })
}

type Sheet = first | second | third

// Each line corrects the ones before it, so the order matters too.
test "results that are split among files count as those files would, one after another" (
  lines: [(Sheet, Bool); 4],
) with scenarios {
  with_tool(cup_files(), () => {
    var options = "", joined = ""
    for sheet in Sheet.all {
      var text = ""
      for goals, (place, is_opener) in lines {
        if place == sheet {
          text.add("{if is_opener { "A1" } else { "A2" }} {goals}-0\n")
        }
      }

      write_file(sheet.name, text)
      options.add(" -r {sheet.name}")
      joined.add(text)
    }

    expect run_command("{cup} -w A1,A2 --memory split{options}")
      == run_command("{cup} -w A1,A2 --memory whole -r -", input: joined)
  })
}
