// What's remembered between runs, and that it's saved all at once.
import server/scenarios {
  check_all_or_nothing, check_concurrent, read_file, run_command, start_command, write_file,
}
import ../samples
import ./tool { cup, cup_files, refused, with_tool }

test "results and marks are remembered from one run to the next" with scenarios {
  with_tool(cup_files(), () => {
    expect run_command("{cup} --results results").stdout.contains("No new results")
    expect run_command("{cup} --watched A1").stdout.contains("Ashford 1-0 Brill")

    third = run_command("{cup} --watched A2 --give-up A3").stdout
    expect third.contains("Brill 1-0 Cowes") and third.contains("Ashford v Deal")
    expect not third.contains("Ashford 1-0 Brill")
    expect run_command("{cup} --all").stdout.contains("Ashford 1-0 Brill")
  })
}

test "a mark in one competition doesn't touch another's match of the same id" with scenarios {
  with_tool(cup_files(), () => {
    write_file("other", samples.cup_file.replace("competition: Cup", "competition: Shield"))
    _ = run_command("{cup} -r results -w A1")
    expect run_command("other --today 2027-01-31 -r results").stdout.contains("No new results")
    expect run_command("{cup} --all").stdout.contains("Ashford 1-0 Brill")
  })
}

test "a file that isn't a memory is left alone" with scenarios {
  with_tool(cup_files(), () => {
    expect run_command("{cup} --memory cup")
      == refused("the memory file is damaged, or isn't one. It hasn't been changed")
    expect read_file("cup") == samples.cup_file
  })
}

test "the marks are kept if the roundup can't be printed" with scenarios {
  with_tool(cup_files(), () => {
    process = start_command("{cup} -r results -w A1")
    process.close_output()
    expect process.wait_for_exit(1m) == 3
    expect run_command("{cup} --all").stdout.contains("Ashford 1-0 Brill")
  })
}

table Concurrent | arguments: Str {
  add_results    | "-r results -w A1"
  add_rows       | "--published list -w A1"
  watch          | "-w A2"
  save           | "--save A1"
}

test "two commands at once act as if one ran after the other" (
  first: Concurrent,
  second: Concurrent,
) with scenarios {
  with_tool(
    cup_files(),
    () => check_concurrent("{cup} {first.arguments}", "{cup} {second.arguments}"),
  )
}

test "whatever fails, the memory is the old one or the new one" with scenarios {
  with_tool(cup_files(), () => {
    _ = run_command("{cup} -w A1")
    check_all_or_nothing("{cup} -r results -w A2", reads: ["{cup} --all"])
  })
}
