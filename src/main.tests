// How the command reports a refusal, and reads the clock. Its other tests are in runs/, by subject.
import server/scenarios { read_file_bytes, run_command, write_file }
import ./runs/tool { cup, cup_files, refused, with_tool }

test "a refused command says why, and changes nothing" with scenarios {
  with_tool(cup_files(), () => {
    _ = run_command(cup)
    before = read_file_bytes("scores.memory")
    expect run_command("{cup} -r results -w A1,Z") == refused("the competition has no match `Z`")
    expect run_command("{cup} -w A1 -r -", input: "A1 1-0\nZ 7-0")
      == refused("line 2 of the results file: the competition has no match with this id")
    expect run_command("results")
      == refused("line 1 of the competition file: expected `competition: NAME`")
    write_file("latin", concat(["A1 7-0 ", [0xff]]))
    expect run_command("{cup} -r latin") == refused("the results file isn't UTF-8")
    expect run_command("missing") == refused("missing: no such file or folder")
    expect run_command("{cup} --today").exit_code == 2
    expect read_file_bytes("scores.memory") == before
  })
}

test "without --today, the backlog goes by the clock" with scenarios {
  with_tool(cup_files(), () => {
    roundup = run_command("cup").stdout
    expect roundup.starts_with("Cup, as of Mon 2027-03-01\n") and roundup.contains("9.  F ")
  })
}
