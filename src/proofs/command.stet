// Why no hidden result has a say in what a whole run prints or refuses.
part of command

// No result or row, whether it's remembered or fresh, has a say in whether a command is refused, or
// why.
pub proof fn refusals_give_nothing_away(
  command: Command,
  one: Memory,
  result_lines: [ResultLine],
  rows: [ListedRow],
  other: Memory,
  other_lines: [ResultLine],
  other_rows: [ListedRow],
) {
  require command.are_alike(one, other)
  claim if command.run(one, result_lines, rows) fails refusal {
    (if command.run(other, other_lines, other_rows) returns _ { false })
      and if command.run(other, other_lines, other_rows) fails other_refusal {
        other_refusal == refusal
      }
  }
}

// Two runs whose results differ only for closed matches have the same text, whenever those results
// were given. They leave memories that are alike again, so the same goes for the next run, and for
// all that follow, as long as the results that are shown were given for the same days.
pub proof fn runs_give_nothing_away(
  command: Command,
  one: Memory,
  result_lines: [ResultLine],
  rows: [ListedRow],
  other: Memory,
  other_lines: [ResultLine],
  other_rows: [ListedRow],
) {
  require command.are_alike(one, other)
  require agree_on_shown_days(command.season_in(one), command.season_in(other))
  claim if command.run(one, result_lines, rows) returns first
      and command.run(other, other_lines, other_rows) returns second {
    season = command.season_in(first.memory)
    results = command.placing(one, result_lines, rows).results
    statuses = screen.screen(command.competition, season.fan, results)
    if agree_where_open(
      command.competition,
      statuses,
      results,
      command.placing(other, other_lines, other_rows).results,
    ) {
      first.text == second.text
        and command.are_alike(first.memory, second.memory)
        and if every at, fixture in command.competition.matches {
          if statuses.get(at) is some(:shown(_)) {
            season.last_days.get(fixture.id)
              == command.season_in(second.memory).last_days.get(fixture.id)
          }
        } {
          agree_on_shown_days(season, command.season_in(second.memory))
        }
    }
  }

  if command.run(one, result_lines, rows) returns first
      and command.run(other, other_lines, other_rows) returns _ {
    season = command.season_in(first.memory)
    occasion = command.occasion(command.update(one, result_lines))
    memory.only_shown_days_count(
      command.season_in(one),
      result_lines,
      command.season_in(other),
      other_lines,
      command.competition,
      command.today,
    )

    roundup.gives_nothing_away(
      command.competition,
      season.fan,
      command.placing(one, result_lines, rows).results,
      command.placing(other, other_lines, other_rows).results,
      occasion,
    )
  }
}

// The same, by what the lists say: if they differ only in their rows for closed matches, whether in
// the score, the teams or in having a row at all, the two runs have the same text.
pub proof fn lists_give_nothing_away(
  command: Command,
  one: Memory,
  result_lines: [ResultLine],
  rows: [ListedRow],
  other: Memory,
  other_lines: [ResultLine],
  other_rows: [ListedRow],
) {
  require command.are_alike(one, other), has_distinct_ids(command.competition.matches)
  require agree_on_shown_days(command.season_in(one), command.season_in(other))
  claim if command.run(one, result_lines, rows) returns first
      and command.run(other, other_lines, other_rows) returns second {
    fan = command.season_in(first.memory).fan
    statuses =
      screen.screen(command.competition, fan, command.placing(one, result_lines, rows).results)
    if say_the_same_where_open(
      View { competition: command.competition, statuses },
      command.sources(one, result_lines, rows),
      command.sources(other, other_lines, other_rows),
    ) {
      first.text == second.text and command.are_alike(first.memory, second.memory)
    }
  }

  runs_give_nothing_away(command, one, result_lines, rows, other, other_lines, other_rows)
  if command.run(one, result_lines, rows) returns first
      and command.run(other, other_lines, other_rows) returns _ {
    published.closed_rows_change_nothing(
      command.competition,
      command.season_in(first.memory).fan,
      command.sources(one, result_lines, rows),
      command.sources(other, other_lines, other_rows),
    )
  }
}
