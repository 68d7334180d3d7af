# Notes

## Rules that must always hold
1. Nothing about a match that I may not see has a say in my roundup, including a table's order and who
   is named as going through. That goes for its score, the teams in a list's row for it, and whether it
   has a result at all. Nor has it a say in standard error or the exit code, if my files are well formed
   and can be read and written.
2. A match that I've saved, or haven't yet watched or given up on, stays protected. If I follow teams,
   that covers their matches and the ones that I've saved. A saved match stays saved until I name it,
   and a match is only dropped as not needed once I've seen a side win its tie.
3. I'm never shown a result that gives away one that I may not see.
4. The viewing order never puts a match ahead of one whose result it reveals, and leaves out no
   protected match that's due.
5. Tables add up exactly from the results that I'm allowed to see.
6. What I've told the program is remembered, all of it or none of it.
7. I'm never shown a remembered result for a match that has moved past the days that it could have been
   meant for.
8. A row's score goes only to a match between its two teams, each with its own goals, and only while the
   file's present dates would give it to that match, which is then within two days of it. A row from a
   memory that kept no dates is held to its teams alone. Among one run's rows, a match never takes one
   when another that's for it is nearer to its date.
9. No row replaces a result that I gave by id.
10. Giving up never lets out a row that's dated after the last day that it covers.
11. What I said of one match never lets out another that takes over its id with other sides. The limit
    is that an old name that has left the file counts as renamed, whichever team is in its place, so
    that side hasn't changed.

## Other rules
- A match that's watched or given up on out of turn is listed under "Waiting", without its score,
  until the matches that it reveals are shown. So is one whose result hasn't come in.
- A league's qualifiers aren't named until all of its matches are shown, even if a place is certain.
- Teams that nothing separates share a position, and neither goes through until there's a tiebreak.
- Head-to-head uses the league's own `points:`. A team that hasn't met those it's level with has zero
  points, goal difference and goals among them.
- If `ranking:` is repeated, the last one counts. An unknown ranking is refused, and so is that line
  in a stage that isn't a league.
- A shoot-out doesn't count in a league. A level tie with no shoot-out has no winner.
- A replay or a late game of a series is listed "if needed" until the fan has seen whether it is. A
  result for one that wasn't needed is ignored.
- For a fan who follows teams, a match whose teams aren't known yet is protected until they are.
- Following another team protects its unmarked matches, even ones whose results were already shown.
- The backlog goes by the calendar, and never by which results have come in. A postponed match stays
  in it until the competition file has its new date.
- The backlog includes today's matches, whatever the time. It's in kickoff order, except that a
  match is moved up if one that reveals it is dated earlier. With no time, a match starts its day.
- A table or a tie is printed when one of its results is new, corrected or withdrawn, though a tie
  with no result to show is left out. "Coming up" is seven days from the next fixture.
- A match stops being watched or given up on if its date moves past the day that was given up
  through. For one that the fan named, that's the day that they named it, or its date then if later.
  A mark from a memory that kept no such days counts as named on the next run.
- A match that was saved until the fan gave up on it is one that would be protected but for that,
  whoever is playing. A late row that corrects one that was shown leaves its match with no result.
- A result that's forgotten because its match has moved or has other sides counts as withdrawn, if it
  had been shown. The next result is new and not "(corrected)", even with the same score or in the same
  run.
- An id keeps its sides while it's out of the file. Other capitals are no change, and an old name that's
  now an alias is that team's. A stage's new name is no change, but another place in it is one.
- A result from a memory that kept no days counts as given on its own competition's next run, even if
  its match isn't in the file then.
- `--watched` is refused for a match that isn't due yet, and `--give-up-through` for a future day.
- If a followed team or a saved match is no longer in the competition file, each run is refused
  until the fan lets it go, since a renamed one would lose its protection. If only an id's case has
  changed, the old one has to be typed exactly.
- There are no point deductions, bonus points, points carried between stages, or places for the best
  third-placed teams.
- A league is refused if a side that comes from an earlier stage has no match in it.
- A team's name is also refused if it has both an earlier match's id and a common English word for a
  place, as `Winner S1` does. Symbols part words as punctuation does, and a stage's name that has
  nothing else is looked for as it's written.
- An error in a file gives the line's number, and never its text.
- Each competition is remembered under its exact title, so a new title starts afresh.
- Several results files are read in the order given. If `--give-up-through`, `--today` or `--memory`
  is repeated, the last one counts.
- Ids and team names can be typed in either case. An id has ASCII letters, digits, `-` and `_`.
- Any run of spaces in a name, such as a tab or a no-break space, counts as one space. That goes for
  the competition file, a list, an alias and an option.
- A row's result stays with its match while a side is unknown again, and when a team is renamed. A
  name that has left the competition file is taken to have been renamed.
- A row that's passed over because it could be another meeting's doesn't block one that's further off.
  Which rows those are doesn't go by what's been watched, or by which other rows have come in.
- A remembered row that a change of date withdraws counts again if the date is put back. It doesn't
  move to another match unless the list is given again.
- `none` takes back a row's result too, until a list gives it again. A row that's passed over for a
  result given by id isn't kept for later, and doesn't count as giving that result again.
- A list's dates need all of their digits, so a row dated `2/1/2027` or `02/01/27` is passed over.
- A list's lines may end in LF, CR LF or CR. A row is read if it has the needed fields, however many
  others it has, and even if those aren't UTF-8. A quote that isn't closed spoils only its own row.
- The first missing column goes by the order date, home, away, score. An empty list lacks `date`.
- An `alias:` line starts with the team's own name, and not another alias. One with an empty spelling
  is refused. If two teams are given one spelling, the later line is refused.
