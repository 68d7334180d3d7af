# Notes

## Rules that must always hold
1. Nothing about a match that I may not see has a say in my roundup, including a table's order and who
   is named as going through. That goes for its score, the teams in a list's row for it, and whether it
   has a result at all. Nor has it a say in standard error or the exit code, if my files are well formed
   and can be read and written.
2. A match that I've saved, or haven't yet watched or given up on, stays protected. If I follow teams,
   that covers their matches and the ones that I've saved. A saved match stays saved until I name it,
   and a match is only dropped as not needed once I've seen a side win its tie.
3. I'm never shown a result that gives away one that I may not see.
4. The viewing order never puts a match ahead of one whose result it reveals, and leaves out no
   protected match that's due.
5. Tables add up exactly from the results that I'm allowed to see.
6. What I've told the program is remembered, all of it or none of it.
7. I'm never shown a remembered result for a match that has moved past the days that it could have been
   meant for.
8. A row's score goes only to a match between its two teams, each with its own goals, and only while the
   file's present dates would give it to that match, which is then within two days of it. A row from a
   memory that kept no dates is held to its teams alone. Among one run's rows, a match never takes one
   when another that's for it is nearer to its date.
9. No row replaces a result that I gave by id.
10. Giving up never lets out a row that's dated after the last day that it covers.
11. What I said of one match never lets out another that takes over its id with other sides. The limit
    is that an old name that has left the file counts as renamed, whichever team is in its place, so
    that side hasn't changed.

## Other rules

### Marks and followed teams
- For a fan who follows teams, a match whose teams aren't known yet is protected until they are.
- Following another team protects its unmarked matches, even ones whose results were already shown.
- `--watched` is refused for a match that isn't due yet, and `--give-up-through` for a future day.
- Giving up through a date covers the days up to that one. Naming a match covers those up to today, or up
  to its date if that's later. A match stops being watched or given up on if it moves past those days.
- A match that was saved until the fan gave up on it is one that would be protected but for that,
  whoever is playing. A late row that corrects one that was shown leaves its match with no result.
- If a followed team or a saved match is no longer in the competition file, each run is refused
  until the fan lets it go, since a renamed one would lose its protection. If only an id's case has
  changed, the old one has to be typed exactly.

### Tables and ties
- Head-to-head orders teams that are level on points by the results that the fan can see, even in an
  unfinished table. It goes by points, goal difference and goals scored in just the matches among those
  teams, and then does the same within any smaller group that's still level. Where that separates nobody,
  it goes by goal difference and goals scored in the whole league.
- Head-to-head uses the league's own `points:`. A team that hasn't met those it's level with has zero
  points, goal difference and goals among them.
- A league's qualifiers aren't named until all of its matches are shown, even if a place is certain.
- Teams that nothing separates share a position, and neither goes through until there's a tiebreak.
- A shoot-out doesn't count in a league. A level tie with no shoot-out has no winner.
- A replay or a late game of a series is listed "if needed" until the fan has seen whether it is. A
  result for one that wasn't needed is ignored.

### The roundup
- A match that's watched or given up on out of turn is listed under "Waiting", without its score,
  until the matches that it reveals are shown. So is one whose result hasn't come in.
- The backlog goes by the calendar, and never by which results have come in. A postponed match stays
  in it until the competition file has its new date.
- The backlog includes today's matches, whatever the time. It's in kickoff order, except that a
  match is moved up if one that reveals it is dated earlier. With no time, a match starts its day.
- A tie is printed when one of its results is new, corrected or withdrawn, unless it has no result to
  show. "Coming up" is seven days from the next fixture.
- A result that's forgotten because its match has moved or has other sides counts as withdrawn, if it
  had been shown. The next result is new and not "(corrected)", even with the same score or in the same
  run.
- A match has the competition file's date, whatever its row's is, and nothing is said of a move.

### Which row a match takes
- A side from an earlier stage is the team that would be named if the fan had watched everything.
- Results files are taken first, and then the lists in the order given. Of two rows that are equally near
  to a match's date, the later in the lists counts. The row that a match takes corrects one from a past
  run, whatever their dates.
- A row that's passed over takes no result back, and doesn't block one that's further off.
- For a later match, an earlier round only counts as another meeting while the results say that it had the
  same two teams. What's been watched, and which other rows have come in, have no say in that.
- Two matches on one date can't be told apart even if one only reveals the other by way of others.
- A remembered row that's withdrawn for another team or a change of date counts again if that's put back.
  It doesn't move to another match unless the list is given again. It stays with its match while a side is
  unknown again.
- `none` takes back a row's result too, until a list gives it again. A row that's passed over for a
  result given by id isn't kept for later, and doesn't count as giving that result again.

### Reading the inputs
- Ids and team names can be typed in either case. An id has ASCII letters, digits, `-` and `_`.
- Any run of spaces in a name, such as a tab or a no-break space, counts as one space. That goes for
  the competition file, a list, an alias and an option.
- Several results files are read in the order given. If `--give-up-through`, `--today` or `--memory`
  is repeated, the last one counts.
- An error in a file gives the line's number, and never its text.
- If `ranking:` is repeated, the last one counts. An unknown ranking is refused, and so is that line
  in a stage that isn't a league.
- A league is refused if a side that comes from an earlier stage has no match in it.
- An earlier stage's name is looked for in a team's as whole words, in either case. Symbols part words as
  punctuation does, and a stage's name that has nothing else is looked for as it's written.
- A team's name is also refused if it has both an earlier match's id and a common English word for a
  place, as `Winner S1` does.
- An id keeps its sides while it's out of the file. Other capitals are no change, and an old name that's
  now an alias is that team's. A stage's new name is no change, but another place in it is one.
- An `alias:` line may be anywhere below the title, and only lists use its spellings. It starts with the
  team's own name, and not another alias. One with an empty spelling is refused. If two teams are given one
  spelling, the later line is refused.
- A list's columns are named by its first line that isn't blank, ignoring capitals, spaces and underscores.
  Of two for one purpose, the first counts. The first missing column goes by the order date, home, away,
  score, and an empty list lacks `date`.
- A list's lines may end in LF, CR LF or CR, and a field may be in double quotes. A row is read if it has
  the needed fields, however many others it has, and even if those aren't UTF-8. A quote that isn't closed
  spoils only its own row. A score may have capitals, and spaces around a dash.
