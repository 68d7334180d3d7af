# Notes

## Open questions
- **Should an error in the results file give its line's number?** The number can hint at how many
  results come before it, and so at whether a replay was played. It's given for now, since without it
  the fan would have to read the whole file, with all of its scores, to find the mistake.
- **Should teams that are level on points go through on goal difference, if there's no `tiebreak:`?**
  They do for now. Where the organizer goes by head-to-head and the line is missing, the wrong team is
  named, and a followed team's next result is shown under that name. The alternatives are to wait for
  a tiebreak whenever points are level, or to let a league say that it goes by head-to-head.
- **Should a result stay shown when the fan follows another team?** For now that team's unmarked
  matches are hidden again, which takes them out of the table and puts them in the backlog. That's
  safe, and helps if the fan never read them. The alternative is to count them as given up on.
- **Should a new season under an old title be refused?** Its later dates undo the old marks, but the
  old results stay under their ids until they're replaced, and can be shown as the new season's.
- **Which matches are protected?** The spec speaks both of "the others", meaning all that aren't
  watched, and of "saved" results. The safe reading is the default: every match is protected until
  it's watched or given up on. A fan can narrow that by following teams.
- **Is it a spoiler that a match has been played?** It can be, as with a replay or a seventh game.
  So the backlog goes by the calendar, and never by which results have come in. A postponed match
  stays in it until the competition file has its new date.
- **Which formats are needed?** The spec names none. There are no point deductions, bonus points,
  points carried between stages, or places for the best third-placed teams.

## Rules that must always hold
1. My roundup is exactly the same whichever way a protected match ended.
2. A match that I've saved, or haven't yet watched or given up on, stays protected. If I follow
   teams, that covers their matches and the ones that I've saved.
3. I'm never shown a result that gives away one that I may not see.
4. The viewing order never puts a match ahead of one whose result it reveals, and leaves out no
   protected match that's due.
5. Tables add up exactly from the results that I'm allowed to see.
6. What I've told the program is remembered, all of it or none of it.
7. A match that I've saved stays saved until I name it.
8. A match is only dropped as not needed once I've seen a side win its tie.
9. If my files are well formed, and can be read and written, standard error and the exit code are the
   same whichever way a protected match ended.

## Other rules
- A match that's watched or given up on out of turn is listed under "Waiting", without its score,
  until the matches that it reveals are shown. So is one whose result hasn't come in.
- A league's qualifiers aren't named until all of its matches are shown, even if a place is certain.
- Teams that nothing separates share a position, and neither goes through until there's a tiebreak.
- A shoot-out doesn't count in a league. A level tie with no shoot-out has no winner.
- A replay or a late game of a series is listed "if needed" until the fan has seen whether it is. A
  result for one that wasn't needed is ignored.
- For a fan who follows teams, a match whose teams aren't known yet is protected until they are.
- Following another team protects its unmarked matches, even ones whose results were already shown.
- The backlog includes today's matches, whatever the time. It's in kickoff order, except that a
  match is moved up if one that reveals it is dated earlier. With no time, a match starts its day.
- A table or a tie is printed when one of its results is new, corrected or withdrawn, though a tie
  with no result to show is left out. "Coming up" is seven days from the next fixture.
- A match stops being watched or given up on if its date moves past the day that was given up
  through. For one that the fan named, that's the day that they named it, or its date then if later.
  A mark from a memory that kept no such days counts as named on the next run.
- `--watched` is refused for a match that isn't due yet, and `--give-up-through` for a future day.
- If a followed team or a saved match is no longer in the competition file, each run is refused
  until the fan lets it go, since a renamed one would lose its protection. If only an id's case has
  changed, the old one has to be typed exactly.
- A league is refused if a side that comes from an earlier stage has no match in it.
- A team's name is refused if it has both an earlier stage's name or match's id and an English word
  for a place, as `Winner Group A` does. Any other side that isn't a reference is a new team.
- An error in a file gives the line's number, and never its text.
- Each competition is remembered under its exact title, so a new title starts afresh.
- Several results files are read in the order given. If `--give-up-through`, `--today` or `--memory`
  is repeated, the last one counts.
- Ids and team names can be typed in either case. An id has ASCII letters, digits, `-` and `_`.
