# Notes

## Open questions
- **Which matches are protected?** The spec speaks both of "the others", meaning all that aren't
  watched, and of "saved" results. The safe reading is the default: every match is protected until
  it's watched or given up on. A fan can narrow that by following teams.
- **Is it a spoiler that a match has been played?** It can be, as with a replay or a seventh game.
  So the backlog goes by the calendar, and never by which results have come in.

## Rules that must always hold
1. My roundup is exactly the same whichever way a protected match ended.
2. A match that I've saved, or haven't yet watched or given up on, stays protected. If I follow
   teams, that covers their matches and the ones that I've saved.
3. I'm never shown a result that gives away one that I may not see.
4. The viewing order never puts a match ahead of one whose result it reveals, and leaves out no
   protected match that's due.
5. Tables add up exactly from the results that I'm allowed to see.
6. What I've told the program is remembered, all of it or none of it.
