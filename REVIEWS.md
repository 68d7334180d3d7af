# Reviews

## 2027-01-08, at d2b8653
Tried, on the built program:
- 2,500 random competitions of up to six stages, as lists whose rows were up to two days out, though
  never on another match's date. In a single run, no match showed another's score and no hidden result
  changed the output. With matches five days apart or more, the list and the ids gave one roundup.
- Putting dates right between runs, corrections that change who goes through, and a leap day.
- Lists with odd quotes, line ends, bytes and names, a list given twice, and the roundup piped back in.
- A memory that's cut short, reached through a link, from the first version, or used by eight runs at once.
- A season of 2,670 matches with a list of 500,000 rows, which took 0.6 s.

### Bugs, worst first
**1. Once a date is put right, one row counts for two matches, and settles a tie that's still open.**

    competition: Cup
    two legs: Semi 1
    S1 2027-01-02 Cowes v Deal
    S2 2027-01-05 Deal v Cowes
    knockout: Final
    F 2027-01-16 Ashford v winner of Semi 1

The list is `date,home,away,score` and `2027-01-04,Cowes,Deal,3-1`. Run with `--today 2027-01-04
--follow Ashford --published list.csv`, and S1 has "no result yet". Put its date right, to 2027-01-04,
as NOTES.md says to, and run the same command again.
- Right: S1 is 3-1, and S2 is still to come, as with a fresh memory. README.md says that a row on a
  match's own date is that match's, and only one match has been played.
- It printed `Cowes 3-1 Deal`, `Deal 1-3 Cowes` for tomorrow's S2, `Cowes 6-2 Deal on aggregate. Won by
  Cowes.` and a final of `Ashford v Cowes`, with no warning. With `--today 2027-01-08` in both runs,
  it does so even if S2 is moved to that evening too, four days from the row (rule 12).

**2. A team whose name has a no-break space, or two spaces, never takes a row.** Write `FC Basel` with
U+00A0 for its space, as a name copied from a web page may have, in both `F 2027-01-02 FC Basel v Thun`
and the row `2027-01-02,FC Basel,Thun,2-1`. Run with `--watched F --published list.csv`.
- Right: `FC Basel 2-1 Thun`, since the two files spell the name alike, byte for byte.
- It printed "no result yet". An `alias:` line with that very spelling is accepted and doesn't help, so
  the fan has to open the list. `--follow` refuses that spelling too.

**3. A correction that changes a match's team, but not its score, isn't reported.** The matches are
`S 2027-01-02 Ashford v Brill` and `F 2027-01-09 winner of Semi v Deal`, and both are watched. One list
has `Ashford,Brill,1-0` and `Ashford,Deal,2-1`, so the roundup says `Final: Won by Ashford.` The next
run's has `Ashford,Brill,0-1` and `Brill,Deal,2-1`.
- Right: `Brill 2-1 Deal` and `Final: Won by Brill.` are printed. No roundup has shown that result,
  and NOTES.md says that a tie is printed when one of its results is new, corrected or withdrawn.
- It printed only the semi-final. Just `--all` shows that the cup has another winner.

**4. A mark from the first version's memory can give away next season's match.** This one is remote.
With the program at cb47443, watch L1 and L2, dated January 2026. Run today's program on 2026-02-02,
with L2 left out of the file. Then put L2 back, move both to January 2027, and give `L1 3-0` and
`L2 4-4` on 2027-02-01.
- Right: both are protected. NOTES.md says that such a mark "counts as named on the next run".
- It protected L1, and printed L2's `4-4`.

### Known gaps that could hurt, for the owner to decide
README.md or NOTES.md allows each of these, and each was seen.
- **A protected score is shown if its match was played on another meeting's date.** A league's L1 and
  L2 are down for Saturday and Sunday between the same teams, and are played on Friday and Saturday.
  `--watched L1` shows L2's score. It still does if both dates are put right first, unless the list is
  given again.
- **Giving up through a day lets out a match that was played after it.** It's down for Saturday and
  played on Monday. After `--give-up-through` Sunday, Monday's row is shown. README.md says to change the
  date first, but the last ticket was to spare the fan that. Likewise, a match that's played on Friday
  can't be marked as watched until Saturday.
- **A point deduction can give away a followed team's match.** The other team is taken to have gone
  through, so a final that's given by id is shown at once. So is one written as `W49 v Deal`, since
  `W49` is taken for a new team.
- **A result can go to the wrong team when the file is edited.** If Cowes replaces Brill, Brill's row
  becomes Cowes's, as for a new name. If `Ashford v Ely` becomes `Ely v Ashford`, `F 2-0` is Ely's win.
- **Some rows that could only be one match's are passed over.** A league's Monday row for a Saturday
  match is lost if there's a final on Wednesday, whoever is in it. A final takes no row, even on its
  own date, if a series before it had a game down for that day that wasn't needed.
- **An alias can't have a comma,** so a list's `"Korea, Republic of"` can't be made to fit a team.
