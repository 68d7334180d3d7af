# Reviews

## 2027-01-08, at d2b8653
Tried, on the built program:
- 2,500 random competitions of up to six stages, as lists whose rows were up to two days out, though
  never on another match's date. In a single run, no match showed another's score and no hidden result
  changed the output. With matches five days apart or more, the list and the ids gave one roundup.
- Putting dates right between runs, corrections that change who goes through, and a leap day.
- Lists with odd quotes, line ends, bytes and names, a list given twice, and the roundup piped back in.
- A memory that's cut short, reached through a link, from the first version, or used by eight runs at once.
- A season of 2,670 matches with a list of 500,000 rows, which took 0.6 s.

### Bugs, worst first
**1. Once a date is put right, one row counts for two matches, and settles a tie that's still open.**

    competition: Cup
    two legs: Semi 1
    S1 2027-01-02 Cowes v Deal
    S2 2027-01-05 Deal v Cowes
    knockout: Final
    F 2027-01-16 Ashford v winner of Semi 1

The list is `date,home,away,score` and `2027-01-04,Cowes,Deal,3-1`. Run with `--today 2027-01-04
--follow Ashford --published list.csv`, and S1 has "no result yet". Put its date right, to 2027-01-04,
as NOTES.md says to, and run the same command again.
- Right: S1 is 3-1, and S2 is still to come, as with a fresh memory. README.md says that a row on a
  match's own date is that match's, and only one match has been played.
- It printed `Cowes 3-1 Deal`, `Deal 1-3 Cowes` for tomorrow's S2, `Cowes 6-2 Deal on aggregate. Won by
  Cowes.` and a final of `Ashford v Cowes`, with no warning. With `--today 2027-01-08` in both runs,
  it does so even if S2 is moved to that evening too, four days from the row (rule 12).

**2. A team whose name has a no-break space, or two spaces, never takes a row.** Write `FC Basel` with
U+00A0 for its space, as a name copied from a web page may have, in both `F 2027-01-02 FC Basel v Thun`
and the row `2027-01-02,FC Basel,Thun,2-1`. Run with `--watched F --published list.csv`.
- Right: `FC Basel 2-1 Thun`, since the two files spell the name alike, byte for byte.
- It printed "no result yet". An `alias:` line with that very spelling is accepted and doesn't help, so
  the fan has to open the list. `--follow` refuses that spelling too.

**3. A correction that changes a match's team, but not its score, isn't reported.** The matches are
`S 2027-01-02 Ashford v Brill` and `F 2027-01-09 winner of Semi v Deal`, and both are watched. One list
has `Ashford,Brill,1-0` and `Ashford,Deal,2-1`, so the roundup says `Final: Won by Ashford.` The next
run's has `Ashford,Brill,0-1` and `Brill,Deal,2-1`.
- Right: `Brill 2-1 Deal` and `Final: Won by Brill.` are printed. No roundup has shown that result,
  and NOTES.md says that a tie is printed when one of its results is new, corrected or withdrawn.
- It printed only the semi-final. Just `--all` shows that the cup has another winner.

**4. A mark from the first version's memory can give away next season's match.** This one is remote.
With the program at cb47443, watch L1 and L2, dated January 2026. Run today's program on 2026-02-02,
with L2 left out of the file. Then put L2 back, move both to January 2027, and give `L1 3-0` and
`L2 4-4` on 2027-02-01.
- Right: both are protected. NOTES.md says that such a mark "counts as named on the next run".
- It protected L1, and printed L2's `4-4`.

### Known gaps that could hurt, for the owner to decide
README.md or NOTES.md allows each of these, and each was seen.
- **A protected score is shown if its match was played on another meeting's date.** A league's L1 and
  L2 are down for Saturday and Sunday between the same teams, and are played on Friday and Saturday.
  `--watched L1` shows L2's score. It still does if both dates are put right first, unless the list is
  given again.
- **Giving up through a day lets out a match that was played after it.** It's down for Saturday and
  played on Monday. After `--give-up-through` Sunday, Monday's row is shown. README.md says to change the
  date first, but the last ticket was to spare the fan that. Likewise, a match that's played on Friday
  can't be marked as watched until Saturday.
- **A point deduction can give away a followed team's match.** The other team is taken to have gone
  through, so a final that's given by id is shown at once. So is one written as `W49 v Deal`, since
  `W49` is taken for a new team.
- **A result can go to the wrong team when the file is edited.** If Cowes replaces Brill, Brill's row
  becomes Cowes's, as for a new name. If `Ashford v Ely` becomes `Ely v Ashford`, `F 2-0` is Ely's win.
- **Some rows that could only be one match's are passed over.** A league's Monday row for a Saturday
  match is lost if there's a final on Wednesday, whoever is in it. A final takes no row, even on its
  own date, if a series before it had a game down for that day that wasn't needed.
- **An alias can't have a comma,** so a list's `"Korea, Republic of"` can't be made to fit a team.

## 2027-01-08, a second review, at b6b7683
The code is the same, so the bugs above are still open. This review looked mostly at the competition
file, the options and use over several runs. Tried, on the built program:
- 2,000 random competitions over two to seven runs, with corrections, marks and followed teams, and
  with the memory passed up through four earlier versions. Each ended as one fresh run does, and none
  showed a saved match.
- 15,000 mangled competition files, with the first and last possible dates and the largest scores.
  About 2,100 were accepted. None crashed, and no refused run left a memory.
- Ways to mistype a side, names in other alphabets, and editing the file in mid-season.
- Options in each form and order, pipes for files, odd memory paths, a full output and 11 settings of `TZ`.
- A cup of 8,192 teams, a ladder of 3,000 rounds, a league that feeds another, and rows of 2 MB. The
  slowest was a league of 2,000 teams with play-offs for 128, at 6 s.

### Bugs, worst first
**5. `fifth in League` is taken for a new team, so a followed team's score is shown.**

    competition: Cup
    league: League
    teams: Brill, Cowes, Deal, Frome, Ashford
    L1 2027-01-02 Brill v Ashford
    knockout: Play-off
    P 2027-01-05 fifth in League v Ely

The results are `L1 1-0` and `P 0-3`, so Ashford is fifth. Run with `--today 2027-01-08 --follow Ashford
--results results.txt`.
- Right: line 6 is refused, as it is with `fourth in League`. NOTES.md says that a name is refused if it
  has an earlier stage's name and an English word for a place. With `5th in League`, P is protected.
- It printed `fifth in League 0-3 Ely` and `Play-off: Won by Ely.`, and left P out of the backlog.
- `Sixth in League`, `eighth in League` and `last in League` are accepted too.

**6. So is `Semi’s winner`, if the apostrophe is a curly one.** The matches are `S 2027-01-02 Ashford v
Brill` in `knockout: Semi`, and `F 2027-01-05 Semi’s winner v Ely` in `knockout: Final`, with U+2019 as a
word processor or a web page has it. The results are `S 1-0` and `F 0-3`. Run as for bug 5.
- Right: the line is refused, by the same rule, as it is with a straight apostrophe.
- It printed `Semi’s winner 0-3 Ely` and `Final: Won by Ely.`, which is Ashford's unwatched final.
- `Winner–League` with an en dash, and `League runner‑up` with U+2011, are accepted too.

**7. A Turkish name in capitals isn't the same team.** The match is `F 2027-01-02 Beşiktaş v Bursa`, and
the row is `2027-01-02,BEŞİKTAŞ,BURSA,2-1`. Run with `--watched F --published list.csv`.
- Right: `Beşiktaş 2-1 Bursa`. NOTES.md says that team names can be typed in either case, and that
  works for `GIESSEN` and `ΆΡΗΣ`.
- It printed "no result yet", and `--follow BEŞİKTAŞ` is refused. `KASIMPAŞA` for `Kasımpaşa` and
  `istanbul` for `İstanbul` fail in the same way. An alias gets the row in, if the fan guesses why.

**8. A competition or results file whose lines end in CR alone can be read as empty.** This one is
remote. Turn each LF of example/cup.txt into CR, and run with `--today 2027-01-17`.
- Right: five matches to watch, since a list may end its lines that way, or else a refusal.
- It took the whole file for the title, printed "Nothing to catch up on." and exited with 0.
- With the usual cup.txt, `# Week 1␍A1 2-1␍` is accepted as a results file, and A1 has "no result yet".

### Known gaps that could hurt, for the owner to decide
Each was seen. README.md and NOTES.md either allow it or don't speak of it.
- **Bug 1's wrong roundup needs no change of date.** With its files, give `S1 3-1` by id along with the
  list. S2 takes the same match's row, a day before it's played, and Cowes wins 6-2. README.md's cure,
  `S2 none` and the list again, brings it straight back.
- **Renumbering matches can show a saved one.** Watch L1 and save L2. Then swap their ids, as when the
  file is sorted again after a move, and give the list again. The saved match's score is printed as
  "(corrected)". A run is only refused if the saved id has gone altogether.
- **Finishing last season late lets out the new one.** On 2027-01-04, mark last season's L1 as watched.
  Then put in the new season under the same title, with L1 on 2027-01-02. Its score is shown at once.
  `--give-up-through` today on the old file does the same, for all of the new season's matches so far.
- **Running from another folder shows saved matches,** if the fan's usual command has `--follow`.
  Nothing says that a new memory has been started.
- **A `tiebreak:` that leaves out one level team is ignored in silence.** Three teams are level on
  points, and the line is `tiebreak: Ashford, Brill`. Brill goes through on goal difference, so Ashford's
  fan is shown the final, given by id. The line has to be there before the fan can see who is level.
- **Away goals go by the file's grounds, even if the list has the legs the other way round.** The file
  has Cowes at home first, and the rows are `Deal,Cowes,2-1` and then `Cowes,Deal,1-0`. Cowes won on away
  goals, but it prints "Won by Deal."
- **A list can give a wrong score with no warning:**
  - If it has another competition's match between teams of the same names, such as the women's on the
    same day, the later row is shown. That may be one that the fan is saving.
  - If a download stops inside its last row, `98-10` corrects a remembered `98-102`.
  - An unquoted crowd of `12,345` before `FTHG` and `FTAG` turns 2-1 into 345-2.
  - If it has `0-0` for matches still to come, those are results, and count in the table months early.
- **A withdrawn row comes back for the wrong team after a rename.** Ashford's 3-0 in the final is
  withdrawn when a correction puts Brill there. Rename Ashford to Ashford Town, and it's `Brill 3-0 Ely`.
  The last ticket says that it stays withdrawn while the match has another team in it.
- **A list yields nothing, in silence,** if its scores are like `2–1` with an en dash or `2-1 (1-0)`, or
  its dates are like `2027-01-02 15:00`. The fan has to open it to find out why.
- **The memory file has the teams of hidden rows as plain text,** so opening it names the finalists.
