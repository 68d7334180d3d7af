# Scores Without Spoilers

`scores` is a command for fans who record matches and watch them days later. You give it a
competition's fixtures and a list of results that you haven't read. It remembers what you've watched,
prints the results, tables and fixtures that give nothing away about the rest, and says in which order
to watch your backlog.

## Following a team
Build the program with `stet build`, which writes tmp/main. Say that you follow Ashford in the cup that
[example/cup.txt](example/cup.txt) describes, and that you've downloaded a list of its results. From this
folder, hand the list over unread:

    tmp/main example/cup.txt --today 2027-01-17 --follow Ashford --published example/list.csv

```
Harbour Cup 2027, as of Sun 2027-01-17

New results
  A2  Tue 2027-01-05 19:45  Group A  Brill 3-0 Cowes

Group A
  #  Team     P  W  D  L  F  A  GD  Pts
  1  Brill    1  1  0  0  3  0  +3    3
  2  Ashford  0  0  0  0  0  0   0    0
  3  Cowes    1  0  0  1  0  3  -3    0
  Leaves out 2 matches so far.

Watch in this order
  1.  A1  Sat 2027-01-02 15:00  Group A                 Ashford v Brill
  2.  A3  Sat 2027-01-09 15:00  Group A                 Cowes v Ashford
  3.  S1  Wed 2027-01-13 19:45  Semi-final, first leg   2nd in Group A v Deal
  4.  S2  Sat 2027-01-16 15:00  Semi-final, second leg  Deal v 2nd in Group A

Coming up
  F  Sat 2027-01-23 17:30  Final  1st in Group A v winner of Semi-final
```

Ashford's matches are *protected*, which means that nothing in this roundup depends on how they ended.
So is the semi-final, since Ashford might be in it. Once you've watched some matches, name them by their
ids. The program keeps your team and the results in scores.memory, in the folder that you run it from,
so you needn't give them again:

    tmp/main example/cup.txt --today 2027-01-17 --watched A1,A3

```
Harbour Cup 2027, as of Sun 2027-01-17

New results
  A1  Sat 2027-01-02 15:00  Group A                 Ashford 2-1 Brill
  A3  Sat 2027-01-09 15:00  Group A                 Cowes 1-1 Ashford
  S1  Wed 2027-01-13 19:45  Semi-final, first leg   Brill 1-0 Deal
  S2  Sat 2027-01-16 15:00  Semi-final, second leg  Deal 2-1 Brill (aet, 3-4 on penalties)

Ties
  Semi-final: Brill 2-2 Deal on aggregate. Won by Brill.

Group A
  #  Team     P  W  D  L  F  A  GD  Pts
  1  Ashford  2  1  1  0  3  2  +1    4
  2  Brill    2  1  0  1  4  2  +2    3
  3  Cowes    2  0  1  1  1  4  -3    1

Nothing to catch up on.

Coming up
  F  Sat 2027-01-23 17:30  Final  Ashford v Brill
```

If you follow nobody, every match is protected until you watch it or give up on it. Once you follow a
team, only its matches and the ones that you save are, and **the other results are shown at once**. So
give all of your `--follow` and `--save` options in the same command.

| Option | What it does |
|-|-|
| `--follow TEAM`, `--unfollow TEAM` | Chooses whose matches are protected. |
| `--published FILE` | Remembers the results in a publisher's list. `-` reads standard input. Repeat it for several lists. |
| `--results FILE` | Remembers results that you give by id. It takes `-` and repeats too. |
| `--watched IDS`, `--give-up IDS` | Stops protecting these matches. IDS is like `A1,A2`. |
| `--give-up-through DATE` | Gives up on all matches up to that day, except saved ones. |
| `--save IDS` | Protects these matches, whoever is playing, even if you had watched or given up on them. |
| `--all` | Prints old results too, and every table and fixture. |
| `--today DATE`, `--memory FILE` | Uses another date in place of today's, or another memory file. |

The command exits with 1 if it refuses an input or can't use a file, 2 for a bad option, and 3 if it
saved your changes but couldn't print.

## Describing a competition
Copy [example/cup.txt](example/cup.txt) to start your own. The first line is `competition: TITLE`, and
everything is remembered under that exact title. The stages follow, and each match is a line of the form
`ID DATE [TIME] HOME v AWAY`. A line that starts with `#` is a comment.

| A stage starts with | And has |
|-|-|
| `league: NAME` | A line such as `teams: A, B, C`, and then its matches. |
| `knockout: NAME` | One match. |
| `knockout with replay: NAME` | A match and its replay. |
| `two legs: NAME`, `two legs with away goals: NAME` | Two matches. |
| `series: NAME` | All the games that it could need, such as seven for a best of seven. |

Name a team only in the stage where it enters. After that, write `winner of NAME`, `loser of NAME` or
`2nd in NAME`. Dates and pairings are printed as they're written, so keep spoilers out of them. If a match
is postponed, change its date before you add its result, and it's protected again even if you gave up on
the old date.

A league gives `points: 3 1 0` for a win, a draw and a loss, unless you write other numbers. Teams that
are level on points go by `ranking: goal difference` and then goals scored, unless you write
`ranking: head-to-head`. If the organizer separates them in yet another way, list them in order, as in
`tiebreak: B, A`. That outranks either ranking, once you can see the whole league.

## Giving it results
A published list is comma-separated, with one row to a line, like [example/list.csv](example/list.csv).
Its first line has to name these columns, in any order, and other columns are ignored.

| Column | Its values |
|-|-|
| `date` | `2027-01-31` or `31/01/2027` |
| `home` or `home team`, and `away` or `away team` | A team's name |
| `score` | `2-1`, `2-1 aet` or `1-1 aet pens 4-3` |
| Without that, `home score` or `FTHG`, and `away score` or `FTAG` | A number of goals |

A row is for the match between its two teams, in either order, that's dated within two days of it. A row
that can't be read or fits no match is passed over in silence, since a complaint could give something
away. If the publisher spells a team another way, add a line to the competition file, as in
`alias: Man Utd = Man United, Manchester United`.

You can also give results by id, in a file of lines such as `A1 2-1`, like
[example/results.txt](example/results.txt). A later line corrects an earlier one, and `A1 none` takes a
result back. These outrank a list's rows, so that's how to add a shoot-out that the list lacks.

[NOTES.md](NOTES.md) has the finer rules, such as how head-to-head works and which of two rows counts.

## What's proved
Stet's prover has checked these for every competition that's been read, in every run that doesn't crash.
They go by your files, and not by what really happened, so see [Limits](#limits) for where the two can
differ. A match *reveals* the earlier ones in its tie, and all those of a stage that one of its sides came
from.

**Nothing is given away.**
- A result isn't shown while a match that it reveals is still unseen.
- The roundup is exactly the same whichever way the protected matches ended, and whether or not their
  results have come in. The same goes for the matches that are held back for revealing them.
- Of a list's rows, only those that are taken by matches that you may see have a say in the roundup.
- Standard error and the exit code are the same too, as long as the files are well formed and can be read
  and written. Only the line that names its columns can get a list refused.

**The right matches are protected.**
- A match that you've saved is protected. So is one that you haven't watched or given up on, if you follow
  nobody, if you don't know its teams yet, or if a team of yours is in it. The one exception is a game
  whose tie you've already seen a side win.
- Every other match is shown with its own score, once that has come in and you've seen the matches that it
  reveals, unless its row is late.
- A row is *late* if it's dated after the days that you gave up on, and its match would be protected
  otherwise. The roundup is then just as it is with no result for that match.
- A match stays saved, and a team stays followed, until you name it to say otherwise. You're only done with
  a match once you name it or give up through its date.
- You're no longer done with a match if you gave up on it by its date and it moves past those days, or if
  its id is found to have other sides. If you had saved that id, the run is refused unless you name it.

**Rows go to the right matches.**
- A match takes the nearest row within two days that has its two teams, and each team gets its own goals.
  It takes none if it has a result by id, or if it's found to be indistinguishable from another match that
  day. It passes over a row that's off its own date and could be for another meeting of its teams.
- Two meetings of the same sides on different dates in one stage never take the same row in one run.
- A remembered row doesn't count while its match is known to have another team in it, or while the file's
  dates wouldn't give it to that match. Renamed teams and older memories are the exceptions, as the last two
  sections say.

**What's printed is right.**
- The viewing order has each protected match up to today just once, and never puts a match ahead of a
  protected one that it reveals, even by way of others. Each league's matches are in kickoff order.
- A league's table is printed when a score in it is new, corrected or withdrawn. Its figures add up exactly
  from the results that you may see, and its order and positions follow the league's ranking.
- "New results" lists each score that you may see, unless the last roundup could show the same score for
  that match and it hasn't been forgotten since.
- In all three, a side from an earlier stage is named only once the results that you can see say who it is.

**What you tell it is kept.**
- A result is remembered until it's corrected or taken back. It's only forgotten if its id is found to have
  other sides, or if its match moves past both the day on which it was last given and the date that the
  match had then.
- The roundup is only printed once the memory has been saved, in a form that reads back the same. Other
  competitions in the memory are left alone.

## What's only tested
- Reading the options, the clock and the files is only tested. That includes which spellings count as one
  name, and that a broken row spoils no other.
- So is finding the ids that have other sides, the matches that a row can't tell apart, and every way for
  two teams to meet again in another stage.
- Tests show that fair options are accepted, and that watching, giving up and unfollowing take effect. They
  also show which changes of date undo a mark that you gave by id, and that a run is refused if a saved
  match has left the file.
- Tests show that the memory knows which matches were saved before you gave up on them, and that a
  remembered row survives its teams' changing places or names.
- Saving is tried with crashes and with two runs at once, to see that it's all or nothing. Opening older
  memories, and refusing a file that isn't one, are tested too.
- The rest of the roundup is only proved not to depend on a hidden result. That's its title, dates, labels,
  notes and columns, the order of its results, and "Ties", "Waiting" and "Coming up". The backlog's order
  from one stage to another is only tested, as is its having no match before that's due.
- Nothing proves that the program can't crash or hang.

The tests also play whole tournaments through the command and compare it with plain models of the rules.
Run them with `stet test --scripts`, and the proofs with `stet prove`.

## Limits
You can skip this at first. It lists the ways in which you can still be shown a spoiler or a wrong score,
or lose a result without being told.

**The competition file**
- Its dates must be right to within two days. A match that's further out takes no row, or takes the one for
  another meeting of its teams.
- Where two teams meet twice within four days, keep those dates exact. A row on a match's own date is taken
  to be that match's, even if it's really the one that you're saving. Any other row that's near both goes to
  neither. After you put a date right, give the list again.
- A later round counts as such a meeting if both of its sides come by way of the stage, whoever gets there.
  So a row that's a day out can be lost to a final that those teams never reached.
- Two matches on one date take no row if they have the same sides, or if one reveals the other, even when it
  wasn't needed. Give their results by id.
- There are no point deductions, bonus points, points carried between stages or places for the best
  third-placed teams. If the organizer puts a team through by such a rule, the wrong team is named, and your
  own team's next match may be shown.
- The same can happen if a `tiebreak:` is missing, so add it before you mark the league's last match. One
  that leaves out any of the teams that are level on points is ignored for all of them.
- A side such as `W49` or `TBD` is taken for a new team, so its match isn't protected for a team that you
  follow. One that has an earlier stage's name in it is refused, so if a real team has, rename the stage.
- A competition or results file whose lines end in CR alone is read as one line, and can seem to be empty.

**Published lists**
- A row from another competition, such as the women's match between the same clubs, can be taken for yours.
  Its score is then shown, even if you're saving it.
- A row that's cut off or shifted is believed. A download that stops early can turn `98-102` into `98-10`,
  and an unquoted crowd of `12,345` can be read as goals.
- If a list has `0-0` for the matches still to come, those count as results.
- A score such as `2–1` with an en dash or `2-1 (1-0)` is passed over. So is a date such as `2/1/2027`,
  `02/01/27` or `2027-01-02 15:00`.
- Turkish capitals don't match, so `BEŞİKTAŞ` needs an alias to count as `Beşiktaş`. An alias can't have a
  comma, so no alias fits `"Korea, Republic of"`.
- Away goals go by the file's grounds, so the wrong team can win if the list has the legs the other way round.
- A match takes no row while its teams can't be worked out, for lack of an earlier result, a shoot-out or a
  `tiebreak:`. Add what's missing, and give the list again.
- A late row's match is listed as "no result yet". To see its score, mark it as watched, or give up again so
  as to cover the row's date.
- A correction that changes a match's team but not its score isn't listed as new. Only `--all` shows it.

**Editing the file, and new seasons**
- An id whose sides change is a new match, even if they only change places. Its mark and its result are
  forgotten.
- A name that has left the file counts as renamed, whichever team is in its place. That team gets the old
  one's marks and results, even a row that a correction had withdrawn. So rename in one run, and renumber in
  another.
- You can keep a title from season to season, but marks and results cover the days up to when you gave them.
  If you finish last season after the new one has begun, your marks can let out the new matches that have
  been played by then. Give the new season a new title to be safe.
- If you feed in last season's results file again, nothing can tell it from this season's.

**The memory, and errors**
- Running from another folder starts a new memory without saying so. If your command has `--follow`, the
  matches that you had saved are then shown. Use `--memory` to avoid that.
- Team names can be read in the memory file, so opening it can tell you who is in a final. It has no
  checksum, so damage can go unnoticed.
- A malformed line of results is reported by its number, which can hint at how many matches were played.

## Memories from earlier versions
You can skip this unless you've used an earlier version. Its memory still opens, but may lack some facts.
- If its results have no days, they count as given on their competition's next run, even where the match
  isn't in the file then. If they're last season's, give the new season a new title. Or, before any other
  run, run the command on the old dates with `--today` set to the day that the old season ended.
- If its marks have no days, each counts as given on the next run that has its match in the file. So a mark
  whose match is left out until next season lets out that season's result.
- Results from before there were lists count as given by id.
- If its rows have no dates, neither the file's dates nor those that you gave up through hold them back.
- If it has no record of each id's sides, it goes by those on its next run.
