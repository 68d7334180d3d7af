# Scores Without Spoilers

`scores` is for fans who record matches and watch them days later. It remembers what you've
watched, prints the results, tables and fixtures that give nothing away about the rest, and says in
which order to watch your backlog.

## Running it
Build it with `stet build`, which writes tmp/main. Then, from this folder:

    tmp/main example/cup.txt --today 2027-01-17 --results example/results.txt --watched A1,A2

```
Harbour Cup 2027, as of Sun 2027-01-17

New results
  A1  Sat 2027-01-02 15:00  Group A  Ashford 2-1 Brill
  A2  Tue 2027-01-05 19:45  Group A  Brill 3-0 Cowes

Group A
  #  Team     P  W  D  L  F  A  GD  Pts
  1  Brill    2  1  0  1  4  2  +2    3
  2  Ashford  1  1  0  0  2  1  +1    3
  3  Cowes    1  0  0  1  0  3  -3    0
  Leaves out 1 match so far.

Watch in this order
  1.  A3  Sat 2027-01-09 15:00  Group A                 Cowes v Ashford
  2.  S1  Wed 2027-01-13 19:45  Semi-final, first leg   2nd in Group A v Deal
  3.  S2  Sat 2027-01-16 15:00  Semi-final, second leg  Deal v 2nd in Group A

Coming up
  F  Sat 2027-01-23 17:30  Final  1st in Group A v winner of Semi-final
```

Results and marks are remembered in scores.memory, in the folder that you run it from. So the next
run only needs what's new. This one completes the table, and names the teams that went through:

    tmp/main example/cup.txt --today 2027-01-17 --give-up A3

| Option | What it does |
|-|-|
| `--results FILE` | Remembers these results. `-` reads standard input. Repeat it for several files. |
| `--published FILE` | Remembers the results in a publisher's list, so that you needn't read it. It takes `-` and repeats too. |
| `--watched IDS`, `--give-up IDS` | Stops protecting these matches. IDS is like `A1,A2`. |
| `--give-up-through DATE` | Gives up on all matches up to that day, except saved ones. |
| `--save IDS` | Protects these matches, whoever is playing. It also undoes the options above. |
| `--follow TEAM`, `--unfollow TEAM` | Chooses whose matches are protected. |
| `--all` | Prints old results too, and every table and fixture. |
| `--today DATE`, `--memory FILE` | Uses another date, or another memory file. |

Every match starts out protected. Once you follow a team, only its matches and the ones that you
save are, and **the other results are shown at once**. So give all of your `--follow` and `--save`
options in the same command.

It exits with 1 if it refuses an input or can't use a file, 2 for a bad option, and 3 if it saved
your changes but couldn't print.

## The competition file
[example/cup.txt](example/cup.txt) is a whole one. It starts with `competition: TITLE`, and then has
stages. Lines that start with `#` are comments. A match is `ID DATE [TIME] HOME v AWAY`.

| A stage starts with | And has |
|-|-|
| `league: NAME` | `teams: A, B, C`, and then its matches. `points: 3 1 0` is the default for a win, a draw and a loss, and `ranking: goal difference` for teams that are level. |
| `knockout: NAME` | One match. |
| `knockout with replay: NAME` | A match and its replay. |
| `two legs: NAME`, `two legs with away goals: NAME` | Two matches. |
| `series: NAME` | All the games that it could need, such as seven for a best of seven. |

A team is named only in the stage where it enters. After that, write `winner of NAME`,
`loser of NAME` or `2nd in NAME`. Any other side is refused if it has an earlier stage's name in it,
as whole words in either case, as `fifth in League` and `Semi’s winner` do. There are two limits:
- A side without such a name, like `W49` or `TBD`, is a new team. Its match isn't protected for a team
  that you follow, or held back for an earlier one.
- If a real team is refused, as `Coast Rovers` is after a stage called `Coast`, the stage needs another
  name.

Teams go by points, goal difference and goals scored. If the organizer goes by head-to-head, give
the league the line `ranking: head-to-head`. Then teams that are level on points go like this, by
the results that you can see, even in an unfinished table:
1. By points, goal difference and goals scored in just the matches among those teams.
2. If that leaves a smaller group level, by step 1 again for that group alone.
3. Where step 1 separates nobody, by goal difference and goals scored in the whole league.

If the organizer separates teams on equal points in yet another way, list all of those teams in
order as `tiebreak: B, A`. That outranks either ranking, but only counts once you can see the whole
league. Add any such line before you mark the league's last match, or the wrong team may be taken to
have gone through, and a later result of a team that you follow may be shown.

The file's dates and pairings are printed as they're written, so keep spoilers out of them.
If a match is postponed, change its date before you add its result, and it's protected again even if
you gave up on the old date.

Results are remembered under the competition's title, and you can keep that from season to season.
A result is forgotten when its match's date moves past both the day on which you last gave that
result and the date that the match had then. A smaller change of date keeps it, though a list's row
may be withdrawn. There are two limits:
- If you feed in last season's results file again, nothing can tell it from this season's.
- A memory from an earlier version has no such days, so its results count as given on the next run.
  If they're last season's, give the new season a new title. Or, before any other run, run the command
  on the old dates with `--today` set to the day that the old season ended.

If an id's home or away side isn't the one that it last had, it's a new match, even if they only
changed places. Its mark and its result are forgotten. If you had saved it, each run is refused until
you give that id to `--save`, `--watched` or `--give-up`. A name that's no longer any team's or
stage's counts as renamed, which is no change, so rename in one run and renumber in another. A memory
from an earlier version goes by the sides on its next run.

## The results file
Each line is like `A1 2-1`, `S2 2-1 aet` or `F 1-1 aet pens 4-3`. The file may have just the fresh
results, or all so far. A later line corrects an earlier one, and `A1 none` takes a result back.

## Published lists
Download a list of results, and hand it over unread with `--published`. This one has the same results
as example/results.txt:

    tmp/main example/cup.txt --today 2027-01-17 --published example/list.csv

A list is comma-separated, with one row to a line, and a field may be in double quotes. The first
line that isn't blank names the columns, in any order, ignoring capitals, spaces and underscores.
Other columns are ignored, and of two for one purpose the first counts.

| Column | Its values |
|-|-|
| `date` | `2027-01-31` or `31/01/2027` |
| `home` or `home team`, and `away` or `away team` | A team's name, as for `--follow`, or an alias |
| `score` | As in a results file, though capitals and spaces around a dash are fine |
| Without that, `home score` or `FTHG`, and `away score` or `FTAG` | A number of goals |

A list that lacks one of these is refused, but nothing below that line can get it refused. A row that
can't be read, has no score or fits no match is passed over in silence, and takes no result back.

If the publisher spells a team another way, say so anywhere below the competition file's title, as in
`alias: Man Utd = Man United, Manchester United`. Only lists use these spellings.

A row is for the match between those two teams, in either order, that's dated up to two days before
or after it. The roundup still goes by the competition file's dates, and says nothing of a move. A side
that comes from an earlier stage is the team that would be named if you had watched everything. So one
list of a whole cup is enough, and you needn't give it again as you catch up. There are these limits:
- **The competition file's dates must be right to within two days.** If a match is three days out, it
  takes no row, or takes the one for another meeting of its teams. You aren't told, until it's listed
  as "no result yet".
- **Where two teams meet twice within four days, keep those dates exact.** A row on a match's own date
  is always taken to be that match's, even if the other was moved there. Any other row that's within
  two days of both goes to neither, since it could be the score of either. For an earlier match, a
  later round counts as such a meeting if both of its sides come by way of that match's stage, whoever
  gets there. For a later match, an earlier round only counts while the results say that it had the
  same two teams.
- Where even watching everything would name no team, the match takes no row in that run. That happens
  if an earlier result is missing, a tie lacks its shoot-out or a league needs a `tiebreak:`. Add
  what's missing, and give the list again.
- A row can't tell apart two matches on one date if they have the same two sides, or if one reveals
  the other, even by way of others. Neither takes a row, so give their results by id.

Giving up covers the days up to `--give-up-through`'s date. With `--give-up`, it covers those up to
today, or to the match's date if that's later. If a match would be protected but for that, and its row
is dated after those days, it's listed as "no result yet". Its score is shown once you mark it as
watched, or give up again so as to cover the row's date, and you needn't give the list again.

Results files are taken first, and then the lists in the order given. Of one run's rows for a match,
the nearest to its date counts, whichever list it's in, and of two that are equally near, the later in
the lists. Rows that are passed over have no say in this, so `P-P` on the day doesn't block a score two
days later. The row that a match takes corrects one from a past run, whatever their dates.

But no row replaces a result that you gave by id, until you take that back with `none` or it's
forgotten. That's how to add a shoot-out that the list lacks. Results in a memory from an earlier
version count as given by id.

A row's result stays with its two teams and its date. If a correction puts another team in its match,
or the file's dates would no longer give it to that match, it's withdrawn for as long as that lasts.
So after you put a date right, give the list again. Otherwise it's hidden, shown, corrected and
forgotten like any other. A row in a memory from an earlier version has no date, so neither the file's
dates nor those that you gave up through hold it back.

## What's proved
These hold for every competition that's been read, in every run that doesn't crash. A match
*reveals* the earlier ones in its tie, and all those of a stage that one of its sides came from.

The proofs go by the competition file, and not by what really happened. Where the two differ, you
can still be shown a score that you were saving. For example:
- Your match was played on the date that the file has for another meeting of its teams. That meeting
  takes your match's row.
- The organizer put a team through by a rule that the file lacks, such as a point deduction. The wrong
  team is then named, and your own team's next match may not be protected.

**Nothing is given away.**
- The roundup is exactly the same whichever way the protected matches ended, and whether or not
  their results have come in. The same goes for the matches that are held back for revealing them.
- So are standard error and the exit code, as long as the files can be read and written. No result
  has a say in whether your options are refused, and a result's line is accepted whatever its score.
  But a malformed line is reported by its number, which can hint at how many matches were played.
- Of a list's rows, only those that are taken by matches that you may see have a say in the roundup.
  Only the line that names the columns has a say in whether a list is refused.
- A result isn't let out while a match that it reveals is still unseen.

**The right matches are protected.**
- A match that you've saved is protected. So is one that you haven't watched or given up on, if you
  follow nobody, if you don't know its teams yet, or if a team of yours is in it, in any round.
- The one exception is a game whose tie you've seen a side win, so that the games that are left
  couldn't change the winner.
- No other match is protected. Each is let out with its own score, once that has come in and you've
  seen the matches that it reveals, unless its row is too late. So if you follow a team, you're shown
  the other teams' results.
- A row is too late if it's dated after the last day that your giving up covers, and you would be
  protected from its match otherwise. It's never let out, and the roundup is just as it is with no
  result for that match. Remembering that a match was saved before you gave up on it is only tested.
- `--save` saves a match, and it stays saved until you name it in `--watched` or `--give-up`. You're
  only done with a match once you name it, or give up through its date. A team is followed from when
  you name it in `--follow` until you name it in `--unfollow`.
- If you gave up on a match by its date, and the file then moves it past the days that you've given
  up through, you're no longer done with it, unless you name it.
- Once an id is found to have other sides, you're only done with it if you say so again. If you had
  saved it, the run is refused unless you name it. Finding such ids is only tested.

**Rows go to the right matches.**
- A match only takes a row that's within two days of it and has its two teams, and each gets its own
  goals and kicks. The teams are those that watching everything would name. For a match that you may
  see, they're the ones that you're shown.
- Of those rows, it passes over just the ones that could be for another meeting of its teams, as
  "Published lists" describes. Of the rest it takes the nearest, or the later of two that are equally
  near.
- It takes none if it has a result by id, or if a row can't tell it from another match that day.
  Finding such matches is only tested.
- Where two sides meet on two dates in one stage, those matches never take the same row in one run.
  Neither takes a row that's off its own date and within two days of the other.
- A remembered row doesn't count while its match is known to have another team in it. A name that's no
  longer in the competition file is taken to be the old name of the team that's there now.
- Nor does it count while the file's dates wouldn't give a row of its date to that match, unless it's
  from an earlier version's memory.
- No row replaces a result that you gave by id.

**What's printed is right.**
- The viewing order has each protected match up to today just once, and never puts a match ahead of
  a protected one that it reveals, even by way of others. Each league's matches are in kickoff order.
  "Watch in this order" has a numbered row for each in turn, with its id and its sides.
- A league's table is printed when a score in it is new, corrected or withdrawn. Each team has one row,
  and each figure there adds up exactly from that league's results that are let out. The order and the
  positions follow the rules above, whether it goes by goal difference or by head-to-head.
- "New results" lists each match whose score is let out, unless the last roundup could show that same
  score for it. So a match isn't listed again if only a team in it has changed. A result that replaces
  a forgotten one is listed, even if the score is the same.
- In all three, a side that comes from an earlier stage is named only once the results that you can
  see say which team it is, and it's given that team's name.
- A result is forgotten once its match is dated after both the day on which it was last given and
  the date that the match had then, or once its id is found to have other sides. Any other is
  remembered until it's corrected or you take it back.
- The roundup is made from the memory that was read, less what's forgotten, and with this run's
  options and results added. It's only printed once the file's update has succeeded, and the new
  memory is in a form that reads back the same. Other competitions in it are left alone.

## What's only tested
- Reading the competition file, except that its ids are proved to differ. Splitting a file into
  lines, and refusing malformed ones.
- Reading aliases, and a list's lines, columns and fields. That includes that a broken row spoils no
  other. Which spellings count as one name, there and in the options.
- Noting each id's sides, and telling other sides from a new name.
- Finding the matches that a row can't tell apart, which keeps a hidden match's row from going to an
  earlier one that day between the same teams. That a remembered row still counts once its teams have
  changed places or been renamed.
- That the limit on close meetings covers every way for two teams to meet again in another stage.
- Reading the options and the clock, choosing the memory file, and the wording of errors.
- That fair options are accepted, and that `--watched`, `--give-up`, `--give-up-through` and
  `--unfollow` then take effect. Which changes of date undo a mark that you gave by name.
- That a run is refused if a saved match has left the competition file.
- Passing the memory to and from its file, and refusing a file that isn't a memory. There's no
  checksum, so damage can go unnoticed.
- That a save is all or nothing, which is tried with crashes and with two runs at once.
- That the backlog is in kickoff order from one stage to another, and has no match before it's due.
- Lining up columns. The proofs follow each row's cells into the library's `format_table`, and its
  lines from there to the output, but don't look inside it.
- The rest of the roundup: the title, "Ties", "Waiting", "Coming up", dates, labels such as
  "winner of Semi-final", notes such as "if needed", "aet" and "(corrected)", and the order of the
  results. These are only proved not to depend on a hidden result.
- That the program doesn't crash or hang.

The tests also play whole tournaments through the command, by id and as lists, and compare it with a
plain model. Three more models check head-to-head groups, results and rows whose matches move, and
which row a match takes on a crowded calendar.
