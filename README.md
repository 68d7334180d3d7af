# Scores Without Spoilers

`scores` is for fans who record matches and watch them days later. It remembers what you've
watched, prints the results, tables and fixtures that give nothing away about the rest, and says in
which order to watch your backlog.

## Running it
Build it with `stet build`, which writes tmp/main. Then, from this folder:

    tmp/main example/cup.txt --today 2027-01-17 --results example/results.txt --watched A1,A2

```
Harbour Cup 2027, as of Sun 2027-01-17

New results
  A1  Sat 2027-01-02 15:00  Group A  Ashford 2-1 Brill
  A2  Tue 2027-01-05 19:45  Group A  Brill 3-0 Cowes

Group A
  #  Team     P  W  D  L  F  A  GD  Pts
  1  Brill    2  1  0  1  4  2  +2    3
  2  Ashford  1  1  0  0  2  1  +1    3
  3  Cowes    1  0  0  1  0  3  -3    0
  Leaves out 1 match so far.

Watch in this order
  1.  A3  Sat 2027-01-09 15:00  Group A                 Cowes v Ashford
  2.  S1  Wed 2027-01-13 19:45  Semi-final, first leg   2nd in Group A v Deal
  3.  S2  Sat 2027-01-16 15:00  Semi-final, second leg  Deal v 2nd in Group A

Coming up
  F  Sat 2027-01-23 17:30  Final  1st in Group A v winner of Semi-final
```

Results and marks are remembered in scores.memory, in the folder that you run it from. So the next
run only needs what's new. This one completes the table, and names the teams that went through:

    tmp/main example/cup.txt --today 2027-01-17 --give-up A3

| Option | What it does |
|-|-|
| `--results FILE` | Remembers these results. `-` reads standard input. |
| `--watched IDS`, `--give-up IDS` | Stops protecting these matches. IDS is like `A1,A2`. |
| `--give-up-through DATE` | Gives up on all matches up to that day, except saved ones. |
| `--save IDS` | Protects these matches, whoever is playing. It also undoes the options above. |
| `--follow TEAM`, `--unfollow TEAM` | Chooses whose matches are protected. |
| `--all` | Prints old results too, and every table and fixture. |
| `--today DATE`, `--memory FILE` | Uses another date, or another memory file. |

Every match starts out protected. Once you follow a team, only its matches and the ones that you
save are, and **the other results are shown at once**. So give all of your `--follow` and `--save`
options in the same command.

It exits with 1 if it refuses an input or can't use a file, 2 for a bad option, and 3 if it saved
your changes but couldn't print.

## The competition file
[example/cup.txt](example/cup.txt) is a whole one. It starts with `competition: TITLE`, and then has
stages. Lines that start with `#` are comments. A match is `ID DATE [TIME] HOME v AWAY`.

| A stage starts with | And has |
|-|-|
| `league: NAME` | `teams: A, B, C`, and then its matches. `points: 3 1 0` is the default for a win, a draw and a loss. |
| `knockout: NAME` | One match. |
| `knockout with replay: NAME` | A match and its replay. |
| `two legs: NAME`, `two legs with away goals: NAME` | Two matches. |
| `series: NAME` | All the games that it could need, such as seven for a best of seven. |

A team is named only in the stage where it enters. After that, write `winner of NAME`,
`loser of NAME` or `2nd in NAME`. Teams go by points, goal difference and goals scored. If the
organizer separates teams on equal points in another way, such as head-to-head, list all of those
teams in order as `tiebreak: B, A`. That only counts once you can see the whole league.

The file's dates and pairings are printed as they're written, so keep spoilers out of them.

## The results file
Each line is like `A1 2-1`, `S2 2-1 aet` or `F 1-1 aet pens 4-3`. The file may have just the fresh
results, or all so far. A later line corrects an earlier one, and `A1 none` takes a result back.

## What's proved
These hold for every competition that's been read, in every run that prints a roundup. A match
*reveals* the earlier ones in its tie, and all those of a stage that one of its sides came from.
- The roundup is exactly the same whichever way the protected matches ended, and whether or not
  their results have come in. The same goes for the matches that are held back for revealing them.
- A match that you've saved is protected. So is one that you haven't watched or given up on, if you
  follow nobody, or if the competition file names a team of yours in it. The exception is a game
  that the results you can see have made unnecessary.
- A result isn't let out while a match that it reveals is still unseen. Once those are seen, a match
  that you've watched or given up on is let out, with its own score.
- The viewing order has each protected match up to today just once, and never puts a match ahead of
  a protected one that it reveals, even by way of others.
- Each team in a league has one row, whose wins, draws, losses, goals and points add up exactly from
  that league's results that are let out.

## What's only tested
- Reading the files and options, applying your marks, and saving the memory, which is tried with
  crashes and with two runs at once.
- Who wins a tie, which games aren't needed, and the order of a table.
- That a followed team's matches stay protected in later rounds.
- Which results count as new, and laying all of the above out as text.

The tests also play whole tournaments through the command, and compare it with a plain model.
