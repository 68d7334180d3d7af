import ./samples { january, written }

fn cup() -> Competition {
  samples.read(samples.cup_file + "\nalias: Deal = Deal, Kent, The \"Fivers\", Déal")
}

fn rows_in(file: [u8]) -> List<Text> {
  read(file, cup()).map(row => "{row.date} {row.home} {written(row.score)} {row.away}")
}

const heading = "date,home,away,score\n"
const opener = "2027-01-01 Ashford 2-1 Brill"

test "columns may be in any order, and spelled in several ways" {
  expect rows_in(
    each(
      "Score,AWAY,home,Date\n2-1,Brill,Ashford,2027-01-01",
      "\u{feff}\r\n \t\r\n\"Date\", Home Team ,away_team,score\r\n01/01/2027,Ashford,Brill,2-1\r\n",
      "\u{feff}\"date\",HomeTeam,AwayTeam,FTAG,FTHG\r2027-01-01,Ashford,Brill,1,2\r",
      "date,home,away,Home_Score,away score\n2027-01-01,Ashford,Brill,2,1",
    )
  ) == [opener]
}

test "the first column for a purpose counts, and a score column outranks a pair" {
  expect rows_in(
    each(
      "date,date,home team,home,away,away team,score,score\n2027-01-01,2027-01-02,Ashford,Ely,Brill,Ely,2-1,9-9",
      "date,home,away,FTHG,FTAG,home score,away score\n2027-01-01,Ashford,Brill,2,1,9,9",
      "date,home,away,FTHG,FTAG,score\n2027-01-01,Ashford,Brill,9,9,2-1\n2027-01-02,Brill,Cowes,9,9,",
    )
  ) == [opener]
}

test "a list is refused for the first column that it lacks" {
  expect rows_in(each("", " \n", "Ashford,Brill,2-1", "\"date,home,away,score\n\"")) fails :date
  expect rows_in("score,date") fails :home
  expect rows_in("date,home,FTHG") fails :away
  expect rows_in("date,home,away,HTHG,HTAG") fails :score
  expect rows_in("date,home,away,FTAG") fails :home_score
  expect rows_in("date,home,away,home score") fails :away_score
}

test "quotes and the spaces around a field don't count" {
  row = ` "Hill, ""Jo""" , 01/02/2027 , " ashford " ,"The ""Fivers""",  "1 - 0"`
  expect rows_in("note,{heading}{row}") == ["2027-02-01 Ashford 1-0 Deal"]
}

test "a team is found by any of its spellings, as for --follow" {
  expect rows_in(heading + "2027-01-10,ASHFORD,{each("kent", "DE\u{301}AL", "Deal\u{a0}")},1-0")
    == ["2027-01-10 Ashford 1-0 Deal"]
}

test "any score is read, with or without capitals and spaces" (score: Score) {
  text = written(score)
  field = each(text, text.upper_ascii().replace("-", " - "), text.replace("-", "-  "))
  expect read(heading + "2027-01-01,Ashford,Brill,{field}", cup())
    == [ListedRow { date: january(1), home: "Ashford", away: "Brill", score }]
}

test "a row that can't be read is passed over, and the next is still read" {
  bad = each(
    "\"2027-01-02,Brill,Cowes,1-0",
    "2027-01-02,\"Brill\"x,Cowes,1-0",
    "2027-01-02,Brill,Cowes",
    "2027-01-02,Brill,Goole,1-0",
    "{each("2027-02-30", "31/02/2027", "2/1/2027", "02/01/27", "2027/01/02", "")},Brill,Cowes,1-0",
    "2027-01-02,Brill,Cowes,{each("", "none", "P-P", "1-1 pens 3-3", "4294967296-0", "1 0-0")}",
  )

  expect rows_in("{heading}{bad}\n\"2027-01-01\",Ashford,Brill,2-1") == [opener]
}

test "a pair of score columns needs a plain number in each" {
  goals = each("1,", ",1", "-1,0", "1,0 aet", "1-0,", "1")
  expect rows_in("date,home,away,FTHG,FTAG\n2027-01-01,Ashford,Brill,{goals}").is_empty()
}

test "what's in another column doesn't matter" {
  note: List<u8> = each([0xe9], [0xf0, 0x9f], [0], [0x1b], copy "O\"Neil".bytes)
  file = concat([note, ",date,home,away,score,more\n", note, ",2027-01-01,Ashford,Brill,2-1"])
  expect rows_in(concat([file, each("", ",", ",,,x")])) == [opener]
}

test "no bytes below the first line get a list refused, or spoil another line" (noise: List<u8>) {
  row = "2027-01-01,Ashford,Brill,2-1\n"
  expect rows_in(concat([heading, row, noise, "\n", row]))
    == [opener] + rows_in(concat([heading, noise])) + [opener]
}
