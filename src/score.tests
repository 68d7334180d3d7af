import ./samples { written }

test "a score reads back as it was written" (score: Score) { expect parse(written(score)) == score }

test "anything else isn't a score" {
  expect parse(each("", "2", "2-", "-1-0", "2-1 x", "1-1 pens 3-3", "1-1 pens", "4294967296-0"))
    is none
}
