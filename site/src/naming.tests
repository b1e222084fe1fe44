import ./field { most_eggs }
import ./helpers { board_of }

fn reply(text: Str, totals: Field) -> Text? { reply_to(total_in(text, totals), totals) }

test "every total can be named, with or without its commas" {
  totals = Field(most_eggs)
  for total in 1..=most_eggs {
    expect total_in("{total}", totals) == total
    expect total_in(" {total.with_commas()}  ", totals) == total
  }

  expect total_in("0301", totals) == 301 and total_in("\u{a0}301\t", totals) == 301
}

test "anything else is no naming" {
  text = each(
    "",
    " ",
    "0",
    "30001",
    "30,001",
    "3,01",
    "30.1",
    "301.0",
    "+301",
    "-301",
    "3 01",
    "1e3",
    "0x10",
    ",301",
    "301,",
    "0,301",
    "1,,982",
    "19,82",
    "1,9820",
    "1_982",
    "1 982",
    "３０１",
    "eggs",
    "18446744073709551917",
  )
  expect total_in(text, Field(30_000)) is none
  expect reply(text, Field(30_000)) == "Give a whole number from 1 to 30,000."
}

test "a lit total is told of its rivals, and a dim one why it's out" {
  riddle = board_of(420, 301, [4, 7])
  expect reply("301", riddle) == "301 fits every remainder, but so do 14 other totals."
  expect reply("21", riddle) == "21 fits every remainder, but so do 14 other totals."
  expect reply("29", riddle) == "29 is out. In 7s it would leave 1, but the heap left 0."
  expect reply("1", Field(most_eggs)) == "1 fits every remainder, but so do 99,999 other totals."

  fair = board_of(30_000, 20_000, [11, 13, 14, 18])
  expect reply("20,000", fair) == "20,000 fits every remainder, but so does 1 other total."
  expect reply("1982", fair) == "1,982 fits every remainder, but so does 1 other total."

  great = board_of(most_eggs, 86_421, [11, 14, 25, 27])
  expect reply("82571", great) == "82,571 is out. In 27s it would leave 5, but the heap left 21."
  expect reply("86421", great) is none
}
