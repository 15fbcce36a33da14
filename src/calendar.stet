import time { Date }

// Returns the number of birthdays that have come by `day`. It's negative before the birth.
pub fn age(born: Date, day: Date) -> Int {
  claim (born.year + result, born.month, born.day) <= (day.year, day.month, day.day)
  claim (day.year, day.month, day.day) < (born.year + result + 1, born.month, born.day)

  has_had_birthday = (day.month, day.day) >= (born.month, born.day)
  day.year - born.year - if has_had_birthday { 0 } else { 1 }
}

pub fn date(year: Int, month: Int, day: Int) -> Date {
  Date.of(year, month, day) else panic("the story only names days that exist")
}

pub fn months_after(day: Date, months: Int) -> Date {
  day.plus_months(months) else panic("the story stays within a few centuries")
}

pub fn in_words(day: Date) -> Text { "{day.day} {time.month_names[day.month - 1]} {day.year}" }

test "an age goes up on the birthday, and not the day before" {
  born = date(1860, 6, 15)
  expect age(born, date(1860, 6, 14)) == -1
  expect age(born, born) == 0
  expect age(born, date(1867, 6, 14)) == 6
  expect age(born, date(1867, 6, 15)) == 7
  expect age(born, date(1868, 1, 20)) == 7
}

expect in_words(date(1904, 12, 3)) == "3 December 1904"
expect months_after(date(1899, 11, 20), 15) == date(1901, 2, 20)
