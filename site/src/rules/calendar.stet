// The page counts time in whole months, since waves and bills both fall on a monthly beat.
import time

// A month is numbered from January of year 0, so that months can be added and compared.
pub type Month = Int where 0 <= it < 9999 * 12

// A calendar quarter is known by its first month.
pub type Quarter = Month where it % 3 == 0 and 2000 * 12 <= it < 2100 * 12

// A day that the page can be used on. Plans are only made for this century.
pub type Day = time.Date where 2000 <= it.year < 2100

const month_names = [
  "Jan", "Feb", "Mar", "Apr", "May", "Jun", "Jul", "Aug", "Sep", "Oct", "Nov", "Dec",
]

pub fn month_of(date: time.Date) -> Int {
  claim result / 12 == date.year and result % 12 + 1 == date.month

  Int(date.year) * 12 + date.month - 1
}

pub fn first_day(month: Month) -> time.Date {
  claim month_of(result) == month and result.day == 1

  time.Date { year: month / 12, month: month % 12 + 1, day: 1 }
}

// The first quarter that begins after this day.
pub fn quarter_after(date: time.Date) -> Quarter? { Quarter.of(month_of(date) / 3 * 3 + 3) }

pub fn month_name(month: Int) -> Text { "{month_names[month % 12]} {month / 12}" }

// The name of the quarter that this month is in.
pub fn quarter_name(month: Int) -> Text { "Q{month % 12 / 3 + 1} {month / 12}" }

pub fn date_name(date: time.Date) -> Text { "{date.day} {month_name(month_of(date))}" }

test "months, quarters and dates are named as a budget names them" {
  date = time.Date { year: 2027, month: 12, day: 31 }
  expect date_name(date) == "31 Dec 2027"
  expect quarter_name(month_of(date)) == "Q4 2027"
  expect month_name(month_of(date) + 1) == "Jan 2028"
}

test "the next quarter is never the one that has already begun" {
  expect quarter_after(time.Date { year: 2027, month: 3, day: 31 }) == 2027 * 12 + 3
  expect quarter_after(time.Date { year: 2027, month: 4, day: 1 }) == 2027 * 12 + 6
  expect quarter_after(time.Date { year: 2027, month: 10, day: 9 }) == 2028 * 12
}
