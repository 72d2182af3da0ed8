import time

const january = 2027 * 12

fn renewing(month: time.Month, day: time.Day, term: Term) -> Contract {
  Contract { renews_on: time.Date { year: 2027, month, day }, term }
}

test "leaving early doesn't shorten the paid term" {
  expect renewing(9, 15, 12).first_exit(january) == january + 8
}

test "leaving on the first day of the renewal's month is in time" {
  expect renewing(4, 1, 36).first_exit(january + 3) == january + 3
}

test "missing a renewal by a day costs a whole term" {
  expect renewing(3, 31, 36).first_exit(january + 3) == january + 2 + 36
}

test "a renewal date that has passed rolls forward by whole terms" {
  expect renewing(2, 1, 12).first_exit(january + 30) == january + 37
  expect renewing(2, 1, 1).first_exit(january + 30) == january + 30
}

test "a renewal on the 31st falls on the last day of a shorter month" {
  contract = renewing(1, 31, 1)
  expect "{contract.date_in(january + 1)}" == "2027-02-28"
  expect "{contract.date_in(january + 2)}" == "2027-03-31"
}

test "leaving on the notice day is in time, and the day after it costs a whole term" {
  contract = Contract { ..renewing(1, 15, 12), notice: 14 }
  expect "{contract.notice_day(january)}" == "2027-01-01"
  expect contract.first_exit(january) == january
  expect Contract { ..contract, notice: 15 }.first_exit(january) == january + 12
}

test "notice is counted in calendar days, so a leap year gives one more" {
  contract = Contract { ..renewing(3, 31, 12), notice: 90 }
  expect "{contract.notice_day(january + 14)}" == "2028-01-01"
  expect contract.first_exit(january + 12) == january + 14
  expect "{contract.notice_day(january + 26)}" == "2028-12-31"
  expect contract.first_exit(january + 24) == january + 38
}

test "notice that's longer than the term runs through several renewals" {
  expect Contract { ..renewing(3, 31, 1), notice: 90 }.first_exit(january + 3) == january + 5
  expect Contract { ..renewing(3, 31, 1), notice: 91 }.first_exit(january + 3) == january + 6
  expect Contract { ..renewing(1, 1, 1), notice: 365 }.first_exit(january) == january + 12
}
