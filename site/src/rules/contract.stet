// The contract on an old server. It's paid up to a renewal date, and then renews for one term after
// another for as long as the server is needed.
import time
import ./calendar { Month, first_day, month_of }

pub type Term = Int where 1 <= it <= 120, "Enter from 1 to 120 months."
pub type RenewalDate = time.Date where 2000 <= it.year < 2100, "Enter a date from 2000 to 2099."
pub type NoticeDays = Int where 0 <= it <= 365, "Enter from 0 to 365 days."

// The notice may be longer than the term.
pub data Contract { renews_on: RenewalDate, term: Term, notice: NoticeDays = 0 }

// Whether the contract comes up for renewal in this month.
pub fn Contract.renews_in(self, month: Int) -> Bool {
  claim result == any terms: Int { terms >= 0 and month == month_of(@renews_on) + terms * @term }

  first = month_of(@renews_on)
  month >= first and (month - first) % @term == 0
}

// The first chance to end the contract for someone who can give notice on the first day of `month`.
pub fn Contract.first_exit(self, month: Month) -> Int {
  require month < 2150 * 12  // A plan starts before 2100, and its last fallback ends in four years.
  claim never panics
  claim month <= result < 2200 * 12
  claim @renews_in(result) and month_of(@notice_day(result)) >= month
  claim every earlier in 0..result {
    not @renews_in(earlier) or month_of(@notice_day(earlier)) < month
  }

  // The search for suggestions asks this so often that counting days would slow it down.
  if @notice == 0 { return @renewal_from(month) }

  soonest = first_day(month).plus_days(@notice) else panic("a plan ends long before 9999")
  month_of(@next_renewal(soonest))
}

// The last day on which notice can be given for a renewal in this month.
pub fn Contract.notice_day(self, month: Int) -> time.Date {
  require 2000 * 12 <= month < 9999 * 12
  claim never panics
  claim time.days_between(result, @date_in(month)) == @notice
  claim month_of(result) <= month and (@notice > 0 or month_of(result) == month)

  @date_in(month).plus_days(-@notice) else panic("no contract is older than 2000")
}

// The first month that has a renewal, from this one on.
fn Contract.renewal_from(self, month: Int) -> Int {
  claim result >= month and @renews_in(result)
  claim every earlier in month..result { not @renews_in(earlier) }

  first = month_of(@renews_on)
  if month <= first { return first }
  first + (month - first).ceil_div(@term) * @term
}

// The day that a renewal in this month falls on. In a short month, that may be its last day.
pub fn Contract.date_in(self, month: Int) -> time.Date {
  claim month_of(result) == month
  claim result.day == min(@renews_on.day, time.days_in_month(result.year, result.month))

  // No day that's shown for a renewal is in the term that's already paid for.
  claim if @renews_in(month) { not result.is_before(@renews_on) }

  @renews_on.plus_months(month - month_of(@renews_on)) else panic("a plan ends long before 9999")
}

// The first renewal on or after this day.
pub fn Contract.next_renewal(self, today: time.Date) -> time.Date {
  claim @renews_in(month_of(result)) and result == @date_in(month_of(result))
  claim not result.is_before(today)
  claim every month in month_of(today)..month_of(result) {
    not @renews_in(month) or @date_in(month).is_before(today)
  }

  soonest = @date_in(@renewal_from(month_of(today)))
  if soonest.is_before(today) { @date_in(@renewal_from(month_of(today) + 1)) } else { soonest }
}
