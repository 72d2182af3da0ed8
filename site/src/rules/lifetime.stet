// The rest of an old server's life, as far as the budget goes.
import time
import ./calendar { Day, month_of }
import ./charges { switch_off }
import ./estate { Server }
import ./plan { Plan }
import ./switch_offs { SwitchOff, switch_off_day }

// Some months in which the server is paid for, and has the same applications on it.
pub data Stretch {
  key from: Int,
  months: Int,
  in_use: Int,       // Those that haven't moved.
  in_fallback: Int,  // Those that have, and whose old copy is still kept.
}

// A day on which the contract has to be signed again, or by which notice has to be given.
pub data Mark { date: time.Date, kind: MarkKind }
pub type MarkKind = renewal | notice

pub data Lifetime {
  stretches: List<Stretch>,
  marks: List<Mark>,  // In order of time.
  off: SwitchOff?,
  notice_day: time.Date?,  // The last day to give notice for that.
}

pub fn lifetime_of(plan: Plan, server: Server) -> Lifetime {
  off = switch_off_day(plan, server)
  notice_day = off.map(end => server.contract.notice_day(end.month()))
  var life = Lifetime { stretches: [], marks: [], off, notice_day }
  for month in plan.settings.months() {
    if off is some(end) and end.month() <= month { break }
    if server.contract.renews_in(month) {
      life.marks.push(Mark { date: server.contract.date_in(month), kind: :renewal })
    }

    in_use = server.apps.count(id => not plan.has_moved(id, month))
    in_fallback =
      server.apps.count(id => plan.has_moved(id, month) and not plan.has_left(id, month))
    if life.stretches.last().map(last => (last.in_use, last.in_fallback)) != (in_use, in_fallback) {
      life.stretches.push(Stretch { from: month, months: 0, in_use, in_fallback })
    }

    life.stretches[life.stretches.size - 1].months += 1
  }

  // Notice that's longer than the term is due before some of the renewals.
  if notice_day is some(date) and plan.settings.start <= month_of(date) < plan.settings.end() {
    life.marks.push(Mark { date, kind: :notice })
    life.marks.sort_by(mark => mark.date)
  }

  life
}

// The contract's first renewal from today on, or none if the server has already been switched off.
pub fn next_renewal(plan: Plan, server: Server, today: Day) -> time.Date? {
  claim (result is none)
    == (switch_off(plan, server) is some(off) and server.contract.date_in(off).is_before(today))
  claim if result is some(next) { next == server.contract.next_renewal(today) }

  // No renewal is ever shown for a month after the server has gone.
  claim if result is some(next) and switch_off(plan, server) is some(off) { month_of(next) <= off }

  if switch_off_day(plan, server) is some(off) and off.has_passed(today) { return none }
  server.contract.next_renewal(today)
}

pub const taken_as_ended = "Taken as ended. If it was renewed, enter its next renewal."

// Whether a server is left out of the budget on the strength of a date that has passed. The page
// can't know whether it was renewed then.
pub fn is_taken_as_ended(plan: Plan, server: Server, today: time.Date) -> Bool {
  claim result
    == (switch_off(plan, server) is some(off)
      and off < plan.settings.start
      and server.contract.date_in(off).is_before(today))

  entered = server.contract.renews_on
  server.apps.is_empty() and month_of(entered) < plan.settings.start and entered.is_before(today)
}
