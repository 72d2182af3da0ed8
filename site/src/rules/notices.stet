// The diary of the days by which notice has to be given, as a table and as a file.
import csv
import fields { Fields }
import time
import extra/text_order
import ./calendar { first_day }
import ./charges { emptied_in, switch_off }
import ./estate { Server, ServerId }
import ./plan { Plan }
import ./spreadsheet { spreadsheet_of }
import ./switch_offs { switch_off_day }

pub const taken_as_given = "Taken as given. If it wasn't, enter the next renewal."

pub data Notice {
  id: ServerId,
  name: Text,
  due: time.Date,
  days_to_spare: Int?,  // From the day that its last application leaves, if it has any.
  off: time.Date,
  is_taken_as_given: Bool,
}

pub Notice is Fields

// The servers that go off today or later, from the earliest notice day on, and then by name.
pub fn notices(plan: Plan, today: time.Date) -> List<Notice> {
  claim is_permutation(
    result,
    plan.servers.filter_map((id, server) => notice_for(plan, id, server, today)),
  )
  claim every i in 1..result.size { result[i - 1].due <= result[i].due }

  plan.servers
    .filter_map((id, server) => notice_for(plan, id, server, today))
    .sorted_by(notice => (notice.due, text_order.sort_key(notice.name)))
}

fn notice_for(plan: Plan, id: ServerId, server: Server, today: time.Date) -> Notice? {
  claim (result is not none)
    == (switch_off(plan, server) is some(off) and not server.contract.date_in(off).is_before(today))
  claim if result is some(notice) {
    switch_off(plan, server) is some(off)
      and notice.name == server.name
      and notice.off == server.contract.date_in(off)
      and time.days_between(notice.due, notice.off) == server.contract.notice
      and notice.is_taken_as_given == notice.due.is_before(today)
      and (notice.days_to_spare is none) == server.apps.is_empty()
  }

  // Nobody is told to give notice on a server that will still be needed on that day.
  claim if result?.days_to_spare is some(days) { days >= 0 }

  off = try switch_off_day(plan, server)
  if off.has_passed(today) { return none }

  due = server.contract.notice_day(off.month())
  emptied = first_day(try emptied_in(plan, server))
  Notice {
    id,
    name: server.name,
    due,
    days_to_spare: if server.apps.is_empty() {
      none
    } else {
      some(time.days_between(emptied, due))
    },
    off: off.date,
    is_taken_as_given: due.is_before(today),
  }
}

data Line { name: Text, due: time.Date, days_to_spare: Int?, off: time.Date, note: Text }

Line is csv.Csv {
  name as "Server"
  due as "Give notice by"
  days_to_spare as "Days to spare"
  off as "Switched off"
  note as "Note"
}

pub fn notices_csv(plan: Plan, today: time.Date) -> Text {
  spreadsheet_of(notices(plan, today).map(notice => line_for(notice)))
}

fn line_for(notice: Notice) -> Line {
  Notice { name, due, days_to_spare, off, is_taken_as_given, .. } = notice
  Line { name, due, days_to_spare, off, note: if is_taken_as_given { taken_as_given } else { "" } }
}
