// Adds or changes an old server.
import time
import unicode
import ../device_date
import ../rules/calendar { date_name }
import ../rules/choice { Choice }
import ../rules/contract { Contract, NoticeDays, RenewalDate, Term }
import ../rules/estate { Amount, Server, ServerId }
import ../rules/names { VisibleName }
import ../workspace
import ./finish { Next, finish, finish_deleting }
import ./layout { Buttons, Field }
import ./name_field { read_name }
import ./picker { Picker, read_picker }

pub view ServerForm(id: ServerId?) {
  live plan = workspace.plan
  live saved: Server? = if id is some(known) { @plan.servers.get(known) } else { none }
  var residents = Choice { picked: @saved?.apps else [] }

  // These are text, since a field that's tied to a date or a number loses an entry that isn't one.
  var typed_date = if @saved is some(server) { "{server.contract.renews_on}" } else { "" }
  var typed_term = "{@saved?.contract.term else 12}"

  fn save(
    name: VisibleName,
    cost: Amount,
    renews_on: RenewalDate,
    term: Term,
    notice: NoticeDays?,
    next: Next,
  ) {
    // A name that's taken out and put back keeps its place, or that would count as a change.
    listed = @saved?.apps else []
    apps = read_picker("residents", @residents, @plan.app_names())
      .sorted_by(app => listed.find(app) else listed.size)

    contract = Contract { renews_on, term, notice: notice else 0 }
    server = Server { name: read_name(name, id, @plan.server_names()), cost, contract, apps }
    its_id = id
    workspace.change(changed => _ = changed.save_server(its_id, server))
    finish(next, server.name)
  }

  fn delete() {
    known = id else return
    name = copy @plan.servers[known].name
    workspace.change(changed => changed.remove_server(known))
    finish_deleting(name)
  }

  <form on.submit={save(form)}>
    <h2 id="form-title">
      if id is none { "Add a server" } else { "Edit server" }
    </h2>
    <div class="pair">
      <Field>"Name" <input name="name" value={@saved?.name} autocomplete="off" autofocus/></Field>
      <Field>
        "Cost a month"
        <input name="cost" inputmode="numeric" value={@saved?.cost} autocomplete="off"/>
      </Field>
    </div>
    <div class="pair">
      <Field>
        "Next renewal"
        <input name="renews_on" type="date" value={edit @typed_date}/>
        <RenewalHint date={time.Date.parse(@typed_date)} term={read_term(@typed_term)}/>
      </Field>
      <Field>
        "Months in each term"
        <input name="term" inputmode="numeric" value={edit @typed_term} autocomplete="off"/>
        <small>"Enter 1 if it rolls monthly."</small>
      </Field>
      <Field>
        "Days of notice"
        <input
          name="notice"
          inputmode="numeric"
          value={@saved?.contract.notice}
          autocomplete="off"
        />
        <small>"Blank means none."</small>
      </Field>
    </div>
    <Picker
      id="residents"
      label="Applications on it"
      hint="Notice can't be given until all of these have left."
      names={@plan.app_names()}
      choice={edit @residents}
    />
    <Buttons is_new={id is none} on.delete={delete()}/>
  </form>
}

// A new term runs from the date that's entered, so one that has passed would backdate it.
view RenewalHint(date: time.Date?, term: Term?) {
  if date is some(entered) and entered.is_before(device_date.today) {
    <small class="warning" role="status">
      "This date has passed, and terms are counted from it."
      if RenewalDate.of(entered) is some(renews_on) and term is some(months) {
        next = Contract { renews_on, term: months }.next_renewal(device_date.today)
        " If the server is still running, it next renews on {date_name(next)}."
      }
    </small>
  } else {
    <small>"It's paid for until this day."</small>
  }
}

// The form takes a number in the reader's own digits too.
fn read_term(typed: Str) -> Term? {
  var digits = ""
  for char in unicode.trim(typed).chars {
    digits.add(if unicode.digit_value(char) is some(digit) { "{digit}" } else { "{char}" })
  }

  Term.of(try digits.to_int())
}
