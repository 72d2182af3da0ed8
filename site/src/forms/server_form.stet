// Adds or changes an old server.
import ../rules/cards { app_names, server_names }
import ../rules/choice { Choice }
import ../rules/contract { Contract, NoticeDays, RenewalDate, Term }
import ../rules/estate { Amount, Name, Server, ServerId }
import ../workspace
import ./parts { Buttons, Field, Next, Picker, check_name, finish, finish_deleting, read_picker }

pub view ServerForm(id: ServerId?) {
  live plan = workspace.plan
  live saved: Server? = if id is some(known) { @plan.servers.get(known) } else { none }
  var residents = Choice { picked: @saved?.apps else [] }

  fn save(
    name: Name,
    cost: Amount,
    renews_on: RenewalDate,
    term: Term,
    notice: NoticeDays?,
    next: Next,
  ) {
    // A name that's taken out and put back keeps its place, or that would count as a change.
    listed = @saved?.apps else []
    apps = read_picker("residents", @residents, app_names(@plan))
      .sorted_by(app => listed.find(app) else listed.size)

    contract = Contract { renews_on, term, notice: notice else 0 }
    server = Server { name: name.trim(), cost, contract, apps }
    check_name(server.name, id, server_names(@plan))
    its_id = id
    workspace.change(changed => _ = changed.save_server(its_id, server))
    finish(next, server.name)
  }

  fn delete() {
    known = id else return
    name = copy @plan.servers[known].name
    workspace.change(changed => changed.remove_server(known))
    finish_deleting(name)
  }

  <form on.submit={save(form)}>
    <h2 id="form-title">
      if id is none { "Add a server" } else { "Edit server" }
    </h2>
    <div class="pair">
      <Field>"Name" <input name="name" value={@saved?.name} autocomplete="off" autofocus/></Field>
      <Field>
        "Cost a month"
        <input name="cost" inputmode="numeric" value={@saved?.cost} autocomplete="off"/>
      </Field>
    </div>
    <div class="pair">
      <Field>
        "Next renewal"
        <input name="renews_on" type="date" value={@saved?.contract.renews_on}/>
        <small>"It's paid for until this day."</small>
      </Field>
      <Field>
        "Months in each term"
        <input
          name="term"
          inputmode="numeric"
          value={@saved?.contract.term else 12}
          autocomplete="off"
        />
        <small>"Enter 1 if it rolls monthly."</small>
      </Field>
      <Field>
        "Days of notice"
        <input
          name="notice"
          inputmode="numeric"
          value={@saved?.contract.notice}
          autocomplete="off"
        />
        <small>"Blank means none."</small>
      </Field>
    </div>
    <Picker
      id="residents"
      label="Applications on it"
      hint="Notice can't be given until all of these have left."
      names={app_names(@plan)}
      choice={edit @residents}
    />
    <Buttons is_new={id is none} on.delete={delete()}/>
  </form>
}
