// Adds or changes the traffic between two applications.
import calls
import locale
import ../rules/estate { AppId, Gigabytes, Link, LinkId }
import ../rules/plan { Plan }
import ../views/words { gigabyte_price }
import ../workspace
import ./finish { Next, finish, finish_deleting }
import ./layout { Buttons, Field }

pub view LinkForm(id: LinkId?) {
  live plan = workspace.plan
  live saved: Link? = if id is some(known) { @plan.links.get(known) } else { none }

  fn save(from: Int, to: Int, volume: Gigabytes, next: Next) {
    link = Link { from: AppId(from), to: AppId(to), volume }
    its_id = id
    workspace.change(changed => _ = changed.save_link(its_id, link)) catch refusal {
      match refusal {
        :same_ends => fail calls.invalid("Choose two different applications.", field: "to")
        :pair_taken =>
          fail calls.invalid("These two already have an entry. Edit that one.", field: "to")
        else => fail refusal
      }
    }

    finish(next, describe(@plan, link))
  }

  fn delete() {
    known = id else return
    description = describe(@plan, @plan.links[known])
    workspace.change(changed => changed.remove_link(known))
    finish_deleting(description)
  }

  <form on.submit={save(form)}>
    <h2 id="form-title">
      if id is none { "Add traffic" } else { "Edit traffic" }
    </h2>
    <div class="pair">
      <Field>"Between" <AppSelect name="from" chosen={@saved?.from} autofocus/></Field>
      <Field>"And" <AppSelect name="to" chosen={@saved?.to}/></Field>
    </div>
    <label>
      "Gigabytes a month"
      <input name="volume" inputmode="numeric" value={@saved?.volume} autocomplete="off"/>
      <small>
        "Count both directions. Each gigabyte costs {gigabyte_price()} while one end has moved and the other hasn't."
      </small>
    </label>
    <Buttons is_new={id is none} on.delete={delete()}/>
  </form>
}

view AppSelect(chosen: AppId?, ...select) {
  <select value={chosen.map(id => Int(id))} ...>
    <option value="">"Choose an application"</option>
    for id in by_name(workspace.plan) key id {
      <option value="{Int(id)}">{workspace.plan.name_of(id)}</option>
    }
  </select>
}

fn by_name(plan: Plan) -> List<AppId> {
  var ids = plan.apps.keys()
  locale.sort_by(edit ids, id => plan.name_of(id))
  ids
}

fn describe(plan: Plan, link: Link) -> Text {
  "the traffic between {plan.name_of(link.from)} and {plan.name_of(link.to)}"
}
