// Adds or changes an application.
import calls
import locale
import ../rules/calendar { Quarter, quarter_name }
import ../rules/choice { Choice }
import ../rules/estate { Amount, App, AppId, Fallback, Wave, max_waves }
import ../rules/names { VisibleName }
import ../rules/neighbors { servers_of }
import ../rules/plan { Plan }
import ../rules/side_effects { SideEffects, side_effects }
import ../rules/wave_choice { WaveChoice }
import ../rules/waves { columns }
import ../views/words { wave_name }
import ../workspace
import ./finish { Next, finish, finish_deleting }
import ./layout { Buttons, Field }
import ./name_field { read_name }
import ./picker { Picker, read_picker }

pub view AppForm(id: AppId?) {
  live plan = workspace.plan
  live saved: App? = if id is some(known) { @plan.apps.get(known) } else { none }
  var typed_name: Text = @saved?.name else ""
  var hosts = Choice { picked: if id is some(known) { servers_of(@plan, [known]) } else { [] } }
  var partners = Choice {
    picked: if id is some(known) {
      @plan.group_of(known).filter(other => other != known)
    } else {
      []
    },
  }

  // A name counts as soon as it's typed in full, so the warning is seen before Save is pressed.
  live others = @plan.app_names().filter((other, _) => other != id)
  live partners_so_far = @partners.resolve(@others) else @partners.picked

  var wave_choice = WaveChoice()
  live wave = @wave_choice.resolve(@plan, id, @partners_so_far)
  live warnings = warnings_of(@plan, side_effects(@plan, id, @partners_so_far, @wave), @wave)

  fn save(
    name: VisibleName,
    hosting: Amount,
    ready: Quarter?,
    fallback: Fallback?,
    move_cost: Amount?,
    is_pinned: Bool,
    next: Next,
  ) {
    app = App {
      name: read_name(name, id, @plan.app_names()),
      hosting,
      ready,
      fallback,
      move_cost: move_cost else 0,
      is_pinned,
    }

    its_hosts = read_picker("hosts", @hosts, @plan.server_names())
    its_partners = read_picker("partners", @partners, @others)
    (its_id, its_wave) = (id, @wave)
    workspace.change(changed => {
      stored = its_id else changed.add_app(app)
      changed.update_app(stored, app)
      changed.host_on(stored, its_hosts)
      changed.bind(stored, its_partners, its_wave)
    }) catch :pinned(other) {
      fail calls.invalid(
        "Saving would move {@plan.name_of(other)}, which is pinned in "
          + "“{wave_name(@plan.wave_of(other))}”. Choose that, or drag its card first.",
        field: "wave",
      )
    }

    finish(next, app.name)
  }

  fn delete() {
    known = id else return
    name = @plan.name_of(known)
    workspace.change(changed => changed.remove_app(known))
    finish_deleting(name)
  }

  <form on.submit={save(form)}>
    <h2 id="form-title">
      if id is none { "Add an application" } else { "Edit application" }
    </h2>
    <div class="pair">
      <Field>
        "Name" <input name="name" value={edit @typed_name} autocomplete="off" autofocus/>
      </Field>
      <Field>
        "New hosting a month"
        <input name="hosting" inputmode="numeric" value={@saved?.hosting} autocomplete="off"/>
      </Field>
    </div>
    <Picker
      id="hosts"
      label="Runs on"
      hint="The old servers that it needs until its move and its fallback are over."
      names={@plan.server_names()}
      choice={edit @hosts}
    />
    <Picker
      id="partners"
      label="Inseparable from"
      hint="These share one card, and always move in the same wave."
      names={@others}
      choice={edit @partners}
      own_names={[@saved?.name else "", @typed_name]}
      on.change={@wave_choice.note_new_partners()}
    />
    <div class="pair">
      <Field>
        "Wave"
        <select name="wave" value={@wave} on.change={@wave_choice.choose(value)}>
          for i, choice in columns(@plan) key i {
            <option value={if choice is some(number) { "{number}" } else { "" }}>
              {wave_name(choice)}
            </option>
          }
        </select>
      </Field>
      <Field>
        "Ready to move"
        <select name="ready" value={@saved?.ready}>
          <option value="">"At any time"</option>
          for quarter in ready_choices(@plan, @saved?.ready) key quarter {
            <option value="{quarter}">"From {quarter_name(quarter)}"</option>
          }
        </select>
      </Field>
    </div>
    <div class="pin">
      <label>
        <input
          type="checkbox"
          name="is_pinned"
          checked={@saved?.is_pinned else false}
          aria-describedby="pin-hint"
        />
        "Pinned"
      </label>
      <small id="pin-hint">"It stays in its column until you move it yourself."</small>
    </div>
    <div class="pair">
      <Field>
        "Months of fallback"
        <input name="fallback" inputmode="numeric" value={@saved?.fallback} autocomplete="off"/>
        <small>"Blank follows the usual, now {@plan.settings.usual_fallback}."</small>
      </Field>
      <Field>
        "Cost of the move"
        <input name="move_cost" inputmode="numeric" value={@saved?.move_cost} autocomplete="off"/>
        <small>"Paid once. Blank means none."</small>
      </Field>
    </div>
    for i, warning in @warnings key i { <p class="alert warning" role="status">{warning}</p> }
    <Buttons is_new={id is none} on.delete={delete()}/>
  </form>
}

fn warnings_of(plan: Plan, effects: SideEffects, wave: Wave?) -> List<Text> {
  var warnings = List<Text>()
  if not effects.moved.is_empty() {
    warnings.push("Saving also moves {list_names(plan, effects.moved)} to “{wave_name(wave)}”.")
  }

  if effects.separates_others() {
    (removed, kept) = (list_names(plan, effects.removed), list_names(plan, effects.kept))
    warnings.push("Saving also separates {removed} from {kept}.")
  }

  warnings
}

fn list_names(plan: Plan, apps: [AppId]) -> Text { locale.list(apps.map(id => plan.name_of(id))) }

// The saved quarter stays on offer even if the plan's start has since moved away from it.
fn ready_choices(plan: Plan, saved: Quarter?) -> List<Quarter> {
  var quarters = List.filled_by(max_waves, i => Quarter.of(plan.settings.start + 3 * (i + 1)))
  if not quarters.has(saved) { quarters.push(saved) }
  quarters.filter_map(quarter => quarter).sorted()
}
