// Adds or changes an application.
import calls
import locale
import ../rules/calendar { Quarter, quarter_name }
import ../rules/cards { app_names, columns, server_names, servers_of }
import ../rules/choice { Choice }
import ../rules/estate { Amount, App, AppId, Fallback, Wave, max_waves }
import ../rules/names { VisibleName }
import ../rules/plan { Plan }
import ../views/words { wave_name }
import ../workspace
import ./finish { Next, finish, finish_deleting }
import ./layout { Buttons, Field }
import ./name_field { read_name }
import ./picker { Picker, read_picker }

// Until a wave is chosen, the form follows the plan, which Apply all may change while it's open.
type WaveChoice = as_planned | chosen(Wave?)

pub view AppForm(id: AppId?) {
  live plan = workspace.plan
  live saved: App? = if id is some(known) { @plan.apps.get(known) } else { none }
  live was_pinned = @saved?.is_pinned else false
  var typed_name: Text = @saved?.name else ""
  var hosts = Choice { picked: if id is some(known) { servers_of(@plan, [known]) } else { [] } }
  var partners = Choice {
    picked: if id is some(known) {
      @plan.group_of(known).filter(other => other != known)
    } else {
      []
    },
  }

  // A name counts as soon as it's typed in full, so the warning is seen before Save is pressed.
  live others = app_names(@plan).filter((other, _) => other != id)
  live partners_so_far = @partners.resolve(@others) else @partners.picked
  live warnings = warn_of_save(@plan, id, @partners_so_far, @wave)

  var wave_choice = WaveChoice.as_planned
  live own_wave: Wave? = match @wave_choice {
    :chosen(chosen) if columns(@plan).has(chosen) => chosen
    else => if id is some(known) { @plan.wave_of(known) } else { none }
  }

  // An application that has no wave yet takes its partners' wave, rather than taking theirs away.
  // One that's pinned waits for a wave to be chosen.
  var follows_partners = false
  live wave: Wave? = if @follows_partners and @own_wave is none and not @was_pinned {
    wave_to_join(@plan, @partners_so_far)
  } else {
    @own_wave
  }

  fn choose_wave(chosen: Wave?) {
    @wave_choice = :chosen(chosen)
    @follows_partners = false
  }

  fn save(
    name: VisibleName,
    hosting: Amount,
    ready: Quarter?,
    fallback: Fallback?,
    move_cost: Amount?,
    is_pinned: Bool,
    next: Next,
  ) {
    app = App {
      name: read_name(name, id, app_names(@plan)),
      hosting,
      ready,
      fallback,
      move_cost: move_cost else 0,
      is_pinned,
    }

    its_hosts = read_picker("hosts", @hosts, server_names(@plan))
    its_partners = read_picker("partners", @partners, @others)
    (its_id, its_wave) = (id, @wave)
    workspace.change(changed => {
      stored = its_id else changed.add_app(app)
      changed.update_app(stored, app)
      changed.host_on(stored, its_hosts)
      changed.bind(stored, its_partners, its_wave)
    }) catch :pinned(other) {
      fail calls.invalid(
        "Saving would move {@plan.name_of(other)}, which is pinned in "
          + "“{wave_name(@plan.wave_of(other))}”. Choose that, or drag its card first.",
        field: "wave",
      )
    }

    finish(next, app.name)
  }

  fn delete() {
    known = id else return
    name = @plan.name_of(known)
    workspace.change(changed => changed.remove_app(known))
    finish_deleting(name)
  }

  <form on.submit={save(form)}>
    <h2 id="form-title">
      if id is none { "Add an application" } else { "Edit application" }
    </h2>
    <div class="pair">
      <Field>
        "Name" <input name="name" value={edit @typed_name} autocomplete="off" autofocus/>
      </Field>
      <Field>
        "New hosting a month"
        <input name="hosting" inputmode="numeric" value={@saved?.hosting} autocomplete="off"/>
      </Field>
    </div>
    <Picker
      id="hosts"
      label="Runs on"
      hint="The old servers that it needs until its move and its fallback are over."
      names={server_names(@plan)}
      choice={edit @hosts}
    />
    <Picker
      id="partners"
      label="Inseparable from"
      hint="These share one card, and always move in the same wave."
      names={@others}
      choice={edit @partners}
      own_names={[@saved?.name else "", @typed_name]}
      on.change={@follows_partners = true}
    />
    <div class="pair">
      <Field>
        "Wave"
        <select name="wave" value={@wave} on.change={choose_wave(value)}>
          for i, choice in columns(@plan) key i {
            <option value={if choice is some(number) { "{number}" } else { "" }}>
              {wave_name(choice)}
            </option>
          }
        </select>
      </Field>
      <Field>
        "Ready to move"
        <select name="ready" value={@saved?.ready}>
          <option value="">"At any time"</option>
          for quarter in ready_choices(@plan, @saved?.ready) key quarter {
            <option value="{quarter}">"From {quarter_name(quarter)}"</option>
          }
        </select>
      </Field>
    </div>
    <div class="pin">
      <label>
        <input type="checkbox" name="is_pinned" checked={@was_pinned} aria-describedby="pin-hint"/>
        "Pinned"
      </label>
      <small id="pin-hint">"It stays in its column until you move it yourself."</small>
    </div>
    <div class="pair">
      <Field>
        "Months of fallback"
        <input name="fallback" inputmode="numeric" value={@saved?.fallback} autocomplete="off"/>
        <small>"Blank follows the usual, now {@plan.settings.usual_fallback}."</small>
      </Field>
      <Field>
        "Cost of the move"
        <input name="move_cost" inputmode="numeric" value={@saved?.move_cost} autocomplete="off"/>
        <small>"Paid once. Blank means none."</small>
      </Field>
    </div>
    for i, warning in @warnings key i { <p class="alert warning" role="status">{warning}</p> }
    <Buttons is_new={id is none} on.delete={delete()}/>
  </form>
}

// A partner that a pin holds can't come to the others, so its column goes before theirs.
fn wave_to_join(plan: Plan, partners: [AppId]) -> Wave? {
  if partners.first_where(partner => plan.is_held(partner)) is some(held) {
    return plan.wave_of(held)
  }

  partners.filter_map(partner => plan.wave_of(partner)).first()
}

// What a save would do to the other applications' waves, and to the marks between them.
fn warn_of_save(plan: Plan, id: AppId?, partners: [AppId], wave: Wave?) -> List<Text> {
  var after = copy plan
  edited = id else after.add_app(App { name: "New", hosting: 0 })
  after.bind(edited, partners, wave) catch _ { return [] }

  var warnings = List<Text>()
  others = plan.apps.keys().filter(other => other != edited)
  moved = others.filter(other => after.wave_of(other) != plan.wave_of(other))
  if not moved.is_empty() {
    warnings.push("Saving also moves {list_names(plan, moved)} to “{wave_name(wave)}”.")
  }

  // A partner that's removed leaves the whole card, and so those that are kept too.
  former = others.filter(other => plan.are_inseparable(edited, other))
  kept = former.filter(other => after.are_inseparable(edited, other))
  removed = former.filter(other => not kept.has(other))
  if not kept.is_empty() and not removed.is_empty() {
    warnings.push(
      "Saving also separates {list_names(plan, removed)} from {list_names(plan, kept)}."
    )
  }

  warnings
}

fn list_names(plan: Plan, apps: [AppId]) -> Text { locale.list(apps.map(id => plan.name_of(id))) }

// The saved quarter stays on offer even if the plan's start has since moved away from it.
fn ready_choices(plan: Plan, saved: Quarter?) -> List<Quarter> {
  var quarters = List.filled_by(max_waves, i => Quarter.of(plan.settings.start + 3 * (i + 1)))
  if not quarters.has(saved) { quarters.push(saved) }
  quarters.filter_map(quarter => quarter).sorted()
}
