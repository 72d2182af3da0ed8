// Changes the plan's title, its calendar and its prices.
import calls
import ../device_date
import ../editor
import ../rules/calendar { Quarter, quarter_name }
import ../rules/estate { Currency, Settings }
import ../rules/first_wave { moves_in_the_past }
import ../rules/names { VisibleName, title_to_save }
import ../views/words { wave_name }
import ../workspace
import ./layout { Field }

pub view SettingsForm() {
  live saved = workspace.plan.settings
  var chosen_start: Quarter? = none
  live start = @chosen_start else @saved.start
  live past_moves = moves_in_the_past(workspace.plan, @start, device_date.today)

  // `entered` has the title too. This reads it first, so that its message is the one that shows.
  fn save(title: VisibleName, entered: Settings) {
    settings = Settings { ..entered, title: title_to_save(title, @saved.title) }

    // A quarter may have begun since the warning was drawn. If so, it's drawn again to be read.
    warned_of = @past_moves
    if moves_in_the_past(workspace.plan, settings.start, device_date.read_today()) > warned_of {
      return Window.focus("first-wave")
    }

    workspace.change(plan => plan.change_settings(settings)) catch :wave_in_use(wave) {
      fail calls.invalid("Move the cards out of {wave_name(wave)} first.", field: "wave_count")
    }

    editor.close()
  }

  <form on.submit={save(form)}>
    <h2 id="form-title">"Settings"</h2>
    <label>"Title" <input name="title" value={@saved.title} autocomplete="off"/></label>
    <div class="pair">
      <Field>
        "First wave"
        <select id="first-wave" name="start" value={@start} on.change={@chosen_start = value}>
          for quarter in start_choices(@saved.start) key quarter {
            <option value="{quarter}">{quarter_name(quarter)}</option>
          }
        </select>
        <small>"The other waves shift with it."</small>
      </Field>
      <Field>
        "Years in the budget"
        <input name="years" inputmode="numeric" value={@saved.years}/>
        <small>"From the first wave on."</small>
      </Field>
      if @past_moves > 0 {
        <p class="alert warning" role="status">
          "Saving moves {@past_moves.with_noun("application", "applications")} "
          "into or out of a quarter that has begun."
        </p>
      }
      <Field>
        "Waves"
        <input name="wave_count" inputmode="numeric" value={@saved.wave_count}/>
        <small>"There's one each quarter."</small>
      </Field>
      <Field>
        "Applications in a wave"
        <input name="wave_size" inputmode="numeric" value={@saved.wave_size}/>
        <small>"The most that the team can move."</small>
      </Field>
      <Field>
        "Currency"
        <select name="currency" value={@saved.currency.name}>
          for currency in Currency.all { <option value={currency.name}>{currency.label}</option> }
        </select>
        <small>"Amounts aren't converted."</small>
      </Field>
      <Field>
        "Price of a gigabyte"
        <input name="gigabyte_price" inputmode="decimal" value={@saved.gigabyte_price}/>
        <small>"For traffic between old and new."</small>
      </Field>
      <Field>
        "Usual fallback"
        <input name="usual_fallback" inputmode="numeric" value={@saved.usual_fallback}/>
        <small>"Months to keep an old copy for."</small>
      </Field>
    </div>
    <footer>
      <button type="button" on.click={editor.close()}>"Cancel"</button>
      <button class="primary">"Save"</button>
    </footer>
  </form>
}

// The quarters from a year before the present start to four years after it.
fn start_choices(start: Quarter) -> List<Quarter> {
  List.filled_by(21, i => start + 3 * (i - 4)).filter_map(month => Quarter.of(month))
}
