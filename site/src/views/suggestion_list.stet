// The groups that would cost less if they moved together.
import locale
import widgets/toasts
import ../device_date
import ../rules/calendar { date_name }
import ../rules/search { Move }
import ../rules/suggestions { Suggestion, follow_best, improved, rewrites_past, suggest }
import ../rules/totals { total_cost }
import ../workspace
import ./words { money, wave_name }

const shown_at_once = 4

fn apply(moves: [Move]) {
  (before, today) = (total_cost(workspace.plan), device_date.read_today())
  workspace.change(plan => {
    if improved(plan, moves, today) is some(after) { plan = after }
  })

  announce(before)
}

// Follows the best suggestion until there are none left, as one step for Undo. A large plan takes a
// while, so this lets the page draw between suggestions, and gives way if the plan is changed.
action apply_all() {
  skip if running

  (before, today) = (copy workspace.plan, device_date.read_today())
  var best = copy before
  while follow_best(best, today) is some(better) {
    best = better
    await sleep(5ms)
    if workspace.plan != before {
      return toasts.show("The plan changed, so the search stopped.")
    }
  }

  if rewrites_past(before, best, device_date.read_today()) {
    return toasts.show("A quarter began during the search, so nothing was moved.", kind: :warning)
  }

  workspace.change(plan => if plan == before { plan = copy best })
  announce(total_cost(before))
}

fn announce(total_before: Int) {
  saving = total_before - total_cost(workspace.plan)
  if saving == 0 {
    toasts.show("That suggestion was out of date, so nothing was moved.", kind: :warning)
  } else {
    toasts.show("That saves {money(saving)}.", kind: :success)
  }
}

pub view SuggestionList() {
  live suggestions = suggest(workspace.plan, device_date.today, shown_at_once)

  <section class="panel" id="suggestions" tabindex="-1">
    <header>
      <h2>"Suggested moves"</h2>
      if not @suggestions.is_empty() {
        <button
          class="small"
          disabled={apply_all.running}
          data-tip="Applies the best suggestion again and again, until there are none left."
          on.click={apply_all()}
        >
          if apply_all.running { "Searching…" } else { "Apply all" }
        </button>
      }
    </header>
    if @suggestions.is_empty() {
      <p class="muted">"No cheaper move was found that fits in the waves."</p>
    } else {
      <ul class="findings">
        for suggestion in @suggestions key (suggestion.moves[0].card.id, suggestion.saving) {
          <Row suggestion={suggestion}/>
        }
      </ul>
    }
  </section>
}

view Row(suggestion: Suggestion) {
  live title = headline(suggestion.moves)

  <li>
    <p><b>{@title}</b></p>
    <b class="amount success">"−{money(suggestion.saving)}"</b>
    <small>{reasons(suggestion).join(" ")}</small>
    <button class="small" aria-label="Apply: {@title}" on.click={apply(suggestion.moves)}>
      "Apply"
    </button>
  </li>
}

fn headline(moves: [Move]) -> Text {
  var titles = Map<Text, List<Text>>()
  for move in moves {
    titles.get_or_insert(wave_name(move.to), []).push(move.card.title)
  }

  "Move " + titles.map((wave, cards) => "{locale.list(cards)} to {wave}").join("; ")
}

fn reasons(suggestion: Suggestion) -> List<Text> {
  var sentences = List<Text>()
  if not suggestion.joins.is_empty() {
    sentences.push("Joins {locale.list(suggestion.joins.map(card => card.title))}.")
  }

  for off in suggestion.sooner {
    sentences.push("Switches off {off.name} on {date_name(off.date)}.")
  }

  for (saved, kind) in [
    (suggestion.traffic_saved, "traffic"),
    (suggestion.hosting_saved, "new hosting"),
  ] {
    if saved > 0 { sentences.push("Cuts {money(saved)} of {kind}.") }
    if saved < 0 { sentences.push("Adds {money(-saved)} of {kind}.") }
  }

  if suggestion.moves_added > 0 {
    sentences.push("Adds {money(suggestion.moves_added)} in moves.")
  }

  sentences
}
