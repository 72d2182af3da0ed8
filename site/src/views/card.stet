// What a card on the board shows.
import icons { Icon }
import ../editor
import ../rules/calendar { quarter_name }
import ../rules/cards { Card, is_ready, ready_month, servers_of }
import ../workspace
import ./server_tag { ServerTag }
import ./words { money }

pub view CardFace(card: Card) {
  live plan = workspace.plan
  live apps = card.apps.filter_map(id => @plan.apps.get(id))
  live ready = ready_month(@plan, card.apps)
  live is_early = card.wave is some(wave) and not is_ready(@plan, card.apps, wave)

  // These go by the saved plan, so that no card changes its height while one is being carried.
  live held_up = workspace.stragglers.filter(found => found.apps.any(id => card.apps.has(id)))

  <div class="face" class.straggler={not @held_up.is_empty()}>
    for id in card.apps key id {
      name = @plan.apps.get(id)?.name else continue
      <button class="plain name" aria-label="Edit {name}" on.click={editor.open(:app(id))}>
        {name}
      </button>
    }
    <div class="tags">
      for id in servers_of(@plan, card.apps) key id { <ServerTag id={id}/> }
      <span class="price">"{money(@apps.sum(app => app.hosting))}/mo"</span>
    </div>
    if card.apps.size > 1 { <p class="flag"><Icon name={icons.link}/>"Inseparable"</p> }
    for found in @held_up {
      <p class="flag keeps-on">
        <Icon name={icons.anchor}/>"Keeps {@plan.servers[found.server].name} on"
      </p>
    }
    if @is_early {
      <p class="flag early">
        <Icon name={icons.triangle_alert}/>"Not ready until {quarter_name(@ready)}"
      </p>
    }
  </div>
}
