// What a card on the board shows.
import icons { Icon }
import ../editor
import ../moving
import ../rules/calendar { quarter_name }
import ../rules/cards { Card }
import ../rules/estate { AppId }
import ../rules/neighbors { related_to, servers_of, traffic_between }
import ../rules/waves { is_ready, ready_month }
import ../workspace
import ./server_tag { ServerTag }
import ./words { money }

var pointed_at: AppId? = none

// The card that's being carried or pointed at lights up the cards that its cost depends on.
live spotlit_card = if moving.carried is none { @pointed_at } else { moving.carried }
live spotlit = @spotlit_card.map(id => workspace.plan.group_of(id)) else []
live related = Set.of(related_to(workspace.plan, @spotlit))

pub view CardFace(card: Card) {
  live plan = workspace.plan
  live apps = card.apps.filter_map(id => @plan.apps.get(id))
  live ready = ready_month(@plan, card.apps)
  live is_early = card.wave is some(wave) and not is_ready(@plan, card.apps, wave)
  live is_related = card.apps.any(id => @related.has(id))

  // These go by the saved plan, so that no card changes its height while one is being carried.
  live held_up = workspace.stragglers.filter(found => found.apps.any(id => card.apps.has(id)))

  <div
    class="face"
    class.straggler={not @held_up.is_empty()}
    class.related={@is_related}
    on.pointerenter={@pointed_at = card.id}
    on.pointerleave={@pointed_at = none}
  >
    if @is_related { <TrafficBadge card={card}/> }
    for id in card.apps key id {
      name = @plan.apps.get(id)?.name else continue
      <button class="plain name" aria-label="Edit {name}" on.click={editor.open(:app(id))}>
        {name}
      </button>
    }
    <div class="tags">
      for id in servers_of(@plan, card.apps) key id { <ServerTag id={id}/> }
      <span class="price" data-tip="Its new hosting, once it has moved">
        "{money(@apps.sum(app => app.hosting))}/mo"
      </span>
    </div>
    if card.apps.size > 1 { <p class="flag"><Icon name={icons.link}/>"Inseparable"</p> }
    for i, app in @apps key i {
      if not app.is_pinned { continue }
      <p class="flag pinned">
        <Icon name={icons.pin}/>
        if card.apps.size == 1 { "Pinned" } else { "{app.name} is pinned" }
      </p>
    }
    for found in @held_up {
      <p class="flag keeps-on">
        <Icon name={icons.anchor}/>"Keeps {@plan.servers[found.server].name} on"
      </p>
    }
    if @is_early {
      <p class="flag early">
        <Icon name={icons.triangle_alert}/>"Not ready until {quarter_name(@ready)}"
      </p>
    }
  </div>
}

view TrafficBadge(card: Card) {
  live price = traffic_between(workspace.plan, @spotlit, card.apps)

  if @price > 0 {
    <span class="traffic-badge">"{money(@price)}/mo if apart"</span>
  }
}
