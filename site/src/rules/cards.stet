// The board has a card for each application, or for each group of them that's inseparable.
import ./charges { link_price }
import ./estate { AppId, Link, Server, ServerId, Wave }
import ./plan { Plan }

// A card is known by its first application.
pub data Card { key id: AppId, apps: List<AppId>, title: Text, wave: Wave? }

pub fn card_of(plan: Plan, id: AppId) -> Card {
  apps = plan.group_of(id).sorted_by(app => Int(app))
  title = apps.map(app => plan.name_of(app)).join(" + ")
  Card { id: apps[0], apps, title, wave: plan.wave_of(id) }
}

// The cards that these applications are on, each of them once.
pub fn cards_of(plan: Plan, apps: [AppId]) -> List<Card> {
  Map.of(apps.map(id => card_of(plan, id)), card => (card.id, card)).values()
}

pub fn all_cards(plan: Plan) -> List<Card> {
  cards_of(plan, plan.apps.keys()).sorted_by(card => plan.order.find(card.id) else 0)
}

// The board's columns. The first is for cards that aren't scheduled.
pub fn columns(plan: Plan) -> List<Wave?> {
  List.filled_by(plan.settings.wave_count + 1, column => Wave.of(column - 1))
}

pub fn wave_load(plan: Plan, wave: Wave?) -> Int {
  plan.apps.count((id, _) => plan.wave_of(id) == wave)
}

// The first month in which all of these applications could move.
pub fn ready_month(plan: Plan, apps: [AppId]) -> Int {
  apps.map(id => plan.apps.get(id)?.ready else 0).max() else 0
}

pub fn is_ready(plan: Plan, apps: [AppId], wave: Wave) -> Bool {
  claim result == every id in apps {
    (plan.apps.get(id)?.ready else 0) <= plan.settings.start + 3 * wave
  }

  ready_month(plan, apps) <= plan.settings.month_of_wave(wave)
}

// The longest fallback among those of these applications that are on this server.
pub fn fallback_on(plan: Plan, server: Server, apps: [AppId]) -> Int {
  apps.filter(id => server.apps.has(id)).map(id => plan.fallback_of(id)).max() else 0
}

// The servers that any of these applications runs on.
pub fn servers_of(plan: Plan, apps: [AppId]) -> List<ServerId> {
  plan.servers.keys().filter(id => apps.any(app => plan.servers[id].apps.has(app)))
}

// Both ends of all the traffic that these applications have.
pub fn contacts(plan: Plan, apps: [AppId]) -> List<AppId> {
  links_of(plan, apps).flat_map(link => [link.from, link.to])
}

pub fn links_of(plan: Plan, apps: [AppId]) -> List<Link> {
  plan.links.filter_map((_, link) => if apps.has(link.from) or apps.has(link.to) {
    some(link)
  } else {
    none
  })
}

// These applications' neighbors on their servers, and those that they exchange traffic with.
pub fn related_to(plan: Plan, apps: [AppId]) -> List<AppId> {
  neighbors = servers_of(plan, apps).flat_map(id => plan.servers[id].apps)
  (neighbors + contacts(plan, apps)).filter(id => not apps.has(id))
}

pub fn app_names(plan: Plan) -> Map<AppId, Text> {
  Map.of_pairs(plan.apps.map((id, app) => (id, Text(app.name))))
}

pub fn server_names(plan: Plan) -> Map<ServerId, Text> {
  Map.of_pairs(plan.servers.map((id, server) => (id, Text(server.name))))
}

// What the traffic between two cards costs for each month that they're apart.
pub fn traffic_between(plan: Plan, apps: [AppId], others: [AppId]) -> Int {
  links_of(plan, apps)
    .filter(link => others.has(link.from) or others.has(link.to))
    .sum(link => link_price(plan.settings, link))
}
