// The board has a card for each application, or for each group of them that's inseparable.
import ./estate { AppId, ServerId, Wave }
import ./plan { Plan }

// A card is known by its first application.
pub data Card { key id: AppId, apps: List<AppId>, title: Text, wave: Wave? }

pub fn card_of(plan: Plan, id: AppId) -> Card {
  apps = plan.group_of(id).sorted_by(app => Int(app))
  title = apps.map(app => plan.name_of(app)).join(" + ")
  Card { id: apps[0], apps, title, wave: plan.wave_of(id) }
}

// The cards that these applications are on, each of them once.
pub fn cards_of(plan: Plan, apps: [AppId]) -> List<Card> {
  Map.of(apps.map(id => card_of(plan, id)), card => (card.id, card)).values()
}

pub fn all_cards(plan: Plan) -> List<Card> {
  cards_of(plan, plan.apps.keys()).sorted_by(card => plan.order.find(card.id) else 0)
}

// The board's columns. The first is for cards that aren't scheduled.
pub fn columns(plan: Plan) -> List<Wave?> {
  List.filled_by(plan.settings.wave_count + 1, column => Wave.of(column - 1))
}

pub fn wave_load(plan: Plan, wave: Wave?) -> Int {
  plan.apps.count((id, _) => plan.wave_of(id) == wave)
}

// Whether all of these applications would be ready to move in this wave.
pub fn is_ready(plan: Plan, apps: [AppId], wave: Wave) -> Bool {
  apps.all(id => (plan.apps.get(id)?.ready else 0) <= plan.settings.month_of_wave(wave))
}

// The servers that any of these applications runs on.
pub fn servers_of(plan: Plan, apps: [AppId]) -> List<ServerId> {
  plan.servers.keys().filter(id => apps.any(app => plan.servers[id].apps.has(app)))
}
