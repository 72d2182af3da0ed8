// The board has a card for each application, or for each group of them that's inseparable.
import ./estate { AppId, Wave }
import ./plan { Plan }

// A card is known by its first application.
pub data Card { key id: AppId, apps: List<AppId>, title: Text, wave: Wave? }

pub fn card_of(plan: Plan, id: AppId) -> Card {
  apps = plan.group_of(id).sorted_by(app => Int(app))
  title = apps.map(app => plan.name_of(app)).join(" + ")
  Card { id: apps[0], apps, title, wave: plan.wave_of(id) }
}

// The cards that these applications are on, each of them once.
pub fn cards_of(plan: Plan, apps: [AppId]) -> List<Card> {
  Map.of(apps.map(id => card_of(plan, id)), card => (card.id, card)).values()
}

pub fn all_cards(plan: Plan) -> List<Card> {
  cards_of(plan, plan.apps.keys()).sorted_by(card => plan.order.find(card.id) else 0)
}
