import ./fixtures { Step, build }
import ./waves { columns }

test "every application is on just one card, in its own wave's column" (steps: List<Step>) {
  plan = build(steps)
  cards = all_cards(plan)
  for id, _ in plan.apps {
    holders = cards.filter(card => card.apps.has(id))
    expect holders.size == 1 and holders[0].wave == plan.wave_of(id)
    expect columns(plan).count(wave => wave == holders[0].wave) == 1
  }
}
