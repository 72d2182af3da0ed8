// Which wave an application's form saves.
import ./estate { AppId, Wave }
import ./plan { Plan }
import ./waves { columns }

// Until a wave is chosen, the form follows the plan, which Apply all may change while it's open.
type Selection = as_planned | chosen(Wave?)

// What has been done in the form so far that bears on its wave.
pub type WaveChoice { selection: Selection = :as_planned, follows_partners: Bool = false }

pub fn WaveChoice.new() -> WaveChoice { WaveChoice {} }

pub fn WaveChoice.choose(edit self, wave: Wave?) {
  @selection = :chosen(wave)
  @follows_partners = false
}

pub fn WaveChoice.note_new_partners(edit self) { @follows_partners = true }

// The wave for this application with these partners. `id` is none for a new application.
pub fn WaveChoice.resolve(self, plan: Plan, id: AppId?, partners: [AppId]) -> Wave? {
  // A pinned application's own form moves it only to a wave that was chosen there.
  claim if id is some(known) and plan.is_pinned(known) {
    result == plan.wave_of(known) or @selection == :chosen(result)
  }

  planned: Wave? = if id is some(known) { plan.wave_of(known) } else { none }
  is_pinned = id is some(known) and plan.is_pinned(known)

  // Another tab may have taken the chosen wave off the board.
  own: Wave? = if @selection is :chosen(wave) and columns(plan).has(wave) { wave } else { planned }

  // An application that has no wave yet takes its partners' wave, rather than taking theirs away.
  // One that's pinned waits for a wave to be chosen.
  if own is none and @follows_partners and not is_pinned {
    wave_to_join(plan, partners)
  } else {
    own
  }
}

// A partner that a pin holds can't come to the others, so its column goes before theirs.
fn wave_to_join(plan: Plan, partners: [AppId]) -> Wave? {
  if partners.first_where(partner => plan.is_held(partner)) is some(held) {
    return plan.wave_of(held)
  }

  partners.filter_map(partner => plan.wave_of(partner)).first()
}
