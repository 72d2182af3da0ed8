// What saving an application's partners and wave would do to the other applications.
import ./estate { App, AppId, Wave }
import ./plan { Plan }

pub data SideEffects {
  moved: List<AppId> = [],  // Those that it takes along to its wave.

  // Its present partners. One that's removed leaves the whole card, and so those that are kept too.
  kept: List<AppId> = [],
  removed: List<AppId> = [],
}

pub fn SideEffects.separates_others(self) -> Bool {
  not @kept.is_empty() and not @removed.is_empty()
}

// `id` is none for a new application. A save that would be refused has no side effects.
pub fn side_effects(plan: Plan, id: AppId?, partners: [AppId], wave: Wave?) -> SideEffects {
  var after = copy plan
  edited = id else after.add_app(App { name: "New", hosting: 0 })
  after.bind(edited, partners, wave) catch _ { return SideEffects {} }

  others = plan.apps.keys().filter(other => other != edited)
  former = others.filter(other => plan.are_inseparable(edited, other))
  SideEffects {
    moved: others.filter(other => after.wave_of(other) != plan.wave_of(other)),
    kept: former.filter(other => after.are_inseparable(edited, other)),
    removed: former.filter(other => not after.are_inseparable(edited, other)),
  }
}
