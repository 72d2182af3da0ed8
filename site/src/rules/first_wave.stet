// What a new first wave would do to the quarters that have begun. Every wave shifts with it.
import time
import ./calendar { Quarter, month_of }
import ./estate { Settings }
import ./plan { Plan }

// How many applications would move into or out of a quarter that has begun.
pub fn moves_in_the_past(plan: Plan, start: Quarter, today: time.Date) -> Int {
  claim result == plan.apps.count((id, _) => {
    plan.wave_of(id) is some(wave)
      and start != plan.settings.start
      and min(start, plan.settings.start) + 3 * wave <= month_of(today)
  })

  // If there's nothing to warn of, every application is still where it was in each month so far.
  claim if result == 0 {
    every id, _ in plan.apps {
      every month in 0..=month_of(today) {
        plan.has_moved(id, month) == (plan.wave_of(id) is some(wave) and month >= start + 3 * wave)
      }
    }
  }

  if start == plan.settings.start { return 0 }
  shifted = Settings { ..plan.settings, start }
  plan.apps.count((id, _) => {
    wave = plan.wave_of(id)
    plan.settings.has_begun(wave, today) or shifted.has_begun(wave, today)
  })
}
