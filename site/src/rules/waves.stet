// The waves on the board, how full each is, and which applications are ready for it.
import ./estate { AppId, Wave }
import ./plan { Plan }

// The board's columns. The first is for cards that aren't scheduled.
pub fn columns(plan: Plan) -> List<Wave?> {
  List.filled_by(plan.settings.wave_count + 1, column => Wave.of(column - 1))
}

pub fn wave_load(plan: Plan, wave: Wave?) -> Int {
  plan.apps.count((id, _) => plan.wave_of(id) == wave)
}

// The first month in which all of these applications could move.
pub fn ready_month(plan: Plan, apps: [AppId]) -> Int {
  apps.map(id => plan.apps.get(id)?.ready else 0).max() else 0
}

pub fn is_ready(plan: Plan, apps: [AppId], wave: Wave) -> Bool {
  claim result == every id in apps {
    (plan.apps.get(id)?.ready else 0) <= plan.settings.start + 3 * wave
  }

  ready_month(plan, apps) <= plan.settings.month_of_wave(wave)
}
