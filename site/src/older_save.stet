// What an earlier version of the page saved, in another area of the browser's storage. The page
// opens with it only until this version has saved a plan.
import ./rules/plan { Plan }
import ./rules/plan_json { read_older_save }

pub var text: Text? = if Storage.get(:unsent, "plan") is none {
  Storage.get(:local, "plan")
} else {
  none
}

live rescued = read_older_save(@text else "")

pub live plan: Plan? = @rescued?.plan
pub live had_repeats = @rescued?.had_repeats else false
pub live is_unreadable = @text is not none and @rescued is none
