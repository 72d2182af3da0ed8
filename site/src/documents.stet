// Starts a new plan, or moves one in and out of a file. The browser holds one plan at a time.
import browser
import json
import widgets/dialog
import widgets/toasts
import ./device_date
import ./older_save
import ./rules/estate { Settings }
import ./rules/example { example }
import ./rules/plan { Plan }
import ./rules/plan_json { read_file }
import ./workspace

pub action start_blank() {
  skip if running

  settings = Settings {
    start: device_date.next_quarter,
    currency: workspace.plan.settings.currency,
  }

  await replace_plan(Plan(settings), "Start a blank plan?")
}

pub action load_example() {
  skip if running

  await replace_plan(example(device_date.next_quarter), "Load the example?")
}

pub action open(file: File) {
  queue if running

  text = await Files.read_text(file) else ""
  opened = read_file(text)
    else return toasts.show("That file isn't a plan from this page, or it's damaged.", kind: :error)

  await replace_plan(opened, "Open “{opened.settings.title}”?")
}

pub fn download() {
  Files.download(File([json.encode(workspace.plan)], "migration-plan.json"))
}

// Undo only lasts until the page is closed, so this asks first if there's any work to lose.
fn replace_plan(next: Plan, question: Str) {
  is_example = not workspace.is_saved and older_save.plan is none
  if not is_example and not workspace.is_empty {
    detail = "It takes the place of the plan that's open. To keep that one, download it first."
    if not await dialog.confirm(question, detail: detail, accept: "Replace the plan") { return }
  }

  workspace.change(plan => plan = copy next)
}
