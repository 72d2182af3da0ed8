import test_tabs { css }
import ../helpers { open_plan }
import ../rules/fixtures { add_app, add_server, blank }

with test_tabs

test "in every picker, Enter takes the name that's typed, whichever others contain it" {
  // Each is inside those before it, as the list's search sees them.
  names: List<Text> = ["Old resumes", "Résumés", "Resumes", "Resume", "Sum"]
  var plan = blank()
  for name in names { add_server(edit plan, name, 1, [add_app(edit plan, name)]) }

  (form, picker) = each(
    ("Add application", "Runs on"),
    ("Add application", "Inseparable from"),
    ("Add server", "Applications on it"),
  )

  tab = open_plan(plan)
  tab.click(form)
  for name in names.reversed() {
    tab.type(picker, name)
    tab.press("enter")
    expect tab.texts(css(".chip")).last() == "{name} ×"
  }
}
