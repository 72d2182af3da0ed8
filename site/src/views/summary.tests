import test_tabs { BrowserTab, css, open_tab, wait }
import ../helpers { carry, move_card, open_plan }
import ../rules/estate { Settings }
import ../rules/fixtures { add_app, add_server, blank }
import ../sample_plans { small_plan }

with test_tabs

fn figures(tab: BrowserTab) -> List<Text> { tab.texts(css(".summary dt + dd")) }

test "the figures are those worked out by hand" {
  tab = open_plan(small_plan())

  // Granite's vacated room is 3 months at a half, 9 at three quarters and 7 of the whole.
  expect figures(tab) == ["$166,250", "$131,000", "$33,000", "$2,250", "$0", "$78,500", "1 of 2"]

  // It's $18,750 behind when Granite goes in August 2028, and then gains $4,000 a month.
  expect tab.texts(css("#total dd + dd")) == ["$49,750 less than staying put, ahead from Dec 2028"]
  expect tab.texts(css("#servers-off dd + dd")) == ["1 never emptied"]
}

test "once every server is emptied, it says when the last one goes" {
  tab = open_plan(small_plan())
  move_card(tab, "Maps", 3)
  expect tab.texts(css("#servers-off dd")) == ["2 of 2", "The last on 15 Aug 2028"]
}

test "a plan that switches nothing off costs more than staying put" {
  tab = open_plan(small_plan())
  move_card(tab, "Archive", -5)
  expect tab.texts(css("#total dd")) == ["$250,050", "$34,050 more than staying put"]
}

test "an empty plan costs nothing" {
  tab = open_plan(blank())
  expect figures(tab) == ["$0", "$0", "$0", "$0", "$0", "$0", "0 of 0"]
  expect tab.is_visible("The same as staying put")
}

test "the example's two dates can be read in full once every suggestion is applied" {
  tab = open_tab("/")
  tab.resize(each(835, 1200), 800)
  tab.click("Apply all")
  wait(1s)
  expect tab.texts(css(":is(#total, #servers-off) dd + dd"))
    == ["$1,453,040 less than staying put, ahead from Aug 2028", "The last on 15 Aug 2028"]
  expect not tab.overflows_horizontally(css(".summary dd"))
}

// Each side of every change of layout, and some between.
const widths = [
  320, 344, 360, 390, 480, 520, 543, 544, 600, 680, 768, 831, 832, 835, 900, 1024, 1199, 1200, 1280,
  1366, 1920,
]

// Where the board starts at each width, having checked that no figure or small print is cut off.
fn board_tops(tab: BrowserTab) -> List<(Int, F64)> {
  widths.map(width => {
    tab.resize(width, 800)
    expect (width, tab.overflows_horizontally(css(".summary, .summary dd"))) == (width, false)
    (width, tab.bounding_box(css(".board")).y - tab.bounding_box(css(".summary")).y)
  })
}

test "at any width the small print is whole, and a card that changes it doesn't shift the board" {
  set_time_limit(120s)
  var plan = blank()
  cost = each(900, 90_000, 100_000_000)
  ledger = add_app(edit plan, "Ledger", hosting: cost / 3)
  add_server(edit plan, "Granite", cost, [ledger], renews_after: 4, term: 12)

  tab = open_plan(plan)
  small_print = css(":is(#total, #servers-off) dd + dd")
  expect tab.texts(small_print) == ["The same as staying put", "1 never emptied"]
  at_rest = board_tops(tab)

  carry(tab, "Ledger", 2)
  [verdict, last_off] = tab.texts(small_print) else panic("there are two")
  expect verdict.ends_with("ahead from May 2027") and last_off == "The last on 15 May 2027"
  expect board_tops(tab) == at_rest
  expect tab.count(css(".drop-price")) > 0
}

test "at any width each figure is on one line, and level with the others in its row" {
  set_time_limit(120s)
  var plan = blank()
  (cost, count) = each((900, 1), (100_000_000, 20))
  plan.change_settings(Settings { ..plan.settings, years: 10, currency: :cad })
  for i in 0..count {
    id = add_app(edit plan, "App {i}", hosting: cost, wave: 0, move_cost: cost)
    add_server(edit plan, "Host {i}", cost, [id], renews_after: 100)
  }

  tab = open_plan(plan)
  for width in widths {
    tab.resize(width, 800)
    cells = tab.bounding_boxes(css(".summary > div"))
    boxes = tab.bounding_boxes(css(".summary dt + dd"))
    labels = tab.bounding_boxes(css(".summary dt"))
    expect (width, boxes.count(box => box.height > 40.0)) == (width, 0)
    expect (width, tab.overflows_horizontally(css(".summary, .summary dd"))) == (width, false)
    for i in 1..cells.size {
      if cells[i].y != cells[i - 1].y { continue }
      expect (width, i, boxes[i].y, boxes[i].height)
        == (width, i, boxes[i - 1].y, boxes[i - 1].height)
      expect not labels[i].overlaps(labels[i - 1])
    }
  }
}
