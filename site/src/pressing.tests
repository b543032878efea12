// A press takes the focus from a field, which enters its number and can change the papers. These
// tests press and release in one spot, as she does, whatever has moved there in between.
import json
import test_tabs { BrowserTab, css, open_tab, wait }
import ./design { Design }

with test_tabs

fn open_while_typing(field: Str, typed: Str) -> BrowserTab {
  tab = open_tab("/")
  tab.resize(1400, 900)
  tab.click("My stall")
  tab.type(field, typed)
  tab
}

fn press_and_release(tab: BrowserTab, target: Str) {
  box = tab.bounding_box(target)
  tab.point_at(target, box.width / 2.0, box.height / 2.0)
  tab.pointer_down()
  wait(100ms)
  tab.pointer_up()
}

fn row_shown(tab: BrowserTab) -> List<Text> {
  tab.texts(css(".papers tr:has([aria-current]) td"))[..2]
}

test "a paper that's pressed straight after typing a number is chosen, and the number is taken" {
  set_time_limit(120s)
  for (field, typed, paper, letters) in [
    ("Smallest size", "12", "30 × 60 cm", "12–103 mm"),
    ("Smallest size", "12", "45 × 120 cm", "17–168 mm"),
    ("Top", "120", "30 × 60 cm", "10–89 mm"),
  ] {
    tab = open_while_typing(field, typed)
    press_and_release(tab, paper)
    for _ in 0..2 {
      expect row_shown(tab) == [paper, letters] and tab.value(field) == typed
      expect not tab.is_checked("Pick the best fit for me")
      tab.reload()
      tab.click("My stall")
    }

    tab.store(:local, "scroll", json.encode(Design {}))
    tab.close()
  }
}

test "if the number rules out the paper that's pressed, the page says so and shows the best fit" {
  tab = open_while_typing("Smallest size", "12")
  press_and_release(tab, "30 × 40 cm")
  expect row_shown(tab) == ["30 × 60 cm", "12–103 mm"]
  expect tab.texts(css(".stage .alert"))
    == ["This doesn't fit the 30 × 40 cm that you chose, so it's shown on 30 × 60 cm."]
}
