// A press takes the focus from a field, which enters its number and can change the papers. These
// tests press and release in one spot, as she does, whatever has moved there in between.
import test_tabs { BrowserTab, css, open_blank_tab, open_tab, wait }
import ./design { Design, Format }
import ./driving { load }
import ./offer { least_for, size_to_cut }
import ./papers { Paper }
import ./proposal { Proposal }
import ./reading { saved_in }
import ./wording { paper_size }

with test_tabs

fn open_while_typing(field: Str, typed: Str) -> BrowserTab {
  tab = open_tab("/")
  tab.resize(1400, 900)
  tab.click("My stall")
  tab.type(field, typed)
  tab
}

fn press(tab: BrowserTab, target: Str) {
  box = tab.bounding_box(target)
  tab.point_at(target, box.width / 2.0, box.height / 2.0)
  tab.pointer_down()
}

fn press_and_release(tab: BrowserTab, target: Str) {
  press(tab, target)
  wait(100ms)
  tab.pointer_up()
}

fn row_shown(tab: BrowserTab) -> List<Text> {
  tab.texts(css(".papers tr:has([aria-current]) td"))[..2]
}

test "a paper that's pressed straight after typing a number is chosen, and the number is taken" {
  set_time_limit(120s)
  for (field, typed, paper, letters) in [
    ("Smallest size", "12", "30 × 60 cm", "12–103 mm"),
    ("Smallest size", "12", "45 × 120 cm", "17–168 mm"),
    ("Top", "120", "30 × 60 cm", "10–89 mm"),
  ] {
    tab = open_while_typing(field, typed)
    press_and_release(tab, paper)
    for _ in 0..2 {
      expect row_shown(tab) == [paper, letters] and tab.value(field) == typed
      expect not tab.is_checked("Pick the best fit for me")
      tab.reload()
      tab.click("My stall")
    }

    load(tab, Design {})
    tab.close()
  }
}

test "if the number rules out the paper that's pressed, the page says so and shows the best fit" {
  tab = open_while_typing("Smallest size", "12")
  press_and_release(tab, "30 × 40 cm")
  expect row_shown(tab) == ["30 × 60 cm", "12–103 mm"]
  expect tab.texts(css(".stage .alert"))
    == ["This doesn't fit the 30 × 40 cm that you chose, so it's shown on 30 × 60 cm."]
}

fn start_typing(tab: BrowserTab, design: Design, smallest: Str) {
  load(tab, design)
  tab.click("Words")
  tab.click("My stall")
  tab.type("Smallest size", smallest)
}

type Pointer = mouse | finger

// One number takes papers off the lists, and one puts some back. The last is refused, and on a
// tablet its message pushes the lists down.
test "whichever paper is pressed, and however the lists then move, just that one is chosen" {
  set_time_limit(5m)
  (format, pointer) = (each(Format.scroll, Format.strips), each(Pointer.mouse, Pointer.finger))
  stock: List<Paper> = [Paper(200, 300), Paper(300, 400), Paper(300, 600), Paper(350, 1000)]
  tab = open_blank_tab()
  if pointer == :finger { tab.add_touch_screen() }
  tab.resize(800, 2000)
  tab.visit("/")
  for (before, typed, after) in [(10, "24", 24), (14, "5", 5), (14, "2", 14)] {
    design = Design { format, stock, smallest: before }
    for offer in Proposal(design).offers() {
      for found in offer.suggestions {
        start_typing(tab, design, typed)
        list = "[aria-label='For the {offer.purpose.name}'] .row-link"
        row = css(list, text: paper_size(found.hung()))
        if pointer == :finger { tab.tap(row) } else { press_and_release(tab, row) }
        var expected = Design { ..design, smallest: after }
        expected.choose_paper(offer.purpose, found.paper)
        expect saved_in(tab) == expected
      }
    }
  }
}

test "the sheet that's cut is the one that the button named when it was pressed" {
  tab = open_tab("/")
  design = Design { smallest: 60 }
  paper = size_to_cut(:scroll, least_for(:scroll, design, design.script())) else panic("it's short")
  for (typed, smallest) in [("61", 61), ("10", 10)] {
    start_typing(tab, design, typed)
    press_and_release(tab, "Cut a sheet of {paper_size(paper.upright())}")
    var expected = Design { ..design, smallest }
    expected.use_cut_paper(:scroll, paper)
    expect saved_in(tab) == expected
  }
}

test "if another tab moves the list during a press, no other paper is chosen" {
  tab = open_tab("/")
  tab.resize(1400, 900)
  press(tab, "30 × 60 cm")
  load(tab, Design { smallest: 12 })
  tab.pointer_up()
  expect (saved_in(tab).paper else Paper(300, 600)) == Paper(300, 600)
}

test "the number is entered before the paper is chosen, so Undo takes back the paper first" {
  tab = open_while_typing("Smallest size", "12")
  press_and_release(tab, "45 × 120 cm")
  expect tab.is_focused("45 × 120 cm") and tab.count(css(".row-link:focus-visible")) == 0
  tab.click("Undo")
  expect saved_in(tab) == Design { smallest: 12 }
}
