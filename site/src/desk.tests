import json
import test_tabs { css, open_tab }
import ./design { Words }
import ./driving { choose_paper, enter }
import ./reading { drawn, paper_shown, papers_shown, saved_in }
import ./samples { saved_before_strips }

with test_tabs

test "the work is still there after a reload" {
  tab = open_tab("/")
  tab.type("Main word", "Nhẫn")
  tab.click("35 × 100 cm")
  tab.reload()
  expect tab.value("Main word") == "Nhẫn" and paper_shown(tab) == "350 by 1000"
}

test "the next visitor gets a blank scroll, and the stall keeps its settings" {
  tab = open_tab("/")
  tab.click("35 × 100 cm")
  tab.click("My stall")
  enter(tab, "Top", "65")
  before = drawn(tab)
  tab.click("Next visitor")
  tab.click("Next visitor")
  expect drawn(tab) == ""
    and tab.is_focused("Main word")
    and tab.is_checked("Pick the best fit for me")
  tab.click("My stall")
  expect tab.value("Top") == "65"
  tab.click("Undo")
  expect drawn(tab) == before and paper_shown(tab) == "350 by 1000"
}

test "typing in one field is undone in one step, and can be redone" {
  tab = open_tab("/")
  for typed in ["L", "Lộ", "Lộc"] { tab.type("Main word", typed) }
  tab.type("Dedication", "Tặng mẹ")
  tab.click("Undo")
  expect tab.value("Main word") == "Lộc" and tab.value("Dedication").starts_with("Kính")
  tab.click("Undo")
  expect tab.value("Main word") == "Phúc" and tab.is_disabled("Undo")
  tab.click("Redo")
  tab.type("Main word", "Thọ")
  expect tab.is_disabled("Redo")
  tab.click("Undo")
  expect tab.value("Main word") == "Lộc"
}

test "two tabs share the work, and neither undoes the other's" {
  (one, other) = (open_tab("/"), open_tab("/"))
  one.type("Main word", "Tâm")
  other.type("Dedication", "Tặng mẹ")
  expect drawn(one) == drawn(other) and one.is_disabled("Undo")
  expect one.value("Dedication") == "Tặng mẹ" and other.value("Main word") == "Tâm"
}

test "the page works when what was saved is damaged, or nothing can be saved" {
  tab = open_tab("/")
  tab.store(:local, "scroll", `{"smallest":0}`)
  tab.reload()
  tab.set_storage_full(true)
  tab.type("Main word", "Lộc")
  expect drawn(tab).starts_with("Lộc | Xuân")
}

test "the strips and their papers are saved and undone, and leave the scroll's paper alone" {
  set_time_limit(120s)
  tab = open_tab("/")
  tab.click("Layout")
  tab.click("40 × 60 cm")
  tab.click("Pair of strips")
  choose_paper(tab, "strips", "35 × 100 cm")
  choose_paper(tab, "headpiece", "40 × 40 cm")
  chosen: List<Text> = ["350 by 1000", "350 by 1000", "400 by 400"]
  tab.reload()
  expect papers_shown(tab) == chosen
  tab.click("Layout")
  tab.click("One scroll")
  expect papers_shown(tab) == ["400 by 600"]
  tab.click("Undo")
  expect papers_shown(tab) == chosen

  before = saved_in(tab)
  tab.click("Next visitor")
  expect saved_in(tab) == Design { words: Words {}, format: :strips }
  expect tab.has_text(css(".stage"), "Strips need a couplet.")
  tab.click("Undo")
  expect saved_in(tab) == before and papers_shown(tab) == chosen
}

test "the largest size is undone, redone and saved, and stays for the next visitor" {
  tab = open_tab("/")
  tab.click("My stall")
  expect tab.value("Largest size") == ""
  enter(tab, "Largest size", "150")
  tab.click("Undo")
  expect tab.value("Largest size") == ""
  tab.click("Redo")
  expect tab.value("Largest size") == "150"
  tab.click("Next visitor")
  tab.click("My stall")
  expect tab.value("Largest size") == "150"
  tab.reload()
  tab.click("My stall")
  expect tab.value("Largest size") == "150"
}

const unread =
  "Your saved work couldn't be read. Check your brush sizes, margins and papers in My stall."

test "when the saved work has been cut short, the page says so until she dismisses that" {
  tab = open_tab("/")
  expect not tab.is_visible(unread)
  tab.click("My stall")
  enter(tab, "Smallest size", "15")
  enter(tab, "Largest size", "80")
  whole = tab.stored(:local, "scroll") else ""
  tab.store(:local, "scroll", whole.first_bytes(whole.size / 2))
  tab.reload()
  expect tab.is_visible(unread) and drawn(tab).starts_with("Phúc | Xuân")
  tab.type("Main word", "Lộc")
  expect tab.is_visible(unread)
  tab.click("Dismiss")
  expect not tab.is_visible(unread)
}

test "wherever the saved work is cut, she's warned, and again if it happens again" {
  set_time_limit(120s)
  whole = json.encode(Design { words: Words { word: "An" }, smallest: 15, largest: 80 })
  tab = open_tab("/")
  for cut in 0..whole.size by 31 {
    tab.store(:local, "scroll", whole)
    expect not tab.is_visible(unread)
    tab.store(:local, "scroll", whole.first_bytes(cut))
    if cut % 2 == 0 { tab.reload() }
    expect tab.is_visible(unread)
    tab.click("Dismiss")
  }
}

test "the warning outlasts new work, Undo and a reload, and stays dismissed in every tab" {
  set_time_limit(120s)
  (tab, other) = (open_tab("/"), open_tab("/"))
  tab.store(:local, "scroll", each(`{"smallest":0}`, "", "[]"))
  tab.reload()
  if each(true, false) {
    tab.type("Main word", "Lộc")
    tab.click("Next visitor")
    tab.click("Undo")
  }

  tab.reload()
  expect tab.is_visible(unread) and other.is_visible(unread)
  tab.click("Dismiss")
  tab.reload()
  expect not tab.is_visible(unread) and not other.is_visible(unread)
}

test "the warning shows, and can be dismissed, though nothing can be saved" {
  tab = open_tab("/")
  tab.set_storage_full(true)
  tab.store(:local, "scroll", "\{")
  tab.reload()
  tab.type("Main word", "Lộc")
  expect tab.is_visible(unread)
  tab.click(css(".unread button"))
  expect not tab.is_visible(unread)
}

test "work that was saved before there were strips brings no warning" {
  tab = open_tab("/")
  tab.store(:local, "scroll", saved_before_strips)
  tab.reload()
  expect tab.value("Main word") == "Lộc" and not tab.is_visible(unread)
}

test "whatever is showing, nothing but the printout is printed" {
  set_time_limit(120s)
  tab = open_tab("/")
  tab.store(:local, "scroll", "\{")
  tab.set_storage_full(true)
  tab.type("Main word", "Lộc")
  if each(false, true) { tab.click("Print") }
  notices = [unread, "Your changes couldn't be saved on this device."]
  expect notices.all(it => tab.is_visible(it))
  tab.set_printing(true)
  expect not notices.any(it => tab.is_visible(it))
  expect tab.bounding_box(css("html")).height == tab.bounding_box(css(".printout")).height
}
