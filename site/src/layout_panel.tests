import test_tabs { BoundingBox, css, open_tab }
import ./driving { enter, set_size, turn }
import ./reading { captions, drawn }

with test_tabs

fn middle(box: BoundingBox) -> F64 { box.x + box.width / 2.0 }
fn is_within_a_pixel(a: F64, b: F64) -> Bool { (a - b).abs() < 1.0 }

test "in every arrangement the couplet's ink lines up, though one line is short" {
  set_time_limit(120s)
  tab = open_tab("/")
  tab.type("Dedication", "")

  // These all have ink of the same height, but their widths differ.
  tab.type("First line", "an mamma nam")
  tab.type("Second line", "mamma an")
  tab.click("Layout")
  for arrangement in Arrangement.all {
    tab.click(arrangement.label)
    turn(tab, "Couplet", "Across")
    rows = tab.bounding_boxes(css(".stage .ink"))
    expect is_within_a_pixel(middle(rows[1]), middle(rows[4]))
      and is_within_a_pixel(middle(rows[2]), middle(rows[5]))
    expect rows[1].x < rows[2].x and rows[1].y < rows[4].y

    turn(tab, "Couplet", "Downward")
    columns = tab.bounding_boxes(css(".stage .ink"))
    expect is_within_a_pixel(columns[1].y, columns[4].y)
      and is_within_a_pixel(columns[2].y, columns[5].y)
    expect columns[1].y < columns[2].y and columns[1].x < columns[4].x
    expect drawn(tab) == "Phúc | an | mamma | nam | mamma | an"
  }
}

test "each direction turns its own part" {
  tab = open_tab("/")
  for field in ["Main word", "First line", "Second line", "Dedication"] { tab.type(field, "an an") }
  tab.click("Layout")
  turn(tab, "Main word", "Downward")
  before = tab.bounding_boxes(css(".stage .ink"))
  expect is_within_a_pixel(before[0].x, before[1].x) and is_within_a_pixel(before[6].y, before[7].y)

  turn(tab, "Dedication", "Downward")
  tab.click("Start from the right, in the old way")
  after = tab.bounding_boxes(css(".stage .ink"))
  expect is_within_a_pixel(after[6].x, after[7].x) and after[6].x < after[4].x < after[2].x
}

test "the emphasis is how much larger the main word is drawn" {
  tab = open_tab("/")
  tab.type("Main word", "Xuân")
  tab.click("Layout")
  tab.type("Emphasis", "3")
  tab.click("Indigo")
  inks = tab.bounding_boxes(css(".stage .tint-indigo .ink"))
  expect 2.99 < inks[0].width / inks[1].width < 3.15
}

test "the settings that strips don't use are hidden, and keep their values" {
  tab = open_tab("/")
  tab.click("Layout")
  tab.click("Beside")
  turn(tab, "Couplet", "Across")
  tab.type("Emphasis", "3")
  before = tab.screen()
  tab.click("Pair of strips")
  expect tab.texts(css(".controls .choice > span")) == ["Write it on", "Main word"]
  expect not tab.is_visible("Beside") and not tab.is_visible("Emphasis")
  expect tab.is_visible("Start from the right, in the old way") and tab.is_visible("Indigo")
  tab.click("One scroll")
  expect tab.screen() == before and tab.is_visible("Beside") and tab.is_visible("Emphasis")
}

test "without a couplet, strips are what one scroll would be, and the page says why" {
  tab = open_tab("/")
  for line in ["First line", "Second line"] { tab.type(line, " ") }
  tab.click("Layout")
  parts = css(".picture, .caption, .papers, legend")
  (scroll, words) = (tab.texts(parts), drawn(tab))
  tab.click("Pair of strips")
  expect tab.texts(css(".stage .alert"))
    == ["Strips need a couplet. Until there is one, this is one scroll."]
  expect tab.texts(parts) == scroll and drawn(tab) == words
  tab.click("Words")
  tab.type("Second line", "an")
  expect tab.count(css(".stage .alert")) == 0 and tab.count(css(".stage .paper")) == 3
}

// test/paper_colour.mjs reads the colours that are drawn.
test "the paper's colour is on every piece, and stays for the next visitor" {
  tab = open_tab("/")
  for label in ["Layout", "Pair of strips", "Indigo"] { tab.click(label) }
  expect tab.count(css(".stage .tint-indigo .paper")) == 3
  tab.click("Next visitor")
  tab.reload()
  tab.click("Layout")
  expect tab.texts(css("[aria-pressed=true]:has(.swatch)")) == ["Indigo"]
}

test "when the limit takes away some of the word's emphasis, Layout says so" {
  tab = open_tab("/")
  for (largest, note) in [
    ("50", "The main word is about 5 times the size of the couplet."),
    ("49", "Your largest size keeps the main word under 5 times the size of the couplet."),
  ] {
    set_size(tab, "Largest size", largest)
    expect captions(tab)[0].ends_with("word {largest} mm · couplet 10 mm · dedication 10 mm")
    tab.click("Layout")
    expect tab.is_visible(note)
  }
}

test "the sketches of the arrangements aren't to scale, so the limit doesn't blank them" {
  tab = open_tab("/")
  set_size(tab, "Largest size", "5")
  enter(tab, "Smallest size", "3")
  tab.click("Layout")
  expect tab.count(css(".tiles .scroll")) == 3
}
