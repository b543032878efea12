// Helpers with which page tests read a drawing back.
import test_tabs { BrowserTab, css }

pub fn drawn(tab: BrowserTab, picture: Str = ".stage") -> Text {
  names = List.filled_by(tab.count(css("{picture} .ink")), i => {
    tab.attribute(css("{picture} .ink:nth-child({i + 1})"), "aria-label") else "?"
  })

  names.join(" | ")
}
