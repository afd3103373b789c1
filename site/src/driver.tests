// Steps that the page tests share.
import test_tabs { BrowserTab }

pub fn paste(tab: BrowserTab, source: Str, year: Str, text: Str) {
  tab.click("Paste an extract")
  tab.type("Source", source)
  tab.type("Year", year)
  tab.type("Text", text)
  tab.click("Save extract")
}
