// Steps that the page tests share.
import test_tabs { BrowserTab, css }

pub fn paste(tab: BrowserTab, source: Str, year: Str, text: Str) {
  tab.click("Paste an extract")
  tab.type("Source", source)
  tab.type("Year", year)
  tab.type("Text", text)
  tab.click("Save extract")
}

// A word or a mention in the open extract.
pub fn word(text: Str) -> Text { css(".word", text: text) }

pub fn open_mention(tab: BrowserTab, extract: Str, mention: Str) {
  tab.click(extract)
  tab.click(word(mention))
}

pub fn go_to(tab: BrowserTab, screen: Str) {
  label = tab.texts(css("[role=tab]")).first_where(it => it.starts_with(screen))
    else panic("there's such a tab")
  tab.click(css("[role=tab]", text: label))
}

pub fn counts(tab: BrowserTab) -> List<Text> { tab.texts(css(".count")) }
