// One tab never erases what another has saved, or what's being typed in it.
import test_tabs { BrowserTab, css, open_tab }
import ./driver { open_empty_farm, paste }

with test_tabs

// Another tab adds a will of 1701, and this one doesn't hear of it, as when it's frozen.
fn miss_a_will(tab: BrowserTab) {
  other = open_tab("/", browser: "elsewhere")
  other.store(:unsent, "records", tab.stored(:unsent, "records"))
  paste(other, "Will", "1701", "Una")
  tab.store(:unsent, "records", other.stored(:unsent, "records"), is_heard: false)
}

test "a tab that has missed another's work catches up, and keeps what was typed" {
  tab = open_empty_farm()
  miss_a_will(tab)
  paste(tab, "Tax roll", "1702", "Páll")
  expect tab.texts(css(".shelf .year")) == ["1701"]
  tab.click("Save extract")
  tab.reload()
  expect tab.texts(css(".shelf .year")) == ["1701", "1702"]
}

// The first tab is part way through correcting a deed.
fn open_two_tabs() -> (BrowserTab, BrowserTab) {
  other = open_empty_farm()
  paste(other, "Deed", "1700", "Ari")
  tab = open_tab("/")
  tab.click("Correct this extract")
  tab.type("Text", "Ari sold it")
  (tab, other)
}

test "a correction doesn't undo one that another tab made meanwhile" {
  (tab, other) = open_two_tabs()
  other.click("Correct this extract")
  other.type("Text", "Ari and an hour's work")
  other.click("Save extract")
  tab.click("Save extract")
  expect other.texts(css("#text")) == ["Ari and an hour's work"]
  expect tab.value("Text") == "Ari sold it" and tab.has_text(css("dialog .alert"), "another tab")
}

test "a correction stays open when another tab adds an earlier extract" {
  (tab, other) = open_two_tabs()
  paste(other, "Will", "1600", "Una")
  tab.click("Save extract")
  expect tab.texts(css("#text")) == ["Ari sold it"]
}
