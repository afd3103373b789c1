// Keeping the work: Undo and Redo, the browser's storage, and saved copies.
import test_tabs { css, open_tab }
import ./driver { counts, go_to, open_file, paste, save_copy }

with test_tabs

test "a merger can be undone and redone, by the buttons and by the keys" {
  tab = open_tab("/")
  expect counts(tab) == ["7", "3", "7", "7"] and tab.is_disabled("Undo")
  go_to(tab, "Matches")
  tab.click("Compare Jón (b. 1781) with Jón Einarsson (b. c. 1781)")
  tab.click("Merge them")
  expect counts(tab) == ["7", "2", "8", "5"]
  tab.click("Undo")
  expect counts(tab) == ["7", "3", "7", "7"] and tab.count(css("dialog")) == 0
  tab.press("ctrl+shift+z")
  expect counts(tab) == ["7", "2", "8", "5"] and tab.is_disabled("Redo")
}

test "a saved copy opens again, and a damaged one changes nothing" {
  tab = open_tab("/")
  paste(tab, "Deed", "1700", "Ari")
  saved = save_copy(tab)
  tab.click("More")
  tab.click("Start an empty farm")
  tab.click("Replace")

  open_file(tab, "cut.json", saved[..saved.size - 9])
  expect counts(tab)[0] == "0" and tab.has_text(css(".toast"), "Nothing was changed")
  open_file(tab, "whole.json", saved)
  expect counts(tab) == ["8", "3", "7", "7"]
}

test "saved records that can't be read are reported" {
  tab = open_tab("/")
  tab.store(:unsent, "records", `{"next_id": 0}`)
  tab.reload()
  expect tab.has_text(css(".notice"), "can't be read")
}

test "while the browser has no room, every screen says so, and the work can still be saved" {
  tab = open_tab("/")
  tab.set_storage_full(true)
  paste(tab, "Deed", "1700", "Ari")
  paste(tab, "Will", "1701", "Una")
  go_to(tab, "People")
  expect tab.texts(css(".notice")).map(it => it.contains("isn't saved")) == [true]
  expect save_copy(tab).contains(`"Una"`)

  tab.set_storage_full(false)
  tab.click("Undo")
  expect tab.count(css(".notice")) == 0
  tab.reload()
  expect counts(tab)[0] == "8"
}

test "leaving the page asks first just when the latest change wasn't saved" {
  was_full = each(false, true)
  is_full = each(false, true)
  tab = open_tab("/")
  tab.set_storage_full(was_full)
  paste(tab, "Deed", "1700", "Ari")
  tab.set_storage_full(is_full)
  paste(tab, "Will", "1701", "Una")
  tab.reload()
  expect tab.browser_messages().has("Leave site?") == is_full
  expect (counts(tab)[0] == "9") == not is_full
}
