import test_tabs { css, open_blank_tab, open_tab }
import ./driver { counts, go_to, open_empty_farm, open_file, paste, save_copy, word }

with test_tabs

const merge_jons = "Compare Jón (b. 1781) with Jón Einarsson (b. c. 1781)"

test "a merger can be undone and redone, by the buttons and by the keys" {
  tab = open_tab("/")
  expect counts(tab) == ["7", "3", "7", "7"] and tab.is_disabled("Undo")
  go_to(tab, "Matches")
  tab.click(merge_jons)
  tab.click("Merge them")
  expect counts(tab) == ["7", "2", "8", "5"]
  tab.click("Undo")
  expect counts(tab) == ["7", "3", "7", "7"] and tab.count(css("dialog")) == 0
  tab.press("ctrl+shift+z")
  expect counts(tab) == ["7", "2", "8", "5"] and tab.is_disabled("Redo")
}

test "an empty farm says what to do on every screen" {
  tab = open_empty_farm()
  tab.reload()
  expect counts(tab) == ["0", "0", "0", "0"] and tab.is_visible("No records yet")
  go_to(tab, "Matches")
  expect tab.has_text(css(".empty"), "Nothing to suggest")
  go_to(tab, "People")
  expect tab.is_visible("No individuals yet")
  go_to(tab, "Unresolved")
  expect tab.is_visible("Every mention has found its person.")
}

test "a saved copy opens again, and a damaged one changes nothing" {
  tab = open_tab("/")
  paste(tab, "Deed", "1700", "Ari")
  saved = save_copy(tab)
  tab.click("More")
  tab.click("Start an empty farm")
  tab.click("Replace")

  open_file(tab, "cut.json", saved[..saved.size - 9])
  expect counts(tab)[0] == "0" and tab.has_text(css(".toast"), "Nothing was changed")
  open_file(tab, "whole.json", saved)
  expect counts(tab) == ["8", "3", "7", "7"]
}

test "the download has every life story and every unresolved mention" {
  tab = open_tab("/")
  tab.click("More")
  tab.click("Download the life stories")
  text = tab.downloads()[0].body.utf8_lossy()
  expect text.lines().count(line => line.starts_with("[1] ")) == 7
  (_, unresolved) = text.cut_text("Unresolved mentions\n\n")
  expect unresolved?.lines().size == 7
  expect text.contains("“He”. Stands for nobody yet. District court book, 1809: ")
}

test "two tabs share the records, and neither can undo the other's work" {
  (tab, other) = (open_tab("/"), open_tab("/"))
  paste(tab, "Deed", "1700", "Ari")
  go_to(tab, "Matches")
  tab.click(merge_jons)

  go_to(other, "Matches")
  other.click(merge_jons)
  other.click("Merge them")
  expect counts(tab) == ["8", "2", "8", "5"]
    and tab.count(css("dialog")) == 0
    and tab.is_disabled("Undo")
  other.click("Undo")
  expect tab.count(css("dialog")) == 0
}

test "saved records that can't be read are reported" {
  tab = open_tab("/")
  tab.store(:unsent, "records", `{"next_id": 0}`)
  tab.reload()
  expect tab.has_text(css(".notice"), "can't be read")
}

test "the browser asks before a reload throws a transcription away" {
  tab = open_tab("/")
  tab.click("Paste an extract")
  tab.type("Text", "An hour's work")
  tab.reload()
  expect tab.browser_messages() == ["Leave site?"]
}

test "while the browser has no room, every screen says so, and the work can still be saved" {
  tab = open_tab("/")
  tab.set_storage_full(true)
  paste(tab, "Deed", "1700", "Ari")
  paste(tab, "Will", "1701", "Una")
  go_to(tab, "People")
  expect tab.texts(css(".notice")).map(it => it.contains("isn't saved")) == [true]
  expect save_copy(tab).contains(`"Una"`)

  tab.set_storage_full(false)
  tab.click("Undo")
  expect tab.count(css(".notice")) == 0
  tab.reload()
  expect counts(tab)[0] == "8"
}

test "leaving an extract's form asks first just when some field has been changed" {
  opener = each("Paste an extract", "Correct this extract")
  field = each("", "Source", "Year", "Text")
  tab = open_tab("/")
  tab.click(opener)
  if field != "" { tab.type(field, "1700") }
  tab.press("escape")
  expect tab.is_visible("Keep typing") == (field != "")
  tab.reload()
  expect tab.browser_messages().has("Leave site?") == (field != "")
}

test "leaving the page asks first just when the latest change wasn't saved" {
  was_full = each(false, true)
  is_full = each(false, true)
  tab = open_tab("/")
  tab.set_storage_full(was_full)
  paste(tab, "Deed", "1700", "Ari")
  tab.set_storage_full(is_full)
  paste(tab, "Will", "1701", "Una")
  tab.reload()
  expect tab.browser_messages().has("Leave site?") == is_full
  expect (counts(tab)[0] == "9") == not is_full
}

test "random clicking breaks nothing" {
  set_time_limit(120s)
  open_tab("/").run_random_steps(150)
}

test "on a phone nothing overflows, and a selected word stays above its panel" {
  tab = open_blank_tab()
  tab.resize(390, 800)
  tab.visit("/")
  tab.click(word("Sigríður"))
  expect tab.bounding_box(word("Sigríður")).y + 30.0 < tab.bounding_box(css(".margin")).y
  for screen in ["Matches", "People", "Unresolved", "Records"] {
    go_to(tab, screen)
    expect not tab.overflows_horizontally(css("html"))
  }
}
