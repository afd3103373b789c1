// What stays in view, however long a household's table is.
import test_tabs { BrowserTab, css, open_blank_tab, open_tab }
import ./driver { open_household }

with test_tabs

fn open_table(width: Int, height: Int, text: Str) -> BrowserTab {
  tab = open_blank_tab()
  tab.resize(width, height)
  tab.visit("/")
  tab.click("Start your own farm")
  open_household(tab, "Manntal", "1880", text)
  tab
}

// The dialog cuts off whatever is outside it.
fn is_in_view(tab: BrowserTab, target: Str, height: Int) -> Bool {
  (box, dialog) = (tab.bounding_box(target), tab.bounding_box(css("dialog")))
  max(dialog.y, 0.0) <= box.y
    and box.y + box.height <= min(dialog.y + dialog.height, F64(height))
    and dialog.x <= box.x
    and box.x + box.width <= dialog.x + dialog.width
}

test "twenty rows leave the buttons and the notice in view, and every field clear of them" {
  set_time_limit(240s)
  width = each(1280, 390)
  tab = open_table(width, 800, "Una, 9 / ".repeat(19) + "Ari Pálsson, sonur konu hans, 12")
  notice = css("dialog p", text: "Row 20 needs your attention before you can save.")
  pinned: List<Text> = ["Cancel", "Save household", notice]
  expect tab.is_disabled("Save household") and pinned.all(it => is_in_view(tab, it, 800))

  top = pinned.map(it => tab.bounding_box(it).y).min() else panic("there are three")
  var fields: List<Text> = ["Farm"]
  for row in 1..=20 {
    fields.push("List row {row}")
    for field in ["Name", "Sex", "Age", "Relation"] { fields.push("{field} in row {row}") }
  }

  for field in fields + ["Of in row 20"] {
    tab.focus(field)
    box = tab.bounding_box(field)
    expect (field, 0.0 < box.y and box.y + box.height <= top) == (field, true)
  }

  expect pinned.all(it => is_in_view(tab, it, 800))
}

test "whatever disables saving, the reason and the buttons are in view, in any window" {
  set_time_limit(240s)
  (width, height) = each((1280, 800), (360, 640), (800, 360))
  (line, reason) = each(
    ("Ari, sonur konu hans", "Row 1 needs your attention"),
    ("Sæbjörg, 5", "no rows to save"),
    ("Ari, 5", "have changed"),
  )

  tab = open_table(width, height, "{line} / ".repeat(25))
  if reason == "have changed" { open_tab("/").click("Mark 25 names") }
  expect tab.is_disabled("Save household")
  for target in ["Cancel", "Save household", css("dialog p", showing: reason)] {
    expect is_in_view(tab, target, height)
  }
}

test "a refusal is brought into view, clear of the buttons" {
  set_time_limit(120s)
  width = each(1280, 390)
  tab = open_table(width, 800, "Ari / ".repeat(12) + "Una, his mother / Helga, his mother")
  tab.click("Save household")
  refusal = tab.bounding_box(css(".conflict"))
  expect is_in_view(tab, css(".conflict"), 800) and is_in_view(tab, "Cancel", 800)
  expect refusal.y + refusal.height <= tab.bounding_box("Cancel").y
}
