// The page as a whole. Each other subject has a file beside this one, and README.md lists them.
import test_tabs { css, open_blank_tab, open_tab }
import ./driver { counts, go_to, open_empty_farm, word }

with test_tabs

test "an empty farm says what to do on every screen" {
  tab = open_empty_farm()
  tab.reload()
  expect counts(tab) == ["0", "0", "0", "0"] and tab.is_visible("No records yet")
  go_to(tab, "Matches")
  expect tab.has_text(css(".empty"), "Nothing to suggest")
  go_to(tab, "People")
  expect tab.is_visible("No individuals yet")
  go_to(tab, "Unresolved")
  expect tab.is_visible("Every mention has found its person.")
}

test "random clicking breaks nothing" {
  set_time_limit(120s)
  open_tab("/").run_random_steps(150)
}

test "on a phone nothing overflows, and a selected word stays above its panel" {
  tab = open_blank_tab()
  tab.resize(390, 800)
  tab.visit("/")
  tab.click(word("Sigríður"))
  expect tab.bounding_box(word("Sigríður")).y + 30.0 < tab.bounding_box(css(".margin")).y
  for screen in ["Matches", "People", "Unresolved", "Records"] {
    go_to(tab, screen)
    expect not tab.overflows_horizontally(css("html"))
  }
}
