// Someone who has two given names is one person.
import test_tabs { BrowserTab, css }
import ./driver { open_empty_farm, paste, paste_marked, saved_records, word }

with test_tabs

fn labels(tab: BrowserTab) -> List<Text> { saved_records(tab).mentions.map(it => it.label) }

// Selects from one word to another, and accepts the guess.
fn mark_by_hand(tab: BrowserTab, first: Str, last: Str) {
  tab.drag(word(first), word(last))
  tab.click("Mark as a mention")
}

test "a name that's marked by hand has both of its given names in the nominative" {
  tab = open_empty_farm()
  paste(tab, "Skírnir", "1872", "dóttir Jóns Páls Einarssonar")
  mark_by_hand(tab, "Jóns", "Einarssonar")
  expect labels(tab) == ["Jón Páll Einarsson"]
}

test "Anna María could be any Anna" {
  tab = open_empty_farm()
  paste_marked(tab, "Manntal", "1880", "Anna Jónsdóttir")
  paste(tab, "Skírnir", "1872", "Anna María")
  mark_by_hand(tab, "Anna", "María")
  expect tab.texts(css(".choice .verdict")) == ["No evidence yet"]
}
