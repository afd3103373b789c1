// A clue about like-named relatives says only what's true of both.
import test_tabs { BrowserTab, css }
import ./bynames { open_farmers }
import ./driver { cards, go_to, offer, open_households, open_on }
import ./rules/records { Ground }
import ./sample/people_fixtures { add_family }
import ./sample/scribe { Scribe }

with test_tabs

const jons = "match: Jón Einarsson / Jón Einarsson"

fn open_fathers(child: Str, later_child: Str) -> BrowserTab {
  open_households([
    (1835, "Jón Einarsson, bóndi, 40 / {child}"),
    (1840, "Jón Einarsson, bóndi, 45 / {later_child}"),
  ])
}

fn clues(tab: BrowserTab) -> List<Text> { tab.texts(css(".matches .clue")) }

test "a daughter Kristín and a son Kristinn are no clue" {
  tab = open_fathers("Kristín Jónsdóttir, dóttir hans, 10", "Kristinn Jónsson, sonur hans, 3")
  expect cards(tab) == ["Fair {jons}"] and offer(tab).is_empty()
  expect clues(tab) == [
    "Their years of birth agree: c. 1795 and c. 1795.",
    "Both lived at Hóll, within a generation.",
  ]
}

test "a clue gives a later given name only if both have it" {
  later = each("Anna Jónsdóttir", "Anna María Jónsdóttir")
  tab = open_fathers("Anna María Jónsdóttir, dóttir hans, 10", "{later}, dóttir hans, 15")
  expect cards(tab).has("Strong {jons}") and clues(tab).has("Each has a daughter called {later}.")
}

test "and the same goes for yngri" {
  later = each("Jón Einarsson", "Jón Einarsson yngri")
  expect clues(open_farmers(later)).has("Each has a husband called {later}.")
}

test "grounds that are already saved stay as they are" {
  var scribe = Scribe {}
  (one, _) = add_family(edit scribe, "Jón", :daughter, "Kristín Jónsdóttir")
  (other, _) = add_family(edit scribe, "Jón", :son, "Kristinn Jónsson")
  text = "Each has a daughter called Kristín Jónsdóttir."
  scribe.archive.merge(one, other, [Ground { basis: :family, text }])
  tab = open_on(scribe)
  go_to(tab, "People")
  tab.click("Jón (seen 1800)")
  expect tab.texts(css(".mergers li p")) == [text]
}
