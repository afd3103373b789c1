// Taking people apart: splitting, unmerging, taking a mention out, and deleting an extract.
import test_tabs { css, open_tab }
import ./driver { go_to, open_mention, ties, word }

with test_tabs

test "a split returns each statement to its own mention" {
  tab = open_tab("/")
  go_to(tab, "People")
  tab.click("Jón Einarsson (c. 1722–1784)")
  tab.click("Split into 7 mentions")
  tab.click("Cancel")
  expect tab.count(css(".said")) == 2
  tab.click("Split into 7 mentions")
  tab.click("Split")
  expect tab.texts(css(".said")) == ["Aged 40 · Lives at Hóll · Son: Einar Jónsson"]

  go_to(tab, "Records")
  open_mention(tab, "Parish book, burials, 1784", "Jón Einarsson")
  expect tab.texts(css(".facts li")) == ["Aged 62", "Lives at Hóll", "Died in 1784"]
  tab.click(word("He"))
  expect tab.texts(css(".facts li")) == ["Gave the last of the hay to a neighbor"]
  expect ties(tab) == ["Guðrún is the wife of “His”", "“his” is the father of Einar"]
}

test "unmerging a mother warns that her son comes apart too" {
  tab = open_tab("/")
  go_to(tab, "People")
  tab.click("Guðrún Ólafsdóttir (b. c. 1728)")
  tab.click(
    "Unmerge Guðrún Ólafsdóttir (Farm census, 1762) and Guðrún Ólafsdóttir (General census, 1801)"
  )
  expect tab.is_visible(
    "This also undoes a merger of Einar Jónsson (b. c. 1752), who would otherwise have two birth mothers."
  )
  tab.click(css(".confirm button", text: "Unmerge"))
  tab.click("Einar Jónsson (b. c. 1752)")
  expect tab.texts(css(".chapters figcaption"))
    == ["Farm census, 1762", "Parish book, baptisms, 1781", "Parish book, burials, 1784"]
}

test "one mention can be taken out of a person" {
  tab = open_tab("/")
  open_mention(tab, "Parish book, burials, 1784", "Einar")
  tab.click("Not this person")
  expect tab.texts(css(".mention.unresolved")) == ["Guðrún", "Einar"]
  expect tab.texts(css(".choice .verdict")) == ["Fair match"]
    and not tab.is_visible("Not this person")
}

test "deleting an extract takes its people with it" {
  tab = open_tab("/")
  tab.click("Parish book, arrivals, 1803")
  tab.click("Delete this extract")
  tab.click("Delete")
  expect tab.texts(css("[role=tab]")) == ["Records 6", "Matches 3", "People 5", "Unresolved 7"]
}
