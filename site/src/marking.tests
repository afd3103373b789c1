// Pasting an extract, and marking its people and what it says of them.
import test_tabs { css, open_tab }
import ./driver { open_empty_farm, paste, paste_marked, state, word }

with test_tabs

test "a pasted extract is shelved by its year, and is there after a reload" {
  tab = open_tab("/")
  paste(tab, "Tax roll", "1790", "Jón Pálsson owes a lamb to his sister.")
  expect tab.texts(css(".leaf h2")) == ["Tax roll, 1790"]
  expect tab.texts(css(".word.spot")) == ["Jón", "Pálsson", "his", "sister"]
  tab.reload()
  expect tab.texts(css(".shelf .year"))
    == ["1762", "1781", "1784", "1790", "1801", "1803", "1809", "1816"]
}

test "an extract needs a source and a text, and a year only if it has one" {
  tab = open_tab("/")
  tab.click("Paste an extract")
  tab.type("Text", "Jón")
  expect tab.is_disabled("Save extract")
  tab.type("Source", "A loose leaf")
  tab.type("Year", "18o1")
  tab.click("Save extract")
  expect tab.count(css(".shelf .year")) == 7
  tab.type("Year", "")
  tab.click("Save extract")
  expect tab.texts(css(".shelf .year")).last() == "n.d."
}

test "a name is marked in the nominative, and its namesake stays a different person" {
  tab = open_tab("/")
  paste(tab, "Deed", "1700", "Sold to Oddi Pálssyni by Oddur Pálsson.")
  tab.click(word("Oddi"))
  expect tab.texts(css(".margin h2")) == ["“Oddi Pálssyni”"]
  expect tab.value("Name in the nominative") == "Oddur Pálsson"
  tab.click("Mark as a mention")
  expect tab.texts(css(".mention")) == ["Oddi Pálssyni"]
    and tab.count(css(".mention.unresolved")) == 0
  tab.click("Mark 1 name")
  expect tab.texts(css(".mention.unresolved")) == ["Oddi Pálssyni", "Oddur Pálsson"]
}

test "words are selected by a drag, by the keys and by the buttons" {
  tab = open_tab("/")
  paste(tab, "Letter", "1700", "Then the old widow came home.")
  tab.drag(word("widow"), word("the"))
  expect tab.texts(css(".word.selected")) == ["the", "old", "widow"]
  tab.hover(word("home"))
  expect tab.texts(css(".word.selected")) == ["the", "old", "widow"]

  tab.press_in(css("#text"), "right")
  tab.press_in(css("#text"), "shift+right")
  expect tab.texts(css(".word.selected")) == ["came", "home"]
    and tab.is_disabled("Add the word after")
  tab.click("Add the word before")
  expect tab.texts(css(".word.selected")) == ["widow", "came", "home"]
  tab.press("escape")
  expect tab.count(css(".selected")) == 0
}

test "a drag that leaves the text is over" {
  tab = open_tab("/")
  paste(tab, "Letter", "1700", "Then the old widow came home.")
  tab.drag(word("old"), css("h1"))
  tab.hover(word("home"))
  expect not tab.texts(css(".word.selected")).has("home")
}

test "an age is offered from the line, and a statement that can't be read is explained" {
  tab = open_tab("/")
  tab.click("Manntal, Hóll, 1816")
  tab.click("Mark 4 names")
  tab.click(word("Kristín Pálsdóttir"))
  tab.click("Add")
  tab.type("Kind of statement", "Lives at")
  tab.click("Add")
  state(tab, "Died in", "18l6")
  expect tab.is_visible("Give a year from 800 to 2200.")
  expect tab.texts(css(".facts li")) == ["Aged 31", "Lives at Hóll"]
  tab.click("Remove: Aged 31")
  expect tab.texts(css(".facts li")) == ["Lives at Hóll"]
}

test "Remove takes away just the fact beside it" {
  (gone, left) = each(("Lives at Hóll", "Aged 12"), ("Aged 12", "Lives at Hóll"))
  tab = open_empty_farm()
  paste_marked(tab, "Deed", "1800", "Ari, son of Helgi and of Guðrún")
  tab.click(word("Ari"))
  state(tab, "Age", "12")
  state(tab, "Lives at", "Hóll")
  tab.click("Remove: {gone}")
  expect tab.texts(css(".facts li")) == [left]
}

test "Escape asks before it throws a transcription away" {
  tab = open_tab("/")
  tab.click("Paste an extract")
  tab.type("Text", "An hour's work")
  tab.press("escape")
  tab.click("Keep typing")
  expect tab.value("Text") == "An hour's work"
  tab.press("escape")
  tab.click("Discard")
  expect tab.count(css("dialog")) == 0
}

test "the browser asks before a reload throws a transcription away" {
  tab = open_tab("/")
  tab.click("Paste an extract")
  tab.type("Text", "An hour's work")
  tab.reload()
  expect tab.browser_messages() == ["Leave site?"]
}

test "leaving an extract's form asks first just when some field has been changed" {
  opener = each("Paste an extract", "Correct this extract")
  field = each("", "Source", "Year", "Text")
  tab = open_tab("/")
  tab.click(opener)
  if field != "" { tab.type(field, "1700") }
  tab.press("escape")
  expect tab.is_visible("Keep typing") == (field != "")
  tab.reload()
  expect tab.browser_messages().has("Leave site?") == (field != "")
}
