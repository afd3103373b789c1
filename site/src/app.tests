import test_tabs { css, open_tab }
import ./driver { paste }

with test_tabs

test "a pasted extract is shelved by its year, and is there after a reload" {
  tab = open_tab("/")
  paste(tab, "Tax roll", "1790", "Jón Pálsson owes a lamb to his sister.")
  expect tab.texts(css(".leaf h2")) == ["Tax roll, 1790"]
  expect tab.texts(css(".word.spot")) == ["Jón", "Pálsson", "his", "sister"]
  tab.reload()
  expect tab.texts(css(".shelf .year"))
    == ["1762", "1781", "1784", "1790", "1801", "1803", "1809", "1816"]
}

test "an extract needs a source and a text, and a year only if it has one" {
  tab = open_tab("/")
  tab.click("Paste an extract")
  tab.type("Text", "Jón")
  expect tab.is_disabled("Save extract")
  tab.type("Source", "A loose leaf")
  tab.type("Year", "18o1")
  tab.click("Save extract")
  expect tab.count(css(".shelf .year")) == 7
  tab.type("Year", "")
  tab.click("Save extract")
  expect tab.texts(css(".shelf .year")).last() == "n.d."
}
