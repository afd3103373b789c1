// The page asks where a mark goes when a correction adds or removes a namesake beside it.
import test_tabs { BrowserTab, css }
import ./driver { correct_text, open_empty_farm, paste_marked, state, word }

with test_tabs

const farmer = "Jón Jónsson, 45, farmer"

fn open_census() -> BrowserTab {
  tab = open_empty_farm()
  paste_marked(tab, "Census", "1801", farmer)
  tab.click(word("Jón Jónsson"))
  state(tab, "Age", "45")
  tab
}

test "a namesake who is added on a mark's line is asked about, and declining changes nothing" {
  text = each("{farmer}, and Jón Jónsson, 12", "Jón Jónsson, 12, and {farmer}")
  is_escaped = each(false, true)
  tab = open_census()
  saved = tab.stored(:unsent, "records")
  correct_text(tab, text)
  expect tab.stored(:unsent, "records") == saved
  expect tab.texts(css("dialog blockquote")) == [farmer, text]

  if is_escaped { tab.press("escape") } else { tab.click("Keep typing") }
  expect tab.count(css("dialog")) == 1 and tab.value("Text") == text
  expect tab.stored(:unsent, "records") == saved and tab.texts(css("#text")) == [farmer]
}

test "if the historian agrees, it's saved as it was shown" {
  tab = open_census()
  correct_text(tab, "{farmer}, and Jón Jónsson, 12")
  expect tab.texts(css("dialog mark")) == ["Jón Jónsson", "Jón Jónsson"]
  tab.click("Save as shown")
  expect tab.count(css("dialog")) == 0
  tab.reload()
  expect tab.texts(css("#text .word"))
    == ["Jón Jónsson", "45", "farmer", "and", "Jón", "Jónsson", "12"]
  tab.click(word("Jón Jónsson"))
  expect tab.texts(css(".facts li")) == ["Aged 45"]
}

test "a namesake on a line of his own is saved unasked, and the lines can then be joined" {
  tab = open_census()
  for joint in ["\n", ", and "] {
    correct_text(tab, "Jón Jónsson, 12{joint}{farmer}")
    expect tab.count(css("dialog")) == 0
    expect tab.texts(css("#text .word")).filter(it => it != "and")
      == ["Jón", "Jónsson", "12", "Jón Jónsson", "45", "farmer"]
  }
}
