// The page asks where a mark goes when a correction adds or removes a namesake beside it.
import test_tabs { BrowserTab, css, open_tab }
import ./driver { correct_text, open_empty_farm, paste_marked, state, word }

with test_tabs

const farmer = "Jón Jónsson, 45, farmer"

fn open_lone_farmer() -> BrowserTab {
  tab = open_empty_farm()
  paste_marked(tab, "Census", "1801", farmer)
  tab.click(word("Jón Jónsson"))
  state(tab, "Age", "45")
  tab
}

test "a namesake who is added on a mark's line is asked about, and declining changes nothing" {
  text = each("{farmer}, and Jón Jónsson, 12", "Jón Jónsson, 12, and {farmer}")
  is_escaped = each(false, true)
  tab = open_lone_farmer()
  saved = tab.stored(:unsent, "records")
  correct_text(tab, text)
  expect tab.stored(:unsent, "records") == saved
  expect tab.texts(css("dialog blockquote")) == [farmer, text]

  if is_escaped { tab.press("escape") } else { tab.click("Keep typing") }
  expect tab.count(css("dialog")) == 1 and tab.value("Text") == text
  expect tab.stored(:unsent, "records") == saved and tab.texts(css("#text")) == [farmer]
}

test "if the historian agrees, it's saved as it was shown" {
  tab = open_lone_farmer()
  correct_text(tab, "{farmer}, and Jón Jónsson, 12")
  expect tab.texts(css("dialog mark")) == ["Jón Jónsson", "Jón Jónsson"]
  tab.click("Save as shown")
  expect tab.count(css("dialog")) == 0
  tab.reload()
  expect tab.texts(css("#text .word"))
    == ["Jón Jónsson", "45", "farmer", "and", "Jón", "Jónsson", "12"]
  tab.click(word("Jón Jónsson"))
  expect tab.texts(css(".facts li")) == ["Aged 45"]
}

test "a namesake on a line of his own is saved unasked, and the lines can then be joined" {
  tab = open_lone_farmer()
  for joint in ["\n", ", and "] {
    correct_text(tab, "Jón Jónsson, 12{joint}{farmer}")
    expect tab.count(css("dialog")) == 0
    expect tab.texts(css("#text .word")).filter(it => it != "and")
      == ["Jón", "Jónsson", "12", "Jón Jónsson", "45", "farmer"]
  }
}

test "a correction that's refused isn't asked about" {
  tab = open_empty_farm()
  paste_marked(tab, "Census", "1801", "{farmer}\nUna, 40")
  correct_text(tab, "{farmer}, and Jón Jónsson, 12")
  expect tab.count(css("dialog")) == 1
  expect tab.has_text(css("dialog .alert"), "would lose the mark on “Una”")
}

test "it asks again if another tab has meanwhile marked more than was shown" {
  other = open_lone_farmer()
  other.click(word("farmer"))
  tab = open_tab("/")
  correct_text(tab, "{farmer}, and Jón Jónsson, 12, no farmer")
  other.click("Mark as a mention")
  saved = tab.stored(:unsent, "records")
  tab.click("Save as shown")
  expect tab.stored(:unsent, "records") == saved
  expect tab.texts(css("dialog mark")) == ["Jón Jónsson", "farmer", "Jón Jónsson", "farmer"]
  tab.click("Save as shown")
  expect other.texts(css("#text")) == ["{farmer}, and Jón Jónsson, 12, no farmer"]
}

test "agreeing doesn't undo a correction that another tab made meanwhile" {
  other = open_lone_farmer()
  tab = open_tab("/")
  correct_text(tab, "{farmer}, and Jón Jónsson, 12")
  correct_text(other, "{farmer} at Hóll")
  tab.click("Save as shown")
  expect other.texts(css("#text")) == ["{farmer} at Hóll"]
  expect tab.has_text(css("dialog .alert"), "another tab")
}
