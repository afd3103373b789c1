// The page asks before a correction changes the words under a person's mark.
import test_tabs { BrowserTab, css }
import ./driver {
  correct_text, open_empty_farm, open_household, save_household, saved_records, word,
}

with test_tabs

const farmer = "Jón Einarsson, bóndi, 40"
const misspelled = "Gudrun Jónsdóttir, dóttir hans, 10\nPall Jónsson, sonur hans, 8"
const mended = "Guðrún Jónsdóttir, dóttir hans, 10\nPáll Jónsson, sonur hans, 8"
const skipped = "Þóra Jónsdóttir, dóttir hans, 12"

fn open_misspelled() -> BrowserTab {
  tab = open_empty_farm()
  open_household(tab, "Manntal", "1835", "{farmer}\n{misspelled}")
  save_household(tab, "Hóll")
  tab
}

test "a mark that would pass to a sister is shown first, and declining changes nothing" {
  tab = open_misspelled()
  saved = saved_records(tab)
  correct_text(tab, "{farmer}\n{skipped}\n{mended}")
  expect tab.texts(css("dialog mark"))
    == ["Gudrun Jónsdóttir", "Pall Jónsson", "Þóra Jónsdóttir", "Páll Jónsson"]
  tab.click("Keep typing")
  expect saved_records(tab) == saved and tab.value("Text") == "{farmer}\n{skipped}\n{mended}"
}

test "a respelling is saved once it's agreed to, and a skipped line then goes in unasked" {
  tab = open_misspelled()
  correct_text(tab, "{farmer}\n{mended}")
  expect tab.texts(css("dialog mark"))
    == ["Gudrun Jónsdóttir", "Pall Jónsson", "Guðrún Jónsdóttir", "Páll Jónsson"]
  tab.click("Save as shown")

  correct_text(tab, "{farmer}\n{skipped}\n{mended}")
  expect tab.count(css("dialog")) == 0
  expect tab.texts(css("#text .mention")) == ["Jón Einarsson", "Guðrún Jónsdóttir", "Páll Jónsson"]
  tab.click(word("Guðrún Jónsdóttir"))
  expect tab.texts(css(".facts li")) == ["Aged 10", "Lives at Hóll"]
}

test "an age or a kin phrase is corrected unasked" {
  text = each(misspelled.replace("10", "11"), misspelled.replace("sonur", "son"))
  tab = open_misspelled()
  correct_text(tab, "{farmer}\n{text}")
  expect tab.count(css("dialog")) == 0 and saved_records(tab).extracts[0].text == "{farmer}\n{text}"
}
