// A foster or step sibling has a tie of their own.
import test_tabs { BrowserTab, css }
import ./driver { copied_summary, guess, link, merge_with, open_empty_farm, paste_marked, word }

with test_tabs

// The household of Jón, with Helga described by these words.
fn open_with_helga(words: Str) -> BrowserTab {
  tab = open_empty_farm()
  paste_marked(tab, "Census", "1801", "Jón Einarsson, farmer\nHelga Pálsdóttir, {words}")
  tab
}

test "a foster sister is guessed and told as one" {
  (words, clicked) = each(
    ("his foster sister", "sister"),
    ("his step-sister", "sister"),
    ("fóstursystir hans", "fóstursystir"),
  )

  tab = open_with_helga(words)
  tab.click(word(clicked))
  expect guess(tab) == "Helga Pálsdóttir / foster or step sibling / Jón Einarsson"
  tab.click("Link them")
  tab.reload()
  expect copied_summary(tab, "Helga Pálsdóttir (seen 1801)")
    == "Helga Pálsdóttir was the foster or step sister of Jón Einarsson. [1]"
  expect copied_summary(tab, "Jón Einarsson (seen 1801)")
    == "Jón Einarsson was the foster or step brother of Helga Pálsdóttir. [1]"
}

test "a man can marry his foster sister, with no doubt or warning" {
  tab = open_with_helga("his foster sister")
  link(tab, "sister")
  paste_marked(tab, "Census", "1816", "Jón Einarsson, farmer\nHelga Pálsdóttir, his wife")
  link(tab, "wife")
  tab.click(word("Jón Einarsson"))
  merge_with(tab, "Jón Einarsson (seen 1801)")

  tab.click(word("Helga Pálsdóttir"))
  tab.click("Compare with Helga Pálsdóttir (seen 1801)")
  expect tab.texts(css("dialog .verdict")) == ["No evidence yet"] and tab.count(css(".doubt")) == 0
  tab.type("Your reason", "They grew up on one farm")
  tab.click("Merge them")
  expect tab.count(css(".mention.unresolved")) == 0 and tab.count(css(".second-look")) == 0
  tab.click(word("Jón Einarsson"))
  expect tab.count(css(".second-look")) == 0
}

test "the chart has foster siblings beside the others, and the story just after them" {
  tab = open_empty_farm()
  paste_marked(
    tab,
    "Will",
    "1700",
    "Helga\nPáll, her husband\nAri, her step-brother\nUna, her sister",
  )
  for kin in ["husband", "brother", "sister"] { link(tab, kin) }
  expect copied_summary(tab, "Helga (seen 1700)")
    == "Helga was the sister of Una. [1] She was the foster or step sister of Ari. [1] She was married to Páll. [1]"
  expect tab.texts(css(".beside:first-child small")) == ["sister", "foster or step brother"]
}
