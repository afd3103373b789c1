// Linking the phrases that state kinship.
import test_tabs { BrowserTab, css, open_tab }
import ./driver {
  copied_summary, guess, link, merge_with, open_empty_farm, paste_marked, tie_field, ties, word,
}
import ./reading/words { find_words }

with test_tabs

test "the phrases of an Icelandic census are linked, and “their son” gets both parents" {
  tab = open_tab("/")
  tab.click("Manntal, Hóll, 1816")
  tab.click("Mark 4 names")
  for kin in ["kona", "sonur", "sonur", "móðir"] {
    if not tab.is_visible("Link them") { tab.click(word(kin)) }
    tab.click("Link them")
  }

  expect ties(tab) == [
    "Kristín Pálsdóttir is the wife of Jón Einarsson",
    "Jón Einarsson is the father of Einar Jónsson",
    "Kristín Pálsdóttir is the mother of Einar Jónsson",
    "Sigríður Bjarnadóttir is the mother of Jón Einarsson",
  ]
  tab.click("Remove: Kristín Pálsdóttir is the wife of Jón Einarsson")
  expect ties(tab).size == 3
}

test "a parent of unknown sex has to be called a mother or a father" {
  tab = open_tab("/")
  paste_marked(tab, "Deed", "1700", "Jón, child of Kolur", names: 1)
  tab.click(word("child"))
  expect tab.is_visible("Mark both of the people first. Then this phrase can link them.")
  tab.click(word("Kolur"))
  tab.click("Mark as a mention")
  tab.click(word("child"))
  expect tab.is_disabled("Link them")
  tab.type("who is their", "father")
  tab.click("Link them")
  expect ties(tab) == ["Kolur is the father of Jón"]
}

test "a tie that gives someone a second mother is refused, with both passages" {
  tab = open_tab("/")
  paste_marked(tab, "Deed", "1700", "Jón, son of Helga\nÞóra, his mother", names: 3)
  link(tab, "son")
  link(tab, "mother")
  expect tab.texts(css(".conflict h4")) == ["Refused: Jón would have two birth mothers."]
  expect tab.texts(css(".conflict mark")) == ["Jón", "son of", "Helga", "Jón", "Þóra", "his mother"]
  tab.type("is the", "foster or stepparent")
  expect tab.count(css(".conflict")) == 0
  tab.click("Link them")
  expect ties(tab) == ["Helga is the mother of Jón", "Þóra is the foster mother of Jón"]
}

test "Remove takes away just the tie beside it" {
  (gone, left) = each(
    ("Guðrún is the mother of Ari", "Helgi is the father of Ari"),
    ("Helgi is the father of Ari", "Guðrún is the mother of Ari"),
  )

  list = each(".stated", "#margin")
  tab = open_empty_farm()
  paste_marked(tab, "Deed", "1800", "Ari, son of Helgi and of Guðrún")
  link(tab, "son")
  tab.click("Link someone else by this phrase")
  tab.type(tie_field(3), "Guðrún")
  tab.click("Link them")
  tab.click(css("{list} button[aria-label='Remove: {gone}']"))
  expect ties(tab) == [left]
}

// The form for a tie is filled in where the words are clear, and leaves the rest to the historian.

fn guess_at(tab: BrowserTab, clicked: Str) -> Text {
  tab.click(word(clicked))
  guess(tab)
}

test "a bare kin word doesn't take the person on the next line" {
  census = """
    Jón Einarsson, bóndi
    Helga Jónsdóttir, dóttir bónda
    Ari Árnason, tökubarn
    Þóra Oddsdóttir, widow
    Páll Bjarnason, vinnumaður
    """
  tab = open_empty_farm()
  paste_marked(tab, "Census", "1801", census, names: 5)
  expect guess_at(tab, "tökubarn") == "Ari Árnason / foster or stepchild / –"
  expect guess_at(tab, "widow") == "Þóra Oddsdóttir / wife / –"
  tab.click(word("bóndi"))
  tab.click("A family tie")
  expect guess(tab) == "Jón Einarsson / – / –"
  tab.type("is the", "husband")
  expect guess(tab) == "Jón Einarsson / husband / –"

  expect guess_at(tab, "dóttir") == "Helga Jónsdóttir / daughter / –"
  tab.type("of", "Jón Einarsson")
  tab.click("Link them")
  expect ties(tab) == ["Jón Einarsson is the father of Helga Jónsdóttir"]
}

test "the parents at a baptism aren't taken for the baby's children" {
  (text, father, mother) = each(
    ("Baptized Ari. Father Jón Einarsson, mother Guðrún Pálsdóttir.", "Father", "mother"),
    ("Ari, skírður. Faðir: Jón Einarsson. Móðir Guðrún Pálsdóttir.", "Faðir", "Móðir"),
  )

  tab = open_empty_farm()
  paste_marked(tab, "Baptisms", "1801", text, names: 3)
  expect guess_at(tab, father) == "Jón Einarsson / father / –"
  expect guess_at(tab, mother) == "Guðrún Pálsdóttir / mother / –"
}

test "a man's daughter isn't taken for his mother" {
  tab = open_empty_farm()
  paste_marked(tab, "Baptisms", "1801", "Jón Einarsson's daughter Helga was confirmed.", names: 2)
  expect guess_at(tab, "daughter") == "Helga / daughter / –"
}

test "a pronoun, “of” or a declined name makes a phrase ready to link" {
  deed = """
    Jón Einarsson sold a field with the consent of his wife Guðrún.
    Ari, son of Jón.
    Helga, dóttir Guðrúnar.
    """
  tab = open_empty_farm()
  paste_marked(tab, "Deed", "1801", deed, names: 6)
  for kin in ["wife", "son", "dóttir"] { link(tab, kin) }
  expect ties(tab) == [
    "Guðrún is the wife of Jón Einarsson",
    "Jón is the father of Ari",
    "Guðrún is the mother of Helga",
  ]
}

// The household of Jón, with Ari described by these words.
fn open_with_ari(words: Str) -> BrowserTab {
  census = "Jón Einarsson, farmer\nAri Pálsson, {words}\nPáll Bjarnason, farmhand"
  tab = open_empty_farm()
  paste_marked(tab, "Census", "1801", census, names: 3)
  tab
}

test "his wife's son isn't taken for his wife" {
  (words, wife, son, first, last) = each(
    ("his wife's son", "wife", "son", "his", "son"),
    ("his wife’s son", "wife", "son", "his", "son"),
    ("son of his wife", "wife", "son", "son", "wife"),
    ("sonur konu hans", "konu", "sonur", "sonur", "hans"),
  )

  tab = open_with_ari(words)
  expect guess_at(tab, wife) == "– / wife / –"
  expect guess_at(tab, son) == "Ari Pálsson / son / –"

  tab.drag(word(first), word(last))
  expect tab.texts(css(".margin h2")) == ["“{words}”"]
  expect guess(tab) == if first == "his" { "– / wife / –" } else { "– / son / –" }

  // The historian can still say what the words come to.
  tab.type("This person", "Ari Pálsson")
  tab.type("is the", "foster or stepchild")
  tab.type(tie_field(3), "Jón Einarsson")
  tab.click("Link them")
  expect ties(tab) == ["Jón Einarsson is the foster father of Ari Pálsson"]
}

test "his brother's daughter isn't taken for his sister" {
  tab = open_empty_farm()
  paste_marked(
    tab,
    "Census",
    "1801",
    "Jón Einarsson, farmer\nHelga Pálsdóttir, his brother's daughter",
    names: 2,
  )
  expect guess_at(tab, "brother") == "– / brother / –"
}

test "a step-son is fostered, even if only “son” is selected" {
  tab = open_empty_farm()
  paste_marked(tab, "Census", "1801", "Jón Einarsson, farmer\nAri Pálsson, his step-son", names: 2)
  expect guess_at(tab, "son") == "Ari Pálsson / foster or stepchild / Jón Einarsson"

  // A second click narrows the phrase to the one word.
  expect guess_at(tab, "son") == "Ari Pálsson / foster or stepchild / –"
  expect tab.texts(css(".margin h2")) == ["“son”"]

  link(tab, "step")
  expect ties(tab) == ["Jón Einarsson is the foster father of Ari Pálsson"]
}

test "a mother isn't taken for a man whose name is like hers" {
  (text, mother) = each(
    ("Ari, sonur Halldóru", "Halldóra"),
    ("Ari, sonur Ólafar", "Ólöf"),
    ("Ari, son of Guðný", "Guðný"),
    ("Ari, son of Guðrún Stephensen", "Guðrún Stephensen"),
  )

  tab = open_empty_farm()
  paste_marked(tab, "Baptisms", "1801", text, names: 2)
  link(tab, if text.contains("sonur") { "sonur" } else { "son" })
  expect ties(tab) == ["{mother} is the mother of Ari"]
}

// The page has no ties for in-laws, grandparents or godparents.

fn open_in_laws() -> BrowserTab {
  tab = open_empty_farm()
  paste_marked(
    tab,
    "Census",
    "1801",
    """
      Jón Einarsson, farmer
      Þóra Jónsdóttir, his mother-in-law
      Oddur Árnason, his Son in law
      Björg Oddsdóttir, his grand-daughter
      Sigríður Bjarnadóttir, his mother
      """,
    names: 5,
  )
  tab
}

test "in-laws and grandchildren have no dotted line, and the real mother is linked" {
  tab = open_in_laws()
  expect tab.texts(css(".word.spot")) == ["his", "his", "his", "his", "mother"]
  tab.click(css(".word:last-child"))
  expect tab.texts(css(".margin h2")) == ["“his mother”"]
  tab.click("Link them")
  expect ties(tab) == ["Sigríður Bjarnadóttir is the mother of Jón Einarsson"]
}

test "the relation has to be chosen for an in-law, in whole or in part, and for an unknown word" {
  (after, phrase) = each(
    ("Þóra Jónsdóttir", "his mother-in-law"),
    ("Þóra Jónsdóttir", "his mother"),
    ("Jón Einarsson", "farmer"),
  )

  tab = open_in_laws()
  tab.click(word(after))
  tab.press_in(css("#text"), "right")
  for _ in 1..find_words(phrase).size { tab.click("Add the word after") }
  expect tab.texts(css(".margin h2")) == ["“{phrase}”"]
  tab.click("A family tie")
  expect tab.value("is the") == "" and tab.is_disabled("Link them")

  // The historian's own choice is taken, and kept. With no pronoun, she has to choose whose it is.
  tab.type("is the", "foster or stepparent")
  if phrase == "farmer" { tab.type("of", "Þóra Jónsdóttir") }
  tab.click("Link them")
  tab.reload()
  expect ties(tab).map(it => it.contains(" is the foster ")) == [true]
}

test "a son in lawful marriage is a son, and a step-son is fostered" {
  tab = open_empty_farm()
  paste_marked(
    tab,
    "Deed",
    "1790",
    """
      Helga Pálsdóttir, householder
      Ari Jónsson, her son in lawful marriage
      Páll Árnason, her step-son
      """,
    names: 3,
  )
  tab.click(word("Ari Jónsson"))
  for _ in 0..2 { tab.press_in(css("#text"), "right") }
  tab.click("Add the word before")
  tab.click("Link them")
  link(tab, "step")
  expect ties(tab) == [
    "Helga Pálsdóttir is the mother of Ari Jónsson",
    "Helga Pálsdóttir is the foster mother of Páll Árnason",
  ]
}

// A foster or step sibling has a tie of their own.

// The household of Jón, with Helga described by these words.
fn open_with_helga(words: Str) -> BrowserTab {
  tab = open_empty_farm()
  paste_marked(tab, "Census", "1801", "Jón Einarsson, farmer\nHelga Pálsdóttir, {words}")
  tab
}

test "a foster sister is guessed and told as one" {
  (words, clicked) = each(
    ("his foster sister", "sister"),
    ("his step-sister", "sister"),
    ("fóstursystir hans", "fóstursystir"),
  )

  tab = open_with_helga(words)
  tab.click(word(clicked))
  expect guess(tab) == "Helga Pálsdóttir / foster or step sibling / Jón Einarsson"
  tab.click("Link them")
  tab.reload()
  expect copied_summary(tab, "Helga Pálsdóttir (seen 1801)")
    == "Helga Pálsdóttir was the foster or step sister of Jón Einarsson. [1]"
  expect copied_summary(tab, "Jón Einarsson (seen 1801)")
    == "Jón Einarsson was the foster or step brother of Helga Pálsdóttir. [1]"
}

test "a man can marry his foster sister, with no doubt or warning" {
  tab = open_with_helga("his foster sister")
  link(tab, "sister")
  paste_marked(tab, "Census", "1816", "Jón Einarsson, farmer\nHelga Pálsdóttir, his wife")
  link(tab, "wife")
  tab.click(word("Jón Einarsson"))
  merge_with(tab, "Jón Einarsson (seen 1801)")

  tab.click(word("Helga Pálsdóttir"))
  tab.click("Compare with Helga Pálsdóttir (seen 1801)")
  expect tab.texts(css("dialog .verdict")) == ["No evidence yet"] and tab.count(css(".doubt")) == 0
  tab.type("Your reason", "They grew up on one farm")
  tab.click("Merge them")
  expect tab.count(css(".mention.unresolved")) == 0 and tab.count(css(".second-look")) == 0
  tab.click(word("Jón Einarsson"))
  expect tab.count(css(".second-look")) == 0
}

test "the chart has foster siblings beside the others, and the story just after them" {
  tab = open_empty_farm()
  paste_marked(
    tab,
    "Will",
    "1700",
    "Helga\nPáll, her husband\nAri, her step-brother\nUna, her sister",
  )
  for kin in ["husband", "brother", "sister"] { link(tab, kin) }
  expect copied_summary(tab, "Helga (seen 1700)")
    == "Helga was the sister of Una. [1] She was the foster or step sister of Ari. [1] She was married to Páll. [1]"
  expect tab.texts(css(".beside:first-child small")) == ["sister", "foster or step brother"]
}
