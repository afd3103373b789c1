import test_tabs { BrowserTab, css, open_tab }
import ./driver { link, open_empty_farm, paste, paste_marked, state, tie_field, ties, word }
import ./reading/words { find_words }

with test_tabs

test "a pasted extract is shelved by its year, and is there after a reload" {
  tab = open_tab("/")
  paste(tab, "Tax roll", "1790", "Jón Pálsson owes a lamb to his sister.")
  expect tab.texts(css(".leaf h2")) == ["Tax roll, 1790"]
  expect tab.texts(css(".word.spot")) == ["Jón", "Pálsson", "his", "sister"]
  tab.reload()
  expect tab.texts(css(".shelf .year"))
    == ["1762", "1781", "1784", "1790", "1801", "1803", "1809", "1816"]
}

test "an extract needs a source and a text, and a year only if it has one" {
  tab = open_tab("/")
  tab.click("Paste an extract")
  tab.type("Text", "Jón")
  expect tab.is_disabled("Save extract")
  tab.type("Source", "A loose leaf")
  tab.type("Year", "18o1")
  tab.click("Save extract")
  expect tab.count(css(".shelf .year")) == 7
  tab.type("Year", "")
  tab.click("Save extract")
  expect tab.texts(css(".shelf .year")).last() == "n.d."
}

test "a name is marked in the nominative, and its namesake stays a different person" {
  tab = open_tab("/")
  paste(tab, "Deed", "1700", "Sold to Oddi Pálssyni by Oddur Pálsson.")
  tab.click(word("Oddi"))
  expect tab.texts(css(".margin h2")) == ["“Oddi Pálssyni”"]
  expect tab.value("Name in the nominative") == "Oddur Pálsson"
  tab.click("Mark as a mention")
  expect tab.texts(css(".mention")) == ["Oddi Pálssyni"]
    and tab.count(css(".mention.unresolved")) == 0
  tab.click("Mark 1 name")
  expect tab.texts(css(".mention.unresolved")) == ["Oddi Pálssyni", "Oddur Pálsson"]
}

test "words are selected by a drag, by the keys and by the buttons" {
  tab = open_tab("/")
  paste(tab, "Letter", "1700", "Then the old widow came home.")
  tab.drag(word("widow"), word("the"))
  expect tab.texts(css(".word.selected")) == ["the", "old", "widow"]
  tab.hover(word("home"))
  expect tab.texts(css(".word.selected")) == ["the", "old", "widow"]

  tab.press_in(css("#text"), "right")
  tab.press_in(css("#text"), "shift+right")
  expect tab.texts(css(".word.selected")) == ["came", "home"]
    and tab.is_disabled("Add the word after")
  tab.click("Add the word before")
  expect tab.texts(css(".word.selected")) == ["widow", "came", "home"]
  tab.press("escape")
  expect tab.count(css(".selected")) == 0
}

test "a drag that leaves the text is over" {
  tab = open_tab("/")
  paste(tab, "Letter", "1700", "Then the old widow came home.")
  tab.drag(word("old"), css("h1"))
  tab.hover(word("home"))
  expect not tab.texts(css(".word.selected")).has("home")
}

test "the phrases of an Icelandic census are linked, and “their son” gets both parents" {
  tab = open_tab("/")
  tab.click("Manntal, Hóll, 1816")
  tab.click("Mark 4 names")
  for kin in ["kona", "sonur", "sonur", "móðir"] {
    if not tab.is_visible("Link them") { tab.click(word(kin)) }
    tab.click("Link them")
  }

  expect ties(tab) == [
    "Kristín Pálsdóttir is the wife of Jón Einarsson",
    "Jón Einarsson is the father of Einar Jónsson",
    "Kristín Pálsdóttir is the mother of Einar Jónsson",
    "Sigríður Bjarnadóttir is the mother of Jón Einarsson",
  ]
  tab.click("Remove: Kristín Pálsdóttir is the wife of Jón Einarsson")
  expect ties(tab).size == 3
}

test "a parent of unknown sex has to be called a mother or a father" {
  tab = open_tab("/")
  paste_marked(tab, "Deed", "1700", "Jón, child of Kolur", names: 1)
  tab.click(word("child"))
  expect tab.is_visible("Mark both of the people first. Then this phrase can link them.")
  tab.click(word("Kolur"))
  tab.click("Mark as a mention")
  tab.click(word("child"))
  expect tab.is_disabled("Link them")
  tab.type("who is their", "father")
  tab.click("Link them")
  expect ties(tab) == ["Kolur is the father of Jón"]
}

test "a tie that gives someone a second mother is refused, with both passages" {
  tab = open_tab("/")
  paste_marked(tab, "Deed", "1700", "Jón, son of Helga\nÞóra, his mother", names: 3)
  link(tab, "son")
  link(tab, "mother")
  expect tab.texts(css(".conflict h4")) == ["Refused: Jón would have two birth mothers."]
  expect tab.texts(css(".conflict mark")) == ["Jón", "son of", "Helga", "Jón", "Þóra", "his mother"]
  tab.type("is the", "foster or stepparent")
  expect tab.count(css(".conflict")) == 0
  tab.click("Link them")
  expect ties(tab) == ["Helga is the mother of Jón", "Þóra is the foster mother of Jón"]
}

fn open_in_laws() -> BrowserTab {
  tab = open_empty_farm()
  paste_marked(
    tab,
    "Census",
    "1801",
    """
      Jón Einarsson, farmer
      Þóra Jónsdóttir, his mother-in-law
      Oddur Árnason, his Son in law
      Björg Oddsdóttir, his grand-daughter
      Sigríður Bjarnadóttir, his mother
      """,
    names: 5,
  )
  tab
}

test "in-laws and grandchildren have no dotted line, and the real mother is linked" {
  tab = open_in_laws()
  expect tab.texts(css(".word.spot")) == ["his", "his", "his", "his", "mother"]
  tab.click(css(".word:last-child"))
  expect tab.texts(css(".margin h2")) == ["“his mother”"]
  tab.click("Link them")
  expect ties(tab) == ["Sigríður Bjarnadóttir is the mother of Jón Einarsson"]
}

test "the relation has to be chosen for an in-law, in whole or in part, and for an unknown word" {
  (after, phrase) = each(
    ("Þóra Jónsdóttir", "his mother-in-law"),
    ("Þóra Jónsdóttir", "his mother"),
    ("Jón Einarsson", "farmer"),
  )

  tab = open_in_laws()
  tab.click(word(after))
  tab.press_in(css("#text"), "right")
  for _ in 1..find_words(phrase).size { tab.click("Add the word after") }
  expect tab.texts(css(".margin h2")) == ["“{phrase}”"]
  tab.click("A family tie")
  expect tab.value("is the") == "" and tab.is_disabled("Link them")

  // The historian's own choice is taken, and kept. With no pronoun, she has to choose whose it is.
  tab.type("is the", "foster or stepparent")
  if phrase == "farmer" { tab.type("of", "Þóra Jónsdóttir") }
  tab.click("Link them")
  tab.reload()
  expect ties(tab).map(it => it.contains(" is the foster ")) == [true]
}

test "a son in lawful marriage is a son, and a step-son is fostered" {
  tab = open_empty_farm()
  paste_marked(
    tab,
    "Deed",
    "1790",
    """
      Helga Pálsdóttir, householder
      Ari Jónsson, her son in lawful marriage
      Páll Árnason, her step-son
      """,
    names: 3,
  )
  tab.click(word("Ari Jónsson"))
  for _ in 0..2 { tab.press_in(css("#text"), "right") }
  tab.click("Add the word before")
  tab.click("Link them")
  link(tab, "step")
  expect ties(tab) == [
    "Helga Pálsdóttir is the mother of Ari Jónsson",
    "Helga Pálsdóttir is the foster mother of Páll Árnason",
  ]
}

test "an age is offered from the line, and a statement that can't be read is explained" {
  tab = open_tab("/")
  tab.click("Manntal, Hóll, 1816")
  tab.click("Mark 4 names")
  tab.click(word("Kristín Pálsdóttir"))
  tab.click("Add")
  tab.type("Kind of statement", "Lives at")
  tab.click("Add")
  state(tab, "Died in", "18l6")
  expect tab.is_visible("Give a year from 800 to 2200.")
  expect tab.texts(css(".facts li")) == ["Aged 31", "Lives at Hóll"]
  tab.click("Remove: Aged 31")
  expect tab.texts(css(".facts li")) == ["Lives at Hóll"]
}

test "Remove takes away just the tie beside it" {
  (gone, left) = each(
    ("Guðrún is the mother of Ari", "Helgi is the father of Ari"),
    ("Helgi is the father of Ari", "Guðrún is the mother of Ari"),
  )

  list = each(".stated", "#margin")
  tab = open_empty_farm()
  paste_marked(tab, "Deed", "1800", "Ari, son of Helgi and of Guðrún")
  link(tab, "son")
  tab.click("Link someone else by this phrase")
  tab.type(tie_field(3), "Guðrún")
  tab.click("Link them")
  tab.click(css("{list} button[aria-label='Remove: {gone}']"))
  expect ties(tab) == [left]
}

test "Remove takes away just the fact beside it" {
  (gone, left) = each(("Lives at Hóll", "Aged 12"), ("Aged 12", "Lives at Hóll"))
  tab = open_empty_farm()
  paste_marked(tab, "Deed", "1800", "Ari, son of Helgi and of Guðrún")
  tab.click(word("Ari"))
  state(tab, "Age", "12")
  state(tab, "Lives at", "Hóll")
  tab.click("Remove: {gone}")
  expect tab.texts(css(".facts li")) == [left]
}

test "Escape asks before it throws a transcription away" {
  tab = open_tab("/")
  tab.click("Paste an extract")
  tab.type("Text", "An hour's work")
  tab.press("escape")
  tab.click("Keep typing")
  expect tab.value("Text") == "An hour's work"
  tab.press("escape")
  tab.click("Discard")
  expect tab.count(css("dialog")) == 0
}

test "deleting an extract takes its people with it" {
  tab = open_tab("/")
  tab.click("Parish book, arrivals, 1803")
  tab.click("Delete this extract")
  tab.click("Delete")
  expect tab.texts(css("[role=tab]")) == ["Records 6", "Matches 3", "People 5", "Unresolved 7"]
}
