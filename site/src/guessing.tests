// What the form for a tie is filled in with, and what it leaves to the historian.
import test_tabs { BrowserTab, css }
import ./driver { guess, link, open_empty_farm, paste_marked, tie_field, ties, word }

with test_tabs

fn guess_at(tab: BrowserTab, clicked: Str) -> Text {
  tab.click(word(clicked))
  guess(tab)
}

test "a bare kin word doesn't take the person on the next line" {
  census = """
    Jón Einarsson, bóndi
    Helga Jónsdóttir, dóttir bónda
    Ari Árnason, tökubarn
    Þóra Oddsdóttir, widow
    Páll Bjarnason, vinnumaður
    """
  tab = open_empty_farm()
  paste_marked(tab, "Census", "1801", census, names: 5)
  expect guess_at(tab, "tökubarn") == "Ari Árnason / foster or stepchild / –"
  expect guess_at(tab, "widow") == "Þóra Oddsdóttir / wife / –"
  tab.click(word("bóndi"))
  tab.click("A family tie")
  expect guess(tab) == "Jón Einarsson / – / –"
  tab.type("is the", "husband")
  expect guess(tab) == "Jón Einarsson / husband / –"

  expect guess_at(tab, "dóttir") == "Helga Jónsdóttir / daughter / –"
  tab.type("of", "Jón Einarsson")
  tab.click("Link them")
  expect ties(tab) == ["Jón Einarsson is the father of Helga Jónsdóttir"]
}

test "the parents at a baptism aren't taken for the baby's children" {
  (text, father, mother) = each(
    ("Baptized Ari. Father Jón Einarsson, mother Guðrún Pálsdóttir.", "Father", "mother"),
    ("Ari, skírður. Faðir: Jón Einarsson. Móðir Guðrún Pálsdóttir.", "Faðir", "Móðir"),
  )

  tab = open_empty_farm()
  paste_marked(tab, "Baptisms", "1801", text, names: 3)
  expect guess_at(tab, father) == "Jón Einarsson / father / –"
  expect guess_at(tab, mother) == "Guðrún Pálsdóttir / mother / –"
}

test "a man's daughter isn't taken for his mother" {
  tab = open_empty_farm()
  paste_marked(tab, "Baptisms", "1801", "Jón Einarsson's daughter Helga was confirmed.", names: 2)
  expect guess_at(tab, "daughter") == "Helga / daughter / –"
}

test "a pronoun, “of” or a declined name makes a phrase ready to link" {
  deed = """
    Jón Einarsson sold a field with the consent of his wife Guðrún.
    Ari, son of Jón.
    Helga, dóttir Guðrúnar.
    """
  tab = open_empty_farm()
  paste_marked(tab, "Deed", "1801", deed, names: 6)
  for kin in ["wife", "son", "dóttir"] { link(tab, kin) }
  expect ties(tab) == [
    "Guðrún is the wife of Jón Einarsson",
    "Jón is the father of Ari",
    "Guðrún is the mother of Helga",
  ]
}

// The household of Jón, with Ari described by these words.
fn open_with_ari(words: Str) -> BrowserTab {
  census = "Jón Einarsson, farmer\nAri Pálsson, {words}\nPáll Bjarnason, farmhand"
  tab = open_empty_farm()
  paste_marked(tab, "Census", "1801", census, names: 3)
  tab
}

test "his wife's son isn't taken for his wife" {
  (words, wife, son, first, last) = each(
    ("his wife's son", "wife", "son", "his", "son"),
    ("his wife’s son", "wife", "son", "his", "son"),
    ("son of his wife", "wife", "son", "son", "wife"),
    ("sonur konu hans", "konu", "sonur", "sonur", "hans"),
  )

  tab = open_with_ari(words)
  expect guess_at(tab, wife) == "– / wife / –"
  expect guess_at(tab, son) == "Ari Pálsson / son / –"

  tab.drag(word(first), word(last))
  expect tab.texts(css(".margin h2")) == ["“{words}”"]
  expect guess(tab) == if first == "his" { "– / wife / –" } else { "– / son / –" }

  // The historian can still say what the words come to.
  tab.type("This person", "Ari Pálsson")
  tab.type("is the", "foster or stepchild")
  tab.type(tie_field(3), "Jón Einarsson")
  tab.click("Link them")
  expect ties(tab) == ["Jón Einarsson is the foster father of Ari Pálsson"]
}

test "his brother's daughter isn't taken for his sister" {
  tab = open_empty_farm()
  paste_marked(
    tab,
    "Census",
    "1801",
    "Jón Einarsson, farmer\nHelga Pálsdóttir, his brother's daughter",
    names: 2,
  )
  expect guess_at(tab, "brother") == "– / brother / –"
}

test "a step-son is fostered, even if only “son” is selected" {
  tab = open_empty_farm()
  paste_marked(tab, "Census", "1801", "Jón Einarsson, farmer\nAri Pálsson, his step-son", names: 2)
  expect guess_at(tab, "son") == "Ari Pálsson / foster or stepchild / Jón Einarsson"

  // A second click narrows the phrase to the one word.
  expect guess_at(tab, "son") == "Ari Pálsson / foster or stepchild / –"
  expect tab.texts(css(".margin h2")) == ["“son”"]

  link(tab, "step")
  expect ties(tab) == ["Jón Einarsson is the foster father of Ari Pálsson"]
}

test "a mother isn't taken for a man whose name is like hers" {
  (text, mother) = each(
    ("Ari, sonur Halldóru", "Halldóra"),
    ("Ari, sonur Ólafar", "Ólöf"),
    ("Ari, son of Guðný", "Guðný"),
    ("Ari, son of Guðrún Stephensen", "Guðrún Stephensen"),
  )

  tab = open_empty_farm()
  paste_marked(tab, "Baptisms", "1801", text, names: 2)
  link(tab, if text.contains("sonur") { "sonur" } else { "son" })
  expect ties(tab) == ["{mother} is the mother of Ari"]
}
