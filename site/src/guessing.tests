// What the form for a tie is filled in with, and what it leaves to the historian.
import test_tabs { BrowserTab, css }
import ./driver { guess, link, open_empty_farm, paste, word }

with test_tabs

fn open_marked(source: Str, text: Str, names: Int) -> BrowserTab {
  tab = open_empty_farm()
  paste(tab, source, "1801", text)
  tab.click("Mark {names} names")
  tab
}

fn guess_at(tab: BrowserTab, clicked: Str) -> Text {
  tab.click(word(clicked))
  guess(tab)
}

test "a bare kin word doesn't take the person on the next line" {
  census = """
    Jón Einarsson, bóndi
    Helga Jónsdóttir, dóttir bónda
    Ari Árnason, tökubarn
    Þóra Oddsdóttir, widow
    Páll Bjarnason, vinnumaður
    """
  tab = open_marked("Census", census, 5)
  expect guess_at(tab, "tökubarn") == "Ari Árnason / foster or stepchild / –"
  expect guess_at(tab, "widow") == "Þóra Oddsdóttir / wife / –"
  tab.click(word("bóndi"))
  tab.click("A family tie")
  expect guess(tab) == "Jón Einarsson / – / –"
  tab.type("is the", "husband")
  expect guess(tab) == "Jón Einarsson / husband / –"

  expect guess_at(tab, "dóttir") == "Helga Jónsdóttir / daughter / –"
  tab.type("of", "Jón Einarsson")
  tab.click("Link them")
  expect tab.texts(css(".stated li")) == ["Jón Einarsson is the father of Helga Jónsdóttir"]
}

test "the parents at a baptism aren't taken for the baby's children" {
  (text, father, mother) = each(
    ("Baptized Ari. Father Jón Einarsson, mother Guðrún Pálsdóttir.", "Father", "mother"),
    ("Ari, skírður. Faðir: Jón Einarsson. Móðir Guðrún Pálsdóttir.", "Faðir", "Móðir"),
  )

  tab = open_marked("Baptisms", text, 3)
  expect guess_at(tab, father) == "Jón Einarsson / father / –"
  expect guess_at(tab, mother) == "Guðrún Pálsdóttir / mother / –"
}

test "a man's daughter isn't taken for his mother" {
  tab = open_marked("Baptisms", "Jón Einarsson's daughter Helga was confirmed.", 2)
  expect guess_at(tab, "daughter") == "Helga / daughter / –"
}

test "a pronoun, “of” or a declined name makes a phrase ready to link" {
  deed = """
    Jón Einarsson sold a field with the consent of his wife Guðrún.
    Ari, son of Jón.
    Helga, dóttir Guðrúnar.
    """
  tab = open_marked("Deed", deed, 6)
  for kin in ["wife", "son", "dóttir"] { link(tab, kin) }
  expect tab.texts(css(".stated li")) == [
    "Guðrún is the wife of Jón Einarsson",
    "Jón is the father of Ari",
    "Guðrún is the mother of Helga",
  ]
}
