// One surname in two forms, and two surnames that only look alike.
import test_tabs { BrowserTab, css }
import ./driver { go_to, open_empty_farm, paste_marked, state, word }

with test_tabs

// Two censuses of Hóll, whose ages agree.
fn open_born_together(earlier: Str, later: Str) -> BrowserTab {
  tab = open_empty_farm()
  for (name, year, age) in [(earlier, "1801", "30"), (later, "1816", "45")] {
    paste_marked(tab, "Census", year, "{name}, {age}", names: 1)
    tab.click(word(name))
    state(tab, "Age", age)
    state(tab, "Lives at", "Hóll")
  }

  tab
}

test "the -s and -ar forms of a surname match, and each keeps its spelling" {
  (earlier, later) =
    each(("Jón Sigurðsson", "Jón Sigurðarson"), ("Guðrún Björnsdóttir", "Guðrún Bjarnardóttir"))

  tab = open_born_together(earlier, later)
  expect tab.texts(css("[role=tab]")) == ["Records 2", "Matches 1", "People 0", "Unresolved 2"]
  go_to(tab, "Matches")
  expect tab.texts(css(".match .name")) == [earlier, later]
  expect tab.texts(css(".verdict")) == ["Fair match"] and tab.count(css(".doubt")) == 0
}

test "surnames from different names stay different" {
  later = each("Jón Bjarnarson", "Jón Björnsson")
  tab = open_born_together("Jón Bjarnason", later)
  expect tab.texts(css("[role=tab]"))[1] == "Matches 0"
  tab.click("Compare with Jón Bjarnason (b. c. 1771)")
  expect tab.texts(css("dialog .doubt")) == ["Their surnames differ."]
}

test "a surname matches in capitals, or with its accents pasted as characters of their own" {
  later = each("GUÐRÚN ÓLAFSDÓTTIR", "Guðru\u{301}n O\u{301}lafsdo\u{301}ttir")
  tab = open_born_together("Guðrún Ólafsdóttir", later)
  go_to(tab, "Matches")
  expect tab.texts(css(".match .name")) == ["Guðrún Ólafsdóttir", "Guðrún Ólafsdóttir"]
}

test "another form of their name is no reason to merge two men, but a search knows it" {
  tab = open_empty_farm()
  paste_marked(tab, "Deed", "1700", "Jón Sigurðsson sold it. Jón signed.", names: 2)
  tab.click(word("Jón"))
  tab.click("Compare with Jón Sigurðsson (seen 1700)")
  for reason in ["Same first name", "Namesakes", "Both are Jón Sigurðarson"] {
    tab.type("Your reason", reason)
    expect tab.is_disabled("Merge them")
  }

  tab.type("Your reason", "The seller signs")
  tab.click("Merge them")
  go_to(tab, "People")
  tab.type("Find a person", "Sigurðarson")
  expect tab.texts(css(".roll .name")) == ["Jón Sigurðsson"]
}
