// Comparing two people, merging them or keeping them apart, and what is left unresolved.
import test_tabs { BrowserTab, css, open_tab }
import ./driver {
  counts, go_to, link, open_empty_farm, open_mention, paste_marked, saved_records, state, ties,
  word,
}

with test_tabs

test "every namesake is tested against the family ties" {
  tab = open_tab("/")
  open_mention(tab, "District court book, 1809", "Jón")
  expect tab.texts(css(".choice .dates")) == ["b. c. 1781", "b. 1781", "c. 1722–1784", "b. c. 1782"]
  expect tab.texts(css(".choice .verdict"))
    == ["Settle the mothers first", "Settle the mothers first", "Doubtful", "Refused: two mothers"]

  // The scale runs from 1720 to 1810, so the extract's year is 89/90 of the way along.
  expect tab.texts(css(".margin .axis span")) == ["1720", "1765", "1810"]
  expect tab.attribute(css(".choice:nth-child(3) .life"), "style") == "left: 2.2%; right: 28.9%;"
  expect tab.attribute(css(".choice:nth-child(3) .now"), "style") == "left: 98.9%;"
}

test "a merger that makes a man his own grandfather is refused, with the passages" {
  tab = open_tab("/")
  open_mention(tab, "General census, 1801", "Jón Einarsson")
  tab.click("Compare with Jón Einarsson (c. 1722–1784)")
  expect tab.texts(css(".conflict h4")) == ["Refused: Jón Einarsson would be their own ancestor."]
  expect tab.texts(css(".conflict .statement"))
    == ["Jón Einarsson is the father of Einar", "Einar Jónsson is the father of Jón Einarsson"]
  expect tab.texts(css(".conflict figcaption")) == ["Farm census, 1762", "General census, 1801"]
  expect not tab.is_visible("Merge them")
  tab.click(css(".conflict button", text: "Farm census, 1762"))
  expect tab.texts(css(".word.selected")) == ["Their", "son"] and tab.count(css("dialog")) == 0
}

test "a merger that gives a man two mothers is refused, with the passages" {
  tab = open_tab("/")
  open_mention(tab, "General census, 1801", "Jón Einarsson")
  tab.click("Compare with Jón Einarsson (b. c. 1782)")
  expect tab.texts(css(".conflict h4")) == ["Refused: Jón Einarsson would have two birth mothers."]
  expect tab.texts(css(".conflict mark"))
    == ["Sigríður Bjarnadóttir", "Jón Einarsson", "their son", "his mother", "Þóra Magnúsdóttir"]
  expect not tab.is_visible("Merge them") and not tab.is_visible("Compare the mothers")
}

test "merging the mothers leads back to their sons, who can then be merged" {
  tab = open_tab("/")
  open_mention(tab, "District court book, 1809", "Jón")
  tab.click("Compare with Jón Einarsson (b. c. 1781)")
  tab.click("Compare the mothers")
  expect tab.texts(css(".clue")) == ["Each has a son called Jón."]
  tab.double_click("Merge them")
  expect tab.texts(css(".clue")) == [
    "Both have the same mother, Sigríður Bjarnadóttir.",
    "Both lived at Hóll, within a generation.",
  ]
  tab.click("Merge them")
  expect tab.count(css("dialog")) == 0 and tab.texts(css(".mention.unresolved")) == ["He"]
  tab.click(word("He"))
  tab.click("It means Jón Einarsson (b. c. 1781)")
  expect tab.count(css(".mention.unresolved")) == 0
}

test "keeping the mothers apart settles the question of their sons" {
  tab = open_tab("/")
  open_mention(tab, "District court book, 1809", "Jón")
  tab.click("Compare with Jón Einarsson (b. c. 1781)")
  tab.click("Compare the mothers")
  tab.click("They're different people")
  expect tab.texts(css("dialog .verdict")) == ["Refused: two mothers"]
  expect tab.texts(css(".clue")) == ["Both lived at Hóll, within a generation."]
  expect not tab.is_visible("Compare the mothers")
}

test "a shared name isn't enough, even as a written reason" {
  tab = open_tab("/")
  paste_marked(tab, "Deed", "1700", "Ari Pálsson sold it. Ari signed.", names: 2)
  tab.click(word("Ari"))
  tab.click("Compare with Ari Pálsson (seen 1700)")
  expect tab.is_disabled("Merge them")
  tab.type("Your reason", "Same name")
  tab.press_in("Your reason", "enter")
  expect tab.is_disabled("Merge them") and tab.count(css(".mention.unresolved")) == 2
  tab.type("Your reason", "The seller signs the deed")
  tab.click("Merge them")
  expect tab.count(css(".mention.unresolved")) == 0
}

test "a death is a clue only if it's in the very same year" {
  is_same = each(false, true)
  tab = open_empty_farm()
  for (source, year, death) in [
    ("Annal", "1850", "1784"),
    ("Letter", "1860", if is_same { "1784" } else { "1785" }),
  ] {
    paste_marked(tab, source, year, "Jón Einarsson died.")
    tab.click(word("Jón Einarsson"))
    state(tab, "Died in", death)
  }

  tab.click("Compare with Jón Einarsson (d. 1784)")
  if is_same {
    expect tab.texts(css("dialog .verdict")) == ["Fair match"]
    expect tab.texts(css(".clue")) == ["Both died in 1784."] and counts(tab)[1] == "1"
  } else {
    expect tab.texts(css("dialog .verdict")) == ["No evidence yet"]
    expect tab.count(css(".clue")) == 0 and counts(tab)[1] == "0"
  }
}

test "anyone can be found to compare with, and two people can be kept apart and reopened" {
  tab = open_tab("/")
  open_mention(tab, "Parish book, baptisms, 1781", "the old farmer")
  tab.type("Compare with anyone", "jon einars 1722")
  tab.press_in("Compare with anyone", "enter")
  expect tab.texts(css(".side .name")) == ["“the old farmer”", "Jón Einarsson"]
  tab.click("Close")

  open_mention(tab, "Parish book, burials, 1784", "Guðrún")
  tab.click("Compare with Guðrún Ólafsdóttir (b. c. 1728)")
  tab.click("They're different people")
  expect tab.texts(css(".choice .verdict")) == ["Doubtful", "Kept apart"]
  tab.click("Compare with Guðrún Ólafsdóttir (b. c. 1728)")
  expect tab.is_disabled("Merge them")
  tab.click("Reopen the question")
  expect tab.is_enabled("Merge them")
}

test "the matches are listed with their clues, and one that's decided leaves the list" {
  tab = open_tab("/")
  go_to(tab, "Matches")
  expect tab.texts(css(".matches .verdict")) == ["Strong match", "Strong match", "Weak match"]
  expect tab.texts(css(".matches .match:first-child .clue")) == [
    "Both have the same father, Einar Jónsson.",
    "Both have the same mother, Sigríður Bjarnadóttir.",
    "Their years of birth agree: 1781 and c. 1781.",
  ]
  expect tab.texts(css(".blocked .verdict")).count(it => it == "Refused: own ancestor") == 1

  tab.click("Compare Jón (b. 1781) with Jón Einarsson (b. c. 1781)")
  tab.click("Merge them")
  tab.click("Compare Sigríður Bjarnadóttir (b. c. 1757) with Sigríður (seen 1809)")
  tab.click("They're different people")
  expect tab.texts(css(".matches .name")) == ["Guðrún Ólafsdóttir", "Guðrún"]
}

test "the unresolved mentions are listed by year, and each leads to its place" {
  tab = open_tab("/")
  go_to(tab, "Unresolved")
  expect tab.texts(css(".question"))
    == ["Jón", "“the old farmer”", "Guðrún", "Jón Einarsson", "Jón", "“He”", "Sigríður"]
  expect tab.texts(css("tbody td:last-child")) == [
    "Could be 2 namesakes",
    "Has no name",
    "Could be 1 namesake",
    "Could be 2 namesakes",
    "Could be 2 namesakes",
    "Stands for nobody yet",
    "Could be 1 namesake",
  ]

  tab.click("Open “the old farmer” in Parish book, baptisms")
  expect tab.texts(css(".word.selected")) == ["the old farmer"]
  tab.click("Count as a person of their own")
  expect tab.texts(css("[role=tab]")).last() == "Unresolved 6"
}

test "a pronoun can't be read as someone in a way that breaks a rule" {
  tab = open_tab("/")
  paste_marked(tab, "Deed", "1700", "Ari sold it to his son Páll.", names: 2)
  tab.click(word("his"))
  tab.click("Mark as a mention")
  link(tab, "son")
  expect ties(tab) == ["“his” is the father of Páll"]
  tab.click(word("his"))
  tab.click("It means Páll (seen 1700)")
  expect tab.texts(css(".conflict h4")) == ["Refused: Páll would be their own ancestor."]
  tab.click("Close")
  tab.click("It means Ari (seen 1700)")
  expect ties(tab) == ["Ari is the father of Páll"]
}

// In each deed it's the pronoun that is linked as Jón's mother.
fn open_two_helgas() -> BrowserTab {
  tab = open_empty_farm()
  for year in ["1700", "1710"] {
    paste_marked(tab, "Deed", year, "Helga and her son Jón", names: 2)
    tab.click(word("her"))
    tab.click("Mark as a mention")
    tab.click("It means Helga (seen {year})")
    link(tab, "son")
  }

  tab
}

fn compare_as_mothers(tab: BrowserTab) {
  tab.click(word("Jón"))
  tab.click("Compare with Jón (seen 1700)")
  tab.click("Compare the mothers")
}

test "a mother who was merged by way of her son can be taken out again" {
  set_time_limit(120s)
  tab = open_two_helgas()
  compare_as_mothers(tab)
  tab.click("Merge them")
  tab.click("Close")
  tab.click(word("Helga"))
  tab.click("Not this person")
  tab.click("Take it out")
  expect tab.is_visible("Compare with Helga (seen 1700)")
}

type Opening = namesakes | search | mothers | matches

test "however a comparison is opened, what's decided is saved of the two names" {
  set_time_limit(240s)
  opening = each(Opening.all)
  decision = each("Merge them", "They're different people")
  tab = open_two_helgas()
  tab.click(word("her"))
  match opening {
    :namesakes => tab.click("Compare with Helga (seen 1700)")
    :search => {
      tab.type("Compare with anyone", "helga")
      tab.press_in("Compare with anyone", "enter")
    }
    :mothers => compare_as_mothers(tab)
    :matches => {
      go_to(tab, "Matches")
      tab.click("Compare Helga (seen 1700) with Helga (seen 1710)")
    }
  }

  tab.click(decision)
  records = saved_records(tab)

  // The first two mergers only read the pronouns.
  ends = records.mergers[2..].flat_map(it => [it.first, it.second])
    + records.distinctions.flat_map(it => [it.first, it.second])
  expect ends.filter_map(id => records.mention(id)?.label) == ["Helga", "Helga"]
}
