// Life stories, as they are shown, copied and downloaded.
import test_tabs { BrowserTab, css, open_tab }
import ./driver {
  copied_summary, go_to, link, open_empty_farm, open_household, open_mention, paste_marked,
  save_household, state, word,
}

with test_tabs

// This is the example in README.md, so change the two together.
test "two short censuses become a sourced life story" {
  tab = open_empty_farm()
  for (year, text) in [
    (
      "1835",
      "Jón Einarsson, bóndi, 40 / Guðrún Pálsdóttir, kona hans, 38 / Einar Jónsson, sonur þeirra, 10",
    ),
    (
      "1840",
      "Jón Einarsson, bóndi, 45 / Guðrún Pálsdóttir, kona hans, 43 / Einar Jónsson, sonur þeirra, 15",
    ),
  ] {
    open_household(tab, "Manntal", year, text)
    save_household(tab, "Hóll")
  }

  go_to(tab, "Matches")
  expect tab.texts(css(".blocked .name")) == ["Einar Jónsson", "Einar Jónsson"]
  expect tab.texts(css(".blocked .verdict")) == ["Settle the mothers first"]
  tab.click("Merge 2 strong matches")
  tab.click("Merge 1 strong match")
  expect tab.texts(css("[role=tab]")) == ["Records 2", "Matches 0", "People 3", "Unresolved 0"]

  go_to(tab, "People")
  tab.click("Einar Jónsson (b. c. 1825)")
  tab.click("Copy")
  expect tab.copied() == """
    Einar Jónsson (b. c. 1825)

    Einar Jónsson was born about 1825. [1, 2] He was the son of Jón Einarsson (b. c. 1795) [1, 2] and Guðrún Pálsdóttir (b. c. 1797). [1, 2] He is recorded at Hóll from 1835 to 1840. [1, 2]

    [1] Manntal, 1835: “… Einar Jónsson, sonur þeirra, 10”
        Aged 10
        Lives at Hóll
        Father: Jón Einarsson
        Mother: Guðrún Pálsdóttir
    [2] Manntal, 1840: “… Einar Jónsson, sonur þeirra, 15”
        Aged 15
        Lives at Hóll
        Father: Jón Einarsson
        Mother: Guðrún Pálsdóttir

    """
}

test "a life story is read from a mention, and its sources lead back to the records" {
  tab = open_tab("/")
  open_mention(tab, "Parish book, burials, 1784", "He")
  tab.click("Read the life of Jón Einarsson (c. 1722–1784)")
  expect tab.texts(css(".summary sup")) == ["1,2", "1", "2", "1,2", "1,2", "2"]
  expect tab.texts(css(".said")) == [
    "Aged 40 · Lives at Hóll · Keeps four cows and a share in a boat · Wife: Guðrún Ólafsdóttir · Son: Einar Jónsson",
    "Aged 62 · Lives at Hóll · Died in 1784 · Gave the last of the hay to a neighbor · Wife: Guðrún · Son: Einar Jónsson",
  ]
  tab.click("Copy")
  expect tab.copied()?.contains("He died in 1784. [2]") == true
  tab.click(css(".chapters button", text: "Farm census, 1762"))
  expect tab.texts(css(".word.selected")) == ["Jón Einarsson"]
}

test "the family chart has each relative in their generation, and leads on to them" {
  tab = open_tab("/")
  go_to(tab, "People")
  expect tab.texts(css("#life h2")) == ["Einar Jónsson b. c. 1752"]
  expect tab.texts(css(".elders .name")) == ["Jón Einarsson", "Guðrún Ólafsdóttir"]
  expect tab.texts(css(".own .name")) == ["Einar Jónsson", "Sigríður Bjarnadóttir"]
  expect tab.texts(css(".younger small")) == ["son", "son", "daughter"]
  tab.click(css(".elders button:last-child"))
  expect tab.texts(css("#life h2")) == ["Guðrún Ólafsdóttir b. c. 1728"]
}

test "people are found without their accents" {
  tab = open_tab("/")
  go_to(tab, "People")
  tab.type("Find a person", "gudrun")
  expect tab.texts(css(".roll .name")) == ["Guðrún Einarsdóttir", "Guðrún Ólafsdóttir"]
  tab.type("Find a person", "thora")
  expect tab.texts(css(".roll .name")) == ["Þóra Magnúsdóttir"]
}

test "a life has a dot for each record, and lists its mergers between records with their grounds" {
  tab = open_tab("/")
  go_to(tab, "People")

  // Einar is in four records, and the third is 64 of the scale's 90 years along.
  expect tab.count(css(".roll .entry:first-child .dot")) == 4
  expect tab.attribute(css(".roll .entry:first-child .dot[title='1784']"), "style")
    == "left: 71.1%;"
  expect tab.texts(css(".mergers strong")) == [
    "Einar (Farm census, 1762) and Einar Jónsson (Parish book, baptisms, 1781)",
    "Einar (Farm census, 1762) and Einar (Parish book, burials, 1784)",
    "Einar (Farm census, 1762) and Einar Jónsson (General census, 1801)",
  ]
  expect tab.texts(css(".mergers li p"))[1] == "Both have the same father, Jón Einarsson."
}

test "foster kin and siblings have their own places in the chart and the story" {
  tab = open_empty_farm()
  paste_marked(tab, "Will", "1700", "Helga\nAri, her foster son\nUna, her sister", names: 3)
  for kin in ["foster", "sister"] { link(tab, kin) }
  go_to(tab, "People")
  tab.click("Helga (seen 1700)")
  expect tab.texts(css(".younger small")) == ["foster son"]
    and tab.texts(css(".beside small")) == ["sister"]
  expect tab.texts(css(".summary")) == ["Helga was the sister of Una.1 She fostered Ari.1"]
}

test "two sons of one name are told as two, on the page, in a copy and in the download" {
  tab = open_empty_farm()
  paste_marked(
    tab,
    "Probate",
    "1790",
    """
      Einar Pálsson, farmer
      Jón Einarsson, his son
      Jón Einarsson, his child
      Þóra Einarsdóttir, his daughter
      """,
    names: 4,
  )
  for kin in ["son", "child", "daughter"] { link(tab, kin) }
  expect copied_summary(tab, "Einar Pálsson (seen 1790)")
    == "Einar Pálsson was the father of Jón Einarsson, [1] another Jón Einarsson (perhaps the same person) [1] and Þóra Einarsdóttir. [1]"

  go_to(tab, "Matches")
  tab.click("Compare Jón Einarsson (seen 1790) with Jón Einarsson (seen 1790)")
  tab.click("They're different people")
  told = "Einar Pálsson was the father of Jón Einarsson, [1] another Jón Einarsson [1] and Þóra Einarsdóttir. [1]"
  expect copied_summary(tab, "Einar Pálsson (seen 1790)") == told
  expect tab.texts(css(".summary")) == [told.replace(" [1]", "1")]
  tab.click("More")
  tab.click("Download the life stories")
  expect tab.downloads()[0].body.utf8_lossy().lines().has(told)
}

test "two wives of one name have their own sources, except while they're merged" {
  tab = open_empty_farm()
  paste_marked(tab, "Deed", "1770", "Einar Pálsson and his wife Guðrún sold a field.", names: 2)
  link(tab, "wife")
  paste_marked(tab, "Will", "1800", "Einar Pálsson leaves all to his wife Guðrún.", names: 2)
  link(tab, "wife")
  go_to(tab, "Matches")
  tab.click("Compare Einar Pálsson (seen 1770) with Einar Pálsson (seen 1800)")
  tab.click("Merge them")
  einar = "Einar Pálsson (seen 1770)"
  as_two =
    "Einar Pálsson was married to Guðrún [1] and another Guðrún (perhaps the same person). [2]"
  expect copied_summary(tab, einar) == as_two

  go_to(tab, "Matches")
  tab.click("Compare Guðrún (seen 1770) with Guðrún (seen 1800)")
  tab.click("Merge them")
  expect copied_summary(tab, einar) == "Einar Pálsson was married to Guðrún. [1, 2]"

  tab.click("Guðrún (seen 1770)")
  tab.click("Split into 2 mentions")
  tab.click("Split")
  expect copied_summary(tab, einar) == as_two
}

fn add_annal(tab: BrowserTab, year: Str) {
  paste_marked(tab, "Annal", year, "Jón Einarsson of Hóll died in 1784, aged 62.", names: 1)
  tab.click(word("Jón Einarsson"))
  state(tab, "Age", "62")
  state(tab, "Lives at", "Hóll")
  state(tab, "Died in", "1784")
}

test "in a later or undated account of a death, the age and the home are those at death" {
  (year, citation) = each(("1850", "Annal, 1850"), ("", "Annal"))
  tab = open_empty_farm()
  add_annal(tab, year)
  expect tab.texts(css(".known .dates")) == ["c. 1722–1784"] and tab.count(css(".second-look")) == 0
  expect copied_summary(tab, "Jón Einarsson (c. 1722–1784)")
    == "Jón Einarsson was born about 1722. [1] He is recorded at Hóll in 1784. [1] He died in 1784. [1]"
  expect tab.texts(css(".chapters figcaption")) == [citation]
}

test "a later account of a death matches the man who was buried then" {
  tab = open_tab("/")
  add_annal(tab, "1850")
  tab.click("Compare with Jón Einarsson (c. 1722–1784)")
  expect tab.texts(css("dialog .verdict")) == ["Strong match"] and tab.count(css(".doubt")) == 0
  expect tab.texts(css(".clue")) == [
    "Their years of birth agree: c. 1722 and c. 1722.",
    "Both died in 1784.",
    "Both lived at Hóll, within a generation.",
  ]

  // The scale runs from 1720 to 1860, and the life from 1722 to 1784. The annal's dot stays put.
  expect tab.attribute(css(".side:first-child .life"), "style") == "left: 1.4%; right: 54.3%;"
  expect tab.attribute(css(".side:first-child .dot"), "title") == "1850"
  expect tab.texts(css(".side:first-child figcaption")) == ["Annal, 1850"]
}

test "an age in a record from before the death is as of that record" {
  tab = open_empty_farm()
  paste_marked(tab, "Census", "1801", "Jón Einarsson, 20", names: 1)
  tab.click(word("Jón Einarsson"))
  state(tab, "Age", "20")
  state(tab, "Died in", "1830")
  expect tab.texts(css(".known .dates")) == ["c. 1781–1830"]
}

test "the download has every life story and every unresolved mention" {
  tab = open_tab("/")
  tab.click("More")
  tab.click("Download the life stories")
  text = tab.downloads()[0].body.utf8_lossy()
  expect text.lines().count(line => line.starts_with("[1] ")) == 7
  (_, unresolved) = text.cut_text("Unresolved mentions\n\n")
  expect unresolved?.lines().size == 7
  expect text.contains("“He”. Stands for nobody yet. District court book, 1809: ")
}
