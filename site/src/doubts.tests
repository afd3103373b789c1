// The doubts that come before a merger, and the warnings that come after one.
import test_tabs { BrowserTab, css, open_tab }
import ./driver {
  cards, counts, go_to, merge_with_reason, open_empty_farm, open_household, open_households,
  open_mention, paste_marked, state, word,
}

with test_tabs

const couple = "Jón Jónsson, bóndi / Guðrún Jónsdóttir, kona hans"

fn compare_with_1703(tab: BrowserTab, year: Int, name: Str) {
  go_to(tab, "Records")
  open_mention(tab, "Manntal, {year}", name)
  tab.click("Compare with {name} (seen 1703)")
}

// Those on the story of the one man in the records.
fn warnings(tab: BrowserTab) -> List<Text> {
  go_to(tab, "People")
  tab.click(css(".roll .entry", showing: "Jón "))
  tab.texts(css(".life-story .second-look"))
}

test "two people who are recorded 106 years apart are doubtful, and their story warns of it" {
  tab = open_households([(1703, couple), (1809, couple)])
  expect counts(tab)[1] == "0"
  for name in ["Guðrún Jónsdóttir", "Jón Jónsson"] {
    compare_with_1703(tab, 1809, name)
    expect tab.texts(css("dialog .verdict")) == ["Doubtful"] and tab.is_disabled("Merge them")
    expect tab.texts(css("dialog .doubt"))
      == ["One was living in 1703, and the other was living in 1809, 106 years later."]
    if name != "Jón Jónsson" { tab.click("Close") }
  }

  merge_with_reason(tab)
  expect warnings(tab) == [
    "Worth a second look. They are recorded as living in 1703, and as living in 1809, 106 years later.",
  ]
}

test "105 years apart is still a match, and gives no warning" {
  tab = open_households([(1703, couple), (1808, couple)])
  expect cards(tab) == ["Jón Jónsson", "Guðrún Jónsdóttir"].map(it => "Weak match: {it} / {it}")
  compare_with_1703(tab, 1808, "Jón Jónsson")
  tab.click("Merge them")
  expect warnings(tab).is_empty()
}

test "a statement that sits badly with a merger is pointed out at once" {
  tab = open_tab("/")
  open_mention(tab, "Parish book, burials, 1784", "Einar")
  expect tab.count(css(".second-look")) == 0
  tab.type("Statement", "12")
  tab.click("Add")
  expect tab.texts(css(".second-look"))
    == ["Worth a second look. The records put their birth anywhere from 1752 to 1772."]
}

// The verdict on the two who are being compared, and then each doubt.
fn objections(tab: BrowserTab) -> List<Text> {
  tab.texts(css("dialog .verdict")) + tab.texts(css("dialog .doubt"))
}

test "someone can be recorded as living in the year after their death, and no later" {
  year = each("1801", "1802")
  tab = open_empty_farm()
  paste_marked(tab, "Burials", "1800", "Jón Einarsson")
  tab.click(word("Jón Einarsson"))
  state(tab, "Died in", "1800")
  open_household(tab, "Manntal", year, "Jón Einarsson, 40")
  tab.click("Save household")
  tab.click(word("Jón Einarsson"))
  tab.click("Compare with Jón Einarsson (d. 1800)")
  before = objections(tab)
  merge_with_reason(tab)
  if year == "1801" {
    expect before == ["No evidence yet"] and warnings(tab).is_empty()
  } else {
    expect before == ["Doubtful", "One died in 1800, and the other was living in 1802."]
    expect warnings(tab)
      == ["Worth a second look. They died in 1800, but are recorded as living in 1802."]
  }
}

test "a doubt about an age silences the one about the years between the records" {
  tab = open_households([(1703, "Jón Jónsson, bóndi, 40"), (1809, "Jón Jónsson, bóndi")])
  go_to(tab, "Records")
  open_mention(tab, "Manntal, 1809", "Jón Jónsson")
  tab.click("Compare with Jón Jónsson (b. c. 1663)")
  expect objections(tab) == ["Doubtful", "They would have been 146 years old in 1809."]
  merge_with_reason(tab)
  expect warnings(tab) == [
    "Worth a second look. They are recorded as living in 1703, and as living in 1809, 106 years later.",
  ]
}

test "births that are far apart silence the doubts about dates, and not those about names" {
  tab = open_households([
    (1703, "Jón Einarsson eldri, bóndi, 40"),
    (1809, "Jón Oddsson yngri, bóndi, 40"),
  ])
  go_to(tab, "Records")
  open_mention(tab, "Manntal, 1809", "Jón Oddsson")
  tab.click("Compare with Jón Einarsson eldri (b. c. 1663)")
  expect objections(tab) == [
    "Doubtful",
    "Their surnames differ.",
    "One is called eldri (the elder), and the other yngri (the younger).",
    "They were born 106 years apart: c. 1769 and c. 1663.",
  ]
  merge_with_reason(tab)
  expect warnings(tab) == [
    "Worth a second look. The records put their birth anywhere from 1663 to 1769. They are recorded as living in 1703, and as living in 1809, 106 years later.",
  ]
}
