// The doubts that come before a merger, and the warnings that come after one.
import test_tabs { BrowserTab, css, open_tab }
import ./driver { cards, counts, go_to, open_households, open_mention }

with test_tabs

const couple = "Jón Jónsson, bóndi / Guðrún Jónsdóttir, kona hans"

fn compare_with_1703(tab: BrowserTab, year: Int, name: Str) {
  go_to(tab, "Records")
  open_mention(tab, "Manntal, {year}", name)
  tab.click("Compare with {name} (seen 1703)")
}

fn warnings(tab: BrowserTab) -> List<Text> {
  go_to(tab, "People")
  tab.click("Jón Jónsson (seen 1703)")
  tab.texts(css(".life-story .second-look"))
}

test "two people who are recorded 106 years apart are doubtful, and their story warns of it" {
  tab = open_households([(1703, couple), (1809, couple)])
  expect counts(tab)[1] == "0"
  for name in ["Guðrún Jónsdóttir", "Jón Jónsson"] {
    compare_with_1703(tab, 1809, name)
    expect tab.texts(css("dialog .verdict")) == ["Doubtful"] and tab.is_disabled("Merge them")
    expect tab.texts(css("dialog .doubt"))
      == ["One was living in 1703, and the other was living in 1809, 106 years later."]
    if name != "Jón Jónsson" { tab.click("Close") }
  }

  tab.type("Your reason", "The priest says so")
  tab.click("Merge them")
  expect warnings(tab) == [
    "Worth a second look. They are recorded as living in 1703, and as living in 1809, 106 years later.",
  ]
}

test "105 years apart is still a match, and gives no warning" {
  tab = open_households([(1703, couple), (1808, couple)])
  expect cards(tab) == ["Jón Jónsson", "Guðrún Jónsdóttir"].map(it => "Weak match: {it} / {it}")
  compare_with_1703(tab, 1808, "Jón Jónsson")
  tab.click("Merge them")
  expect warnings(tab).is_empty()
}

test "a statement that sits badly with a merger is pointed out at once" {
  tab = open_tab("/")
  open_mention(tab, "Parish book, burials, 1784", "Einar")
  expect tab.count(css(".second-look")) == 0
  tab.type("Statement", "12")
  tab.click("Add")
  expect tab.texts(css(".second-look"))
    == ["Worth a second look. The records put their birth anywhere from 1752 to 1772."]
}
