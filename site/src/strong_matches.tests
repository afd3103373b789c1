// The button that merges the strong matches.
import test_tabs { BrowserTab, css, open_tab }
import ./driver { cards, copied_summary, counts, go_to, offer, open_households, saved_records }

with test_tabs

// Each line of the census of 1835, and that person's age.
const jon: (Str, Int) = ("Jón Einarsson, bóndi", 40)
const gudrun: (Str, Int) = ("Guðrún Pálsdóttir, kona hans", 38)
const einar: (Str, Int) = ("Einar Jónsson, sonur þeirra", 10)
const thora: (Str, Int) = ("Þóra Oddsdóttir, vinnukona", 22)

// These people's household in each year, as they grow older.
fn censuses(people: [(Str, Int)], years: [Int]) -> List<(Int, Text)> {
  years.map(year => (year, people.map(((line, age)) => "{line}, {age + year - 1835}").join(" / ")))
}

fn open_family() -> BrowserTab {
  open_households(censuses([jon, gudrun, einar, thora], [1835, 1840]))
}

// The newest comes first, and each is read without its button.
fn messages(tab: BrowserTab) -> List<Text> {
  tab.texts(css(".toast")).map(it => it.replace(" ×", ""))
}

// The name on each merger that's saved.
fn merged(tab: BrowserTab) -> List<Text> {
  records = saved_records(tab)
  records.mergers.filter_map(it => records.mention(it.first)?.label)
}

test "the invented farm's two strong matches are merged, and its weak one is left" {
  tab = open_tab("/")
  go_to(tab, "Matches")
  tab.click("Merge 2 strong matches")
  expect messages(tab) == ["Made 2 mergers."] and tab.count(css("dialog")) == 0
  expect cards(tab) == ["Weak match: Sigríður Bjarnadóttir / Sigríður"] and offer(tab).is_empty()
  expect counts(tab) == ["7", "1", "8", "4"]
}

test "a pair that becomes strong waits for the next press" {
  tab = open_family()
  tab.click("Merge 2 strong matches")
  expect merged(tab) == ["Jón Einarsson", "Guðrún Pálsdóttir"]
  thoras = "Fair match: Þóra Oddsdóttir / Þóra Oddsdóttir"
  expect cards(tab) == ["Strong match: Einar Jónsson / Einar Jónsson", thoras]
  expect offer(tab) == ["Merge 1 strong match"]

  tab.click("Merge 1 strong match")
  expect messages(tab)[0] == "Made 1 merger." and cards(tab) == [thoras] and offer(tab).is_empty()
}

test "a double click is one press, and so is a held key" {
  tab = open_family()
  if each(true, false) {
    tab.double_click("Merge 2 strong matches")
  } else {
    tab.focus("Merge 2 strong matches")
    tab.key_down("enter")
    tab.key_repeat("enter")
    tab.key_up("enter")
  }

  expect merged(tab) == ["Jón Einarsson", "Guðrún Pálsdóttir"]
  expect messages(tab) == ["Made 2 mergers."] and offer(tab) == ["Merge 1 strong match"]
}

test "a merger's grounds are the clues that were on its card, and it can be unmerged alone" {
  tab = open_family()
  tab.click("Merge 2 strong matches")
  go_to(tab, "People")
  tab.click("Guðrún Pálsdóttir (b. c. 1797)")
  expect tab.texts(css(".mergers li p")) == [
    "Each has a husband called Jón Einarsson. Each has a son called Einar Jónsson. Their years of birth agree: c. 1797 and c. 1797. Both lived at Hóll, within a generation.",
  ]
  tab.click("Unmerge Guðrún Pálsdóttir (Manntal, 1835) and Guðrún Pálsdóttir (Manntal, 1840)")
  expect merged(tab) == ["Jón Einarsson"]
}

test "a press is one step for Undo and Redo, and outlasts a reload" {
  tab = open_family()
  before = saved_records(tab)
  tab.click("Merge 2 strong matches")
  after = saved_records(tab)
  tab.click("Undo")
  expect saved_records(tab) == before and before.mergers.is_empty() and before.listings.size == 8
  expect offer(tab) == ["Merge 2 strong matches"]

  tab.click("Redo")
  expect saved_records(tab) == after and after.mergers.size == 2 and tab.is_disabled("Redo")
  tab.reload()
  go_to(tab, "Matches")
  expect saved_records(tab) == after and offer(tab) == ["Merge 1 strong match"]
}

test "the matches behind Show more are merged too, and a pair that's already one is passed over" {
  tab = open_households(censuses([jon, gudrun], [1835, 1840, 1845, 1850, 1855]))
  expect cards(tab).size == 12
  tab.click("Merge 20 strong matches")
  expect messages(tab) == ["Made 8 mergers."] and counts(tab) == ["5", "0", "2", "0"]
  go_to(tab, "People")
  for person in ["Guðrún Pálsdóttir (b. c. 1797)", "Jón Einarsson (b. c. 1795)"] {
    tab.click(person)
    expect tab.count(css(".mergers li")) == 4
  }
}

fn couple(year: Int, born: Int) -> Text {
  "Jón Einarsson, bóndi, {year - born} / Guðrún Pálsdóttir, kona hans, {year - born - 2}"
}

// The couple of 1840 is a strong match for the elder couple of 1835, and each later couple for the
// younger, and all of those for each other. So no match has a rival, but they can't all be right.
fn open_two_couples(years: [Int]) -> BrowserTab {
  open_households(
    [(1835, couple(1835, 1795) + " / " + couple(1835, 1800)), (1840, couple(1840, 1797))]
      + years.map(year => (year, couple(year, 1798)))
  )
}

fn left(tab: BrowserTab) -> List<Text> { tab.texts(css(".left li")) }

test "each two people who were left unmerged are listed once, and their passages can be seen" {
  tab = open_two_couples([1845, 1850])
  tab.click("Merge 12 strong matches")
  expect messages(tab) == ["Made 6 mergers."] and offer(tab).is_empty()
  jons = "Jón Einarsson (b. c. 1795) and Jón Einarsson (b. c. 1798)"
  gudruns = "Guðrún Pálsdóttir (b. c. 1797) and Guðrún Pálsdóttir (b. c. 1800)"
  expect left(tab) == [jons, gudruns].map(it => "{it} Refused: listed separately See why")
  tab.click("See why {jons} were left")
  expect tab.has_text(css("dialog"), "Refused: a household lists them as two people.")
}

test "the pairs that were left follow Undo and Redo, and never show on another farm" {
  tab = open_two_couples([1845])
  tab.click("Merge 6 strong matches")
  expect left(tab).size == 2
  tab.click("Undo")
  expect left(tab).is_empty()
  tab.click("Redo")
  expect left(tab).size == 2

  other = open_tab("/")
  for step in ["More", "Load the sample farm", "Replace"] { other.click(step) }
  expect offer(tab) == ["Merge 2 strong matches"] and left(tab).is_empty()
}

test "with no strong match there's no button" {
  tab = open_households(censuses([thora], [1835, 1840]))
  expect cards(tab) == ["Fair match: Þóra Oddsdóttir / Þóra Oddsdóttir"] and offer(tab).is_empty()
}

// It leaves the choice between rival matches to the historian.

const notice = "Has a rival, so compare it yourself."
const strong_jons = "Strong match: Jón Einarsson / Jón Einarsson"

// A household of Einar and his sons, who are all called Jón.
fn with_sons(year: Int, ages: [Int]) -> Text {
  sons = ages.map(age => " / Jón Einarsson, sonur hans, {age}")
  "Einar Pálsson, bóndi, {year - 1795}{sons.join("")}"
}

// Whether each card says that it has a rival.
fn rival_notices(tab: BrowserTab) -> List<Bool> {
  tab.texts(css(".matches .match")).map(card => card.contains(notice))
}

test "of two brothers who match a later Jón equally, the button merges neither" {
  (ages, is_later_first, born) = each(([10, 9], false, 1826), ([9, 10], true, 1825))
  (earlier, later) = (with_sons(1835, ages), with_sons(1840, [14]))
  tab = open_households(
    if is_later_first { [(1840, later), (1835, earlier)] } else { [(1835, earlier), (1840, later)] }
  )
  expect cards(tab) == [strong_jons, strong_jons, "Strong match: Einar Pálsson / Einar Pálsson"]
  expect offer(tab) == ["Merge 1 strong match"] and rival_notices(tab) == [true, true, false]

  tab.click("Merge 1 strong match")
  expect cards(tab) == [strong_jons, strong_jons] and rival_notices(tab) == [true, true]
  expect offer(tab).is_empty() and tab.count(css(".left")) == 0 and counts(tab)[3] == "3"

  tab.click("Compare Jón Einarsson (b. c. 1826) with Jón Einarsson (b. c. {born})")
  tab.click("Merge them")
  expect cards(tab).is_empty() and counts(tab) == ["2", "0", "3", "0"]
}

test "a match whose rivals all weigh less is merged" {
  tab = open_households([(1835, with_sons(1835, [10, 6])), (1840, with_sons(1840, [15, 11]))])
  tab.click("Compare Einar Pálsson (b. c. 1795) with Einar Pálsson (b. c. 1795)")
  tab.click("Merge them")
  expect cards(tab) == [strong_jons, strong_jons, strong_jons, strong_jons]
  expect offer(tab) == ["Merge 2 strong matches"]
    and rival_notices(tab) == [false, false, true, true]

  tab.click("Merge 2 strong matches")
  expect cards(tab).is_empty() and tab.count(css(".left")) == 0
  go_to(tab, "People")
  for (born, ages) in [(1825, "Aged 10, Aged 15"), (1829, "Aged 6, Aged 11")] {
    tab.click("Jón Einarsson (b. c. {born})")
    expect tab.texts(css(".said")).map(it => Text(it.cut_text(" · ").0)).join(", ") == ages
  }
}

test "keeping one brother apart from a later Jón leaves the other with no rival" {
  tab = open_households([(1835, with_sons(1835, [10, 9])), (1840, with_sons(1840, [14]))])
  tab.click("Compare Jón Einarsson (b. c. 1825) with Jón Einarsson (b. c. 1826)")
  tab.click("They're different people")
  expect rival_notices(tab) == [false, false]
  tab.click("Merge 2 strong matches")
  expect counts(tab)[3] == "0"
  expect copied_summary(tab, "Einar Pálsson (b. c. 1795)").contains(
    "He was the father of Jón Einarsson (b. c. 1825) [1] and Jón Einarsson (b. c. 1826). [1, 2]"
  )
}
