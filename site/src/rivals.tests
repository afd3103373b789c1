// The button leaves the choice between rival matches to the historian.
import test_tabs { BrowserTab, css }
import ./driver { cards, counts, go_to, offer, open_households }

with test_tabs

const notice = "Has a rival, so compare it yourself."
const jons = "Strong match: Jón Einarsson / Jón Einarsson"

// A household of Einar and his sons, who are all called Jón.
fn census(year: Int, ages: [Int]) -> Text {
  sons = ages.map(age => " / Jón Einarsson, sonur hans, {age}")
  "Einar Pálsson, bóndi, {year - 1795}{sons.join("")}"
}

fn has_rival(tab: BrowserTab) -> List<Bool> {
  tab.texts(css(".matches .match")).map(card => card.contains(notice))
}

test "of two brothers who match a later Jón equally, the button merges neither" {
  (ages, is_later_first, born) = each(([10, 9], false, 1826), ([9, 10], true, 1825))
  (earlier, later) = (census(1835, ages), census(1840, [14]))
  tab = open_households(
    if is_later_first { [(1840, later), (1835, earlier)] } else { [(1835, earlier), (1840, later)] }
  )
  expect cards(tab) == [jons, jons, "Strong match: Einar Pálsson / Einar Pálsson"]
  expect offer(tab) == ["Merge 1 strong match"] and has_rival(tab) == [true, true, false]

  tab.click("Merge 1 strong match")
  expect cards(tab) == [jons, jons] and has_rival(tab) == [true, true]
  expect offer(tab).is_empty() and tab.count(css(".left")) == 0 and counts(tab)[3] == "3"

  tab.click("Compare Jón Einarsson (b. c. 1826) with Jón Einarsson (b. c. {born})")
  tab.click("Merge them")
  expect cards(tab).is_empty() and counts(tab) == ["2", "0", "3", "0"]
}

test "a match whose rivals all weigh less is merged" {
  tab = open_households([(1835, census(1835, [10, 6])), (1840, census(1840, [15, 11]))])
  tab.click("Compare Einar Pálsson (b. c. 1795) with Einar Pálsson (b. c. 1795)")
  tab.click("Merge them")
  expect cards(tab) == [jons, jons, jons, jons]
  expect offer(tab) == ["Merge 2 strong matches"] and has_rival(tab) == [false, false, true, true]

  tab.click("Merge 2 strong matches")
  expect cards(tab).is_empty() and tab.count(css(".left")) == 0
  go_to(tab, "People")
  for (born, ages) in [(1825, "Aged 10, Aged 15"), (1829, "Aged 6, Aged 11")] {
    tab.click("Jón Einarsson (b. c. {born})")
    expect tab.texts(css(".said")).map(it => Text(it.cut_text(" · ").0)).join(", ") == ages
  }
}
