// Two rows of one household are different people.
import test_tabs { BrowserTab, css, open_tab }
import ./driver {
  copied_summary, correct_text, counts, go_to, link, merge_with, open_empty_farm, open_household,
  open_mention, open_on, paste_marked, reopen_from_copy, save_household, saved_records, ties, word,
}
import ./rules/records { Records }
import ./sample/scribe { Scribe }

with test_tabs

test "a merger that breaks an older rule too is refused with both sets of passages" {
  var scribe = Scribe {}
  scribe.paste("Census", 1801, "Jón Pálsson, 40\nJón, his son, 9")
  (father, son) = (scribe.mark("Jón Pálsson"), scribe.mark("Jón"))
  scribe.link("his son", son, :son, father)
  scribe.archive.list_household(scribe.extract, [father, son])

  tab = open_on(scribe)
  tab.click(word("Jón"))
  tab.click("Compare with Jón Pálsson (seen 1801)")
  expect tab.texts(css("dialog .verdict")) == ["Refused: listed separately"]
  expect tab.texts(css(".conflict h4")) == [
    "Refused: a household lists them as two people.",
    "Refused: Jón would be their own ancestor.",
  ]
  expect tab.texts(css(".conflict blockquote"))
    == ["Jón Pálsson, 40 …", "… Jón, his son, 9", "Jón Pálsson, 40 Jón, his son, 9"]
  expect tab.texts(css("dialog footer button")) == ["Close"]
}

const census = """
  Einar Jónsson, bóndi, 45
  Sigríður Bjarnadóttir, kona hans, 41
  Jón Einarsson eldri, sonur þeirra, 14
  Jón Einarsson yngri, sonur þeirra, 13
  """

const elder = "Jón Einarsson (b. c. 1821)"
const younger = "Jón Einarsson (b. c. 1822)"

const both_lines: List<Text> = [
  "… Jón Einarsson eldri, sonur þeirra, 14 …",
  "… Jón Einarsson yngri, sonur þeirra, 13",
]

fn open_brothers() -> BrowserTab {
  tab = open_empty_farm()
  open_household(tab, "Manntal", "1835", census)
  save_household(tab, "Hóll")
  tab
}

// Selects the name on a line of the open extract.
fn select_name(tab: BrowserTab, line: Int) {
  tab.click(css("#text > :nth-child({line} of .mention)"))
}

// Compares the selected mention with the younger Jón.
fn expect_refusal(tab: BrowserTab) {
  tab.click("Compare with {younger}")
  expect tab.texts(css("dialog .verdict")) == ["Refused: listed separately"]
  expect tab.texts(css(".conflict blockquote")) == both_lines
  expect tab.texts(css("dialog footer button")) == ["Close"] and tab.count(css("dialog input")) == 0
  tab.click("Close")
}

test "two brothers called Jón are no match, and can't be merged" {
  set_time_limit(240s)
  since = each("nothing", "a reload", "a saved copy", "a correction")
  tab = open_brothers()
  match since {
    "a reload" => tab.reload()
    "a saved copy" => reopen_from_copy(tab)
    "a correction" => correct_text(tab, census.replace("bóndi", "húsbóndi"))
    else => {}
  }

  expect counts(tab) == ["1", "0", "4", "0"] and tab.is_visible("A household of 4")
  select_name(tab, 3)
  expect_refusal(tab)
}

test "a brother who is left out keeps his statements, and can be put back" {
  set_time_limit(120s)
  tab = open_brothers()
  listed = saved_records(tab)
  tab.click("Read as a household")
  tab.click("List row 4")
  tab.click("Save household")
  expect saved_records(tab) == Records { ..listed, listings: listed.listings[..3] }
  go_to(tab, "Matches")
  expect tab.texts(css(".verdict")) == ["Strong match"]

  go_to(tab, "Records")
  tab.click("Read as a household")
  expect not tab.is_checked("List row 4")
  tab.click("List row 4")
  save_household(tab, "Nes")
  expect saved_records(tab) == listed
}

test "the brothers can't be merged through a third mention, even after a split" {
  set_time_limit(120s)
  tab = open_brothers()
  paste_marked(tab, "Burials", "1850", "Jón Einarsson died.")
  tab.click(word("Jón Einarsson"))
  merge_with(tab, elder)
  expect_refusal(tab)

  tab.click("Read the life of {elder}")
  tab.click("Split into 2 mentions")
  tab.click("Split")
  go_to(tab, "Records")
  tab.click("Manntal, 1835")
  select_name(tab, 3)
  expect_refusal(tab)
  open_mention(tab, "Burials, 1850", "Jón Einarsson")
  merge_with(tab, younger)
  expect tab.is_visible("Read the life of {younger}") and saved_records(tab).mergers.size == 1
}

test "a household isn't saved while two of its rows are one person" {
  set_time_limit(120s)
  tab = open_empty_farm()
  paste_marked(tab, "Manntal", "1835", census)
  select_name(tab, 3)
  merge_with(tab, "Jón Einarsson (seen 1835)")
  merged = saved_records(tab)
  tab.click("Read as a household")
  save_household(tab, "Hóll")
  expect tab.texts(css(".conflict h4")) == ["Refused: these two rows are already one person."]
  expect tab.texts(css(".conflict blockquote")) == both_lines
  expect saved_records(tab) == merged and tab.value("Farm") == "Hóll"

  tab.click("List row 4")
  expect tab.count(css(".conflict")) == 0
  tab.click("Save household")
  expect tab.is_visible("A household of 3") and saved_records(tab).mergers == merged.mergers
}

test "a household isn't saved if it would give someone two birth mothers" {
  set_time_limit(120s)
  tab = open_empty_farm()
  paste_marked(tab, "Baptisms", "1791", "Ari Jónsson, son of Helga")
  link(tab, "son")
  paste_marked(tab, "Census", "1801", "Guðrún Ólafsdóttir, 40\nAri Jónsson, her son, 10")
  tab.click(word("Ari Jónsson"))
  merge_with(tab, "Ari Jónsson (seen 1791)")
  merged = saved_records(tab)
  tab.click("Read as a household")
  tab.type("Age in row 1", "41")
  save_household(tab, "Hóll")
  expect tab.texts(css(".conflict h4")) == ["Refused: Ari Jónsson would have two birth mothers."]
  expect tab.texts(css(".conflict blockquote"))
    == ["Ari Jónsson, son of Helga", "Guðrún Ólafsdóttir, 40 Ari Jónsson, her son, 10"]
  expect saved_records(tab) == merged
  expect tab.value("Farm") == "Hóll" and tab.value("Age in row 1") == "41"
}

test "ties that conflict only with each other are refused with lines that aren't marked yet" {
  tab = open_empty_farm()
  open_household(tab, "Census", "1801", "Jón / Ari, his son / Una, his mother / Helga, his mother")
  tab.click("Save household")
  expect tab.texts(css(".conflict .statement"))
    == ["Una is the mother of Jón", "Helga is the mother of Jón"]
  expect saved_records(tab).mentions.is_empty()
}

test "two mothers who are listed in one household can't be one woman" {
  set_time_limit(120s)
  tab = open_empty_farm()
  open_household(
    tab,
    "Manntal",
    "1845",
    "Guðrún Jónsdóttir, vinnukona, 30 / Ari Pálsson, sonur hennar, 5 / Guðrún Jónsdóttir, vinnukona, 31",
  )
  tab.click("Save household")
  paste_marked(tab, "Letter", "1850", "Ari Pálsson, son of Guðrún")
  link(tab, "son")
  tab.click(word("Ari Pálsson"))
  expect tab.texts(css(".choice .verdict")) == ["Settle the mothers first"]

  tab.click(word("Guðrún"))
  merge_with(tab, "Guðrún Jónsdóttir (b. c. 1814)")
  tab.click(word("Ari Pálsson"))
  tab.click("Compare with Ari Pálsson (b. c. 1840)")
  expect tab.texts(css("dialog .verdict")) == ["Refused: two mothers"]
}

test "a story tells two listed namesakes as two people" {
  tab = open_empty_farm()
  open_household(tab, "Census", "1801", "Una / Jón, her son / Jón, her son")
  tab.click("Save household")
  expect copied_summary(tab, "Una (seen 1801)")
    == "Una was the mother of Jón [1] and another Jón. [1]"
}

test "a table can't be saved once another tab has changed what it shows" {
  set_time_limit(120s)
  tab = open_empty_farm()
  open_household(tab, "Manntal", "1835", census)
  tab.type("Farm", "Hóll")
  other = open_tab("/")
  paste_marked(other, "Deed", "1840", "Ari")
  expect not tab.is_disabled("Save household")

  other.click("Manntal, 1835")
  other.click("Read as a household")
  save_household(other, "Nes")
  expect tab.is_disabled("Save household") and tab.has_text(css("dialog .alert"), "have changed")
  tab.click("Cancel")
  expect ties(tab).size == 5

  tab.click("Read as a household")
  other.click("Delete this extract")
  other.click("Delete")
  expect tab.is_disabled("Save household") and tab.is_visible("wife of Einar Jónsson")
}

test "Escape asks first just when the table has been changed" {
  is_changed = each(false, true)
  tab = open_empty_farm()
  open_household(tab, "Manntal", "1835", census)
  if is_changed { tab.type("Age in row 1", "46") }
  tab.press("escape")
  expect tab.is_visible("Keep them") == is_changed
  expect (tab.count(css("dialog")) == 0) != is_changed
}
