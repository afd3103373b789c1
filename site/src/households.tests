// Reading an extract as a household, and what follows from its list.
import test_tabs { BrowserTab, css, open_blank_tab, open_tab }
import ./driver {
  copied_summary, correct_text, counts, go_to, link, merge_with, open_empty_farm, open_household,
  open_mention, open_on, paste_marked, reopen_from_copy, save_household, saved_records, ties, word,
}
import ./matching/wording { detail_text }
import ./rules/records { Records }
import ./sample/sample { sample_records }
import ./sample/scribe { Scribe }

with test_tabs

fn in_row(row: Int, selector: Str) -> Text { css("dialog tbody tr:nth-of-type({row}) {selector}") }

// What each row has filled in, as "name / sex / age / relation / of".
fn guesses(tab: BrowserTab) -> List<Text> {
  List.filled_by(tab.count(css("dialog tbody tr")), at => {
    fields = ["Name", "Sex", "Age", "Relation"].map(it => tab.value("{it} in row {at + 1}"))
    owners = tab.texts(in_row(at + 1, ".chip")).map(it => Text(it.cut('.').0))
    (fields + [owners.join(" ")]).map(it => if it == "" { "–" } else { it }).join(" / ")
  })
}

fn facts(tab: BrowserTab) -> List<Text> {
  saved_records(tab).facts.map(it => detail_text(it.detail))
}

test "a census is marked in one go, and one Undo takes it all back" {
  tab = open_empty_farm()
  open_household(
    tab,
    "Manntal",
    "1816",
    """
      Jón Einarsson, húsbóndi, 35 ára
      Kristín Pálsdóttir, kona hans, 31 árs
      Einar Jónsson, sonur þeirra, 6 ára
      Sigríður Bjarnadóttir, móðir hans, 59 ára
      """,
  )
  pasted = saved_records(tab)
  save_household(tab, "Hóll")
  expect tab.is_visible("A household of 4")
    and ties(tab) == [
      "Kristín Pálsdóttir is the wife of Jón Einarsson",
      "Jón Einarsson is the father of Einar Jónsson",
      "Kristín Pálsdóttir is the mother of Einar Jónsson",
      "Sigríður Bjarnadóttir is the mother of Jón Einarsson",
    ]
  expect copied_summary(tab, "Einar Jónsson (b. c. 1810)")
    == "Einar Jónsson was born about 1810. [1] He was the son of Jón Einarsson (b. c. 1781) [1] and Kristín Pálsdóttir (b. c. 1785). [1] He is recorded at Hóll in 1816. [1]"

  go_to(tab, "Records")
  tab.click("Undo")
  expect saved_records(tab) == pasted and pasted.mentions.is_empty()
  expect tab.count(css(".mention")) == 0 and not tab.is_visible("A household of 4")
}

test "each row is guessed from those above it" {
  tab = open_empty_farm()
  open_household(
    tab,
    "Manntal",
    "1835",
    """
      Hóll, 1. býli
      Einar Jónsson, húsbóndi, 55
      Sigríður Bjarnadóttir, hans kvinna, 51
      Jón Einarsson, sonur þeirra, 24
      Helga Oddsdóttir, kona hans, 22
      Ari Jónsson, þeirra barn, 3 vikna
      Guðrún Einarsdóttir, dóttir bónda, 19
      Þóra Pálsdóttir, vinnukona, 30
      Una Teitsdóttir, dóttir hennar, 5
      Páll Teitsson, sonur hennar, 3
      """,
  )
  expect tab.texts(in_row(2, ".words")) == ["Sigríður Bjarnadóttir, hans kvinna, 51"]
  expect guesses(tab) == [
    "Einar Jónsson / male / 55 / – / –",
    "Sigríður Bjarnadóttir / female / 51 / wife / 1",
    "Jón Einarsson / male / 24 / son / 1 2",
    "Helga Oddsdóttir / female / 22 / wife / 3",
    "Ari Jónsson / male / – / child / 3 4",
    "Guðrún Einarsdóttir / female / 19 / daughter / 1",
    "Þóra Pálsdóttir / female / 30 / – / –",
    "Una Teitsdóttir / female / 5 / daughter / 7",
    "Páll Teitsson / male / 3 / son / 7",
  ]
  tab.click("Save household")
  expect ties(tab).size == 9 and facts(tab).size == 8
}

test "what's left open has to be settled, and then the table is saved as it was changed" {
  ending = each("Save household", "Cancel")
  tab = open_empty_farm()
  open_household(
    tab,
    "Manntal",
    "1840",
    """
      Jón Einarsson, bóndi, 40
      Ari Pálsson, sonur konu hans, 12
      Guðrún Oddsdóttir, tengdamóðir hans, 70
      Helga Jónsdóttir, dóttir þeirra, 8
      """,
  )
  pasted = saved_records(tab)
  expect guesses(tab) == [
    "Jón Einarsson / male / 40 / – / –",
    "Ari Pálsson / male / 12 / son / –",
    "Guðrún Oddsdóttir / female / 70 / – / –",
    "Helga Jónsdóttir / female / 8 / daughter / –",
  ]
  expect tab.is_disabled("Save household")

  tab.type("Relation in row 2", "foster or stepchild")
  tab.click("Of in row 2")
  tab.click(css("[role=option]", text: "1. Jón Einarsson"))
  expect tab.is_disabled("Save household")
  tab.type("Relation in row 4", "None")
  tab.type("Age in row 3", "171")
  expect tab.is_disabled("Save household")
  expect tab.is_visible("Row 3 needs your attention before you can save.")
  tab.type("Age in row 3", "71")
  tab.click(ending)
  if ending == "Cancel" {
    expect saved_records(tab) == pasted and tab.count(css("dialog")) == 0
    return
  }

  expect ties(tab) == ["Jón Einarsson is the foster father of Ari Pálsson"]
  expect facts(tab) == ["Aged 40", "Aged 12", "Aged 71", "Aged 8"]
}

test "a name and a sex can be changed, a row left out, and “of” takes no third row" {
  tab = open_empty_farm()
  open_household(tab, "Manntal", "1840", "Oddur, prestur / Helga / Una / Páll / Ari, sonur hennar")
  tab.click("List row 1")
  tab.type("Name in row 2", " Helgi  Pálsson")
  tab.type("Sex in row 2", "Male")
  tab.type("Of in row 5", "helg")
  tab.press_in("Of in row 5", "enter")
  tab.click("Remove: 3. Una")
  tab.click("Of in row 5")
  expect tab.texts(css("[role=option]")) == ["3. Una", "4. Páll"]
  tab.click(css("[role=option]", text: "3. Una"))
  tab.type("Of in row 5", "Páll")
  expect tab.count(css("[role=option]:not([aria-disabled=true])")) == 0
  tab.click("Farm")
  tab.click("Save household")
  expect ties(tab) == ["Helgi Pálsson is the father of Ari", "Una is the mother of Ari"]
  expect tab.texts(css(".mention")) == ["Helga", "Una", "Páll", "Ari"]
}

test "what's already marked is shown, and saving adds only the list" {
  tab = open_tab("/")
  tab.click("General census, 1801")
  tab.click("Read as a household")
  expect List.filled_by(5, at => tab.texts(in_row(at + 1, ".known"))[3..].join(", ")) == [
    "49",
    "44, wife of Einar Jónsson",
    "20, son of Einar Jónsson, son of Sigríður Bjarnadóttir",
    "15, daughter of Einar Jónsson, daughter of Sigríður Bjarnadóttir",
    "73, mother of Einar Jónsson",
  ]
  save_household(tab, "Hóll")
  expect tab.is_visible("A household of 5")
  expect Records { ..saved_records(tab), listings: [] } == sample_records
}

test "an extract with no names has a table with nothing to save" {
  tab = open_empty_farm()
  open_household(tab, "Manntal", "1840", "Í eyði")
  expect tab.has_text(css("dialog"), "No line has a name") and tab.is_disabled("Save household")
}

fn quoted_lines(tab: BrowserTab) -> List<Text> { tab.texts(css("dialog .rowless blockquote")) }

test "the lines that have no row are quoted, until a name is marked there" {
  tab = open_empty_farm()
  open_household(
    tab,
    "Manntal",
    "1880",
    "Hóll, 1. býli\n\nJón Einarsson, bóndi, 40\nSæbjörg, tökubarn, 5",
  )
  expect guesses(tab) == ["Jón Einarsson / male / 40 / – / –"]
  expect quoted_lines(tab) == ["Hóll, 1. býli", "Sæbjörg, tökubarn, 5"]
  expect tab.has_text(css("dialog .rowless"), "Marking a name on a line gives it one")
  expect not tab.is_disabled("Save household")

  tab.click("Cancel")
  tab.click(word("Sæbjörg"))
  tab.click("Mark as a mention")
  tab.click("Read as a household")
  expect tab.texts(in_row(2, ".words")) == ["Sæbjörg, tökubarn, 5"]
  expect tab.value("Age in row 2") == "5" and quoted_lines(tab) == ["Hóll, 1. býli"]
}

table Line | text: Str              | has_row: Bool {
  known    | "Jón Einarsson, 40"    | true
  late     | "  hjá Unu"            | true
  unknown  | "Sæbjörg, tökubarn, 5" | false
  pronoun  | "kona hans"            | false
  dash     | "–"                    | false
  empty    | ""                     | false
  spaces   | " \t\u{a0}"            | false
}

test "each line that isn't blank is shown once, as a row or as having none" {
  set_time_limit(120s)
  lines: List<Line> = [each(Line.all), :known, each(Line.all)]
  var scribe = Scribe {}
  scribe.paste("Manntal", 1880, lines.map(it => it.text).join("\n"))
  tab = open_on(scribe)
  tab.click("Read as a household")
  rowless = lines.filter(it => not it.has_row and it is not :empty | :spaces)
  expect tab.texts(css("dialog .words"))
    == lines.filter(it => it.has_row).map(it => Text(it.text.trim()))
  expect quoted_lines(tab) == rowless.map(it => Text(it.text))
  expect tab.count(css("dialog .rowless")) == min(rowless.size, 1)
}

test "on a phone every field of a row fits the screen, and is wide enough for a name" {
  tab = open_blank_tab()
  tab.resize(360, 800)
  tab.visit("/")
  tab.click("Manntal, Hóll, 1816")
  tab.click("Read as a household")
  for field in ["Name", "Sex", "Age", "Relation"] {
    box = tab.bounding_box("{field} in row 4")
    expect box.width > 200.0 and box.x + box.width < 360.0
  }

  expect not tab.overflows_horizontally(css("dialog"))
  expect not tab.overflows_horizontally(css("dialog .scrolling"))
}

// The buttons and the reasons stay in view, however long the table is.

fn open_table(width: Int, height: Int, text: Str) -> BrowserTab {
  tab = open_blank_tab()
  tab.resize(width, height)
  tab.visit("/")
  tab.click("Start your own farm")
  open_household(tab, "Manntal", "1880", text)
  tab
}

// The dialog cuts off whatever is outside it.
fn is_in_view(tab: BrowserTab, target: Str, height: Int) -> Bool {
  (box, dialog) = (tab.bounding_box(target), tab.bounding_box(css("dialog")))
  max(dialog.y, 0.0) <= box.y
    and box.y + box.height <= min(dialog.y + dialog.height, F64(height))
    and dialog.x <= box.x
    and box.x + box.width <= dialog.x + dialog.width
}

test "twenty rows leave the buttons and the notice in view, and every field clear of them" {
  set_time_limit(240s)
  width = each(1280, 390)
  tab = open_table(width, 800, "Una, 9 / ".repeat(19) + "Ari Pálsson, sonur konu hans, 12")
  notice = css("dialog p", text: "Row 20 needs your attention before you can save.")
  pinned: List<Text> = ["Cancel", "Save household", notice]
  expect tab.is_disabled("Save household") and pinned.all(it => is_in_view(tab, it, 800))

  top = pinned.map(it => tab.bounding_box(it).y).min() else panic("there are three")
  var fields: List<Text> = ["Farm"]
  for row in 1..=20 {
    fields.push("List row {row}")
    for field in ["Name", "Sex", "Age", "Relation"] { fields.push("{field} in row {row}") }
  }

  for field in fields + ["Of in row 20"] {
    tab.focus(field)
    box = tab.bounding_box(field)
    expect (field, 0.0 < box.y and box.y + box.height <= top) == (field, true)
  }

  expect pinned.all(it => is_in_view(tab, it, 800))
}

test "whatever disables saving, the reason and the buttons are in view, in any window" {
  set_time_limit(240s)
  (width, height) = each((1280, 800), (360, 640), (800, 360))
  (line, reason) = each(
    ("Ari, sonur konu hans", "Row 1 needs your attention"),
    ("Sæbjörg, 5", "no rows to save"),
    ("Ari, 5", "have changed"),
  )

  tab = open_table(width, height, "{line} / ".repeat(25))
  if reason == "have changed" { open_tab("/").click("Mark 25 names") }
  expect tab.is_disabled("Save household")
  for target in ["Cancel", "Save household", css("dialog p", showing: reason)] {
    expect is_in_view(tab, target, height)
  }
}

test "a refusal is brought into view, clear of the buttons" {
  set_time_limit(120s)
  width = each(1280, 390)
  tab = open_table(width, 800, "Ari / ".repeat(12) + "Una, his mother / Helga, his mother")
  tab.click("Save household")
  refusal = tab.bounding_box(css(".conflict"))
  expect is_in_view(tab, css(".conflict"), 800) and is_in_view(tab, "Cancel", 800)
  expect refusal.y + refusal.height <= tab.bounding_box("Cancel").y
}

// A table that can't be saved keeps what was typed in it.

const census = """
  Einar Jónsson, bóndi, 45
  Sigríður Bjarnadóttir, kona hans, 41
  Jón Einarsson eldri, sonur þeirra, 14
  Jón Einarsson yngri, sonur þeirra, 13
  """

test "a household isn't saved if it would give someone two birth mothers" {
  set_time_limit(120s)
  tab = open_empty_farm()
  paste_marked(tab, "Baptisms", "1791", "Ari Jónsson, son of Helga")
  link(tab, "son")
  paste_marked(tab, "Census", "1801", "Guðrún Ólafsdóttir, 40\nAri Jónsson, her son, 10")
  tab.click(word("Ari Jónsson"))
  merge_with(tab, "Ari Jónsson (seen 1791)")
  merged = saved_records(tab)
  tab.click("Read as a household")
  tab.type("Age in row 1", "41")
  save_household(tab, "Hóll")
  expect tab.texts(css(".conflict h4")) == ["Refused: Ari Jónsson would have two birth mothers."]
  expect tab.texts(css(".conflict blockquote"))
    == ["Ari Jónsson, son of Helga", "Guðrún Ólafsdóttir, 40 Ari Jónsson, her son, 10"]
  expect saved_records(tab) == merged
  expect tab.value("Farm") == "Hóll" and tab.value("Age in row 1") == "41"
}

test "ties that conflict only with each other are refused with lines that aren't marked yet" {
  tab = open_empty_farm()
  open_household(tab, "Census", "1801", "Jón / Ari, his son / Una, his mother / Helga, his mother")
  tab.click("Save household")
  expect tab.texts(css(".conflict .statement"))
    == ["Una is the mother of Jón", "Helga is the mother of Jón"]
  expect saved_records(tab).mentions.is_empty()
}

test "a table can't be saved once another tab has changed what it shows" {
  set_time_limit(120s)
  tab = open_empty_farm()
  open_household(tab, "Manntal", "1835", census)
  tab.type("Farm", "Hóll")
  other = open_tab("/")
  paste_marked(other, "Deed", "1840", "Ari")
  expect not tab.is_disabled("Save household")

  other.click("Manntal, 1835")
  other.click("Read as a household")
  save_household(other, "Nes")
  expect tab.is_disabled("Save household") and tab.has_text(css("dialog .alert"), "have changed")
  tab.click("Cancel")
  expect ties(tab).size == 5

  tab.click("Read as a household")
  other.click("Delete this extract")
  other.click("Delete")
  expect tab.is_disabled("Save household") and tab.is_visible("wife of Einar Jónsson")
}

test "Escape asks first just when the table has been changed" {
  is_changed = each(false, true)
  tab = open_empty_farm()
  open_household(tab, "Manntal", "1835", census)
  if is_changed { tab.type("Age in row 1", "46") }
  tab.press("escape")
  expect tab.is_visible("Keep them") == is_changed
  expect (tab.count(css("dialog")) == 0) != is_changed
}

// Two rows of one household are different people.

test "a merger that breaks an older rule too is refused with both sets of passages" {
  var scribe = Scribe {}
  scribe.paste("Census", 1801, "Jón Pálsson, 40\nJón, his son, 9")
  (father, son) = (scribe.mark("Jón Pálsson"), scribe.mark("Jón"))
  scribe.link("his son", son, :son, father)
  scribe.archive.list_household(scribe.extract, [father, son])

  tab = open_on(scribe)
  tab.click(word("Jón"))
  tab.click("Compare with Jón Pálsson (seen 1801)")
  expect tab.texts(css("dialog .verdict")) == ["Refused: listed separately"]
  expect tab.texts(css(".conflict h4")) == [
    "Refused: a household lists them as two people.",
    "Refused: Jón would be their own ancestor.",
  ]
  expect tab.texts(css(".conflict blockquote"))
    == ["Jón Pálsson, 40 …", "… Jón, his son, 9", "Jón Pálsson, 40 Jón, his son, 9"]
  expect tab.texts(css("dialog footer button")) == ["Close"]
}

const elder = "Jón Einarsson (b. c. 1821)"
const younger = "Jón Einarsson (b. c. 1822)"

const both_lines: List<Text> = [
  "… Jón Einarsson eldri, sonur þeirra, 14 …",
  "… Jón Einarsson yngri, sonur þeirra, 13",
]

fn open_brothers() -> BrowserTab {
  tab = open_empty_farm()
  open_household(tab, "Manntal", "1835", census)
  save_household(tab, "Hóll")
  tab
}

// Selects the name on a line of the open extract.
fn select_name(tab: BrowserTab, line: Int) {
  tab.click(css("#text > :nth-child({line} of .mention)"))
}

// Compares the selected mention with the younger Jón.
fn expect_refusal(tab: BrowserTab) {
  tab.click("Compare with {younger}")
  expect tab.texts(css("dialog .verdict")) == ["Refused: listed separately"]
  expect tab.texts(css(".conflict blockquote")) == both_lines
  expect tab.texts(css("dialog footer button")) == ["Close"] and tab.count(css("dialog input")) == 0
  tab.click("Close")
}

test "two brothers called Jón are no match, and can't be merged" {
  set_time_limit(240s)
  since = each("nothing", "a reload", "a saved copy", "a correction")
  tab = open_brothers()
  match since {
    "a reload" => tab.reload()
    "a saved copy" => reopen_from_copy(tab)
    "a correction" => correct_text(tab, census.replace("bóndi", "húsbóndi"))
    else => {}
  }

  expect counts(tab) == ["1", "0", "4", "0"] and tab.is_visible("A household of 4")
  select_name(tab, 3)
  expect_refusal(tab)
}

test "a brother who is left out keeps his statements, and can be put back" {
  set_time_limit(120s)
  tab = open_brothers()
  listed = saved_records(tab)
  tab.click("Read as a household")
  tab.click("List row 4")
  tab.click("Save household")
  expect saved_records(tab) == Records { ..listed, listings: listed.listings[..3] }
  go_to(tab, "Matches")
  expect tab.texts(css(".verdict")) == ["Strong match"]

  go_to(tab, "Records")
  tab.click("Read as a household")
  expect not tab.is_checked("List row 4")
  tab.click("List row 4")
  save_household(tab, "Nes")
  expect saved_records(tab) == listed
}

test "the brothers can't be merged through a third mention, even after a split" {
  set_time_limit(120s)
  tab = open_brothers()
  paste_marked(tab, "Burials", "1850", "Jón Einarsson died.")
  tab.click(word("Jón Einarsson"))
  merge_with(tab, elder)
  expect_refusal(tab)

  tab.click("Read the life of {elder}")
  tab.click("Split into 2 mentions")
  tab.click("Split")
  go_to(tab, "Records")
  tab.click("Manntal, 1835")
  select_name(tab, 3)
  expect_refusal(tab)
  open_mention(tab, "Burials, 1850", "Jón Einarsson")
  merge_with(tab, younger)
  expect tab.is_visible("Read the life of {younger}") and saved_records(tab).mergers.size == 1
}

test "a household isn't saved while two of its rows are one person" {
  set_time_limit(120s)
  tab = open_empty_farm()
  paste_marked(tab, "Manntal", "1835", census)
  select_name(tab, 3)
  merge_with(tab, "Jón Einarsson (seen 1835)")
  merged = saved_records(tab)
  tab.click("Read as a household")
  save_household(tab, "Hóll")
  expect tab.texts(css(".conflict h4")) == ["Refused: these two rows are already one person."]
  expect tab.texts(css(".conflict blockquote")) == both_lines
  expect saved_records(tab) == merged and tab.value("Farm") == "Hóll"

  tab.click("List row 4")
  expect tab.count(css(".conflict")) == 0
  tab.click("Save household")
  expect tab.is_visible("A household of 3") and saved_records(tab).mergers == merged.mergers
}

test "two mothers who are listed in one household can't be one woman" {
  set_time_limit(120s)
  tab = open_empty_farm()
  open_household(
    tab,
    "Manntal",
    "1845",
    "Guðrún Jónsdóttir, vinnukona, 30 / Ari Pálsson, sonur hennar, 5 / Guðrún Jónsdóttir, vinnukona, 31",
  )
  tab.click("Save household")
  paste_marked(tab, "Letter", "1850", "Ari Pálsson, son of Guðrún")
  link(tab, "son")
  tab.click(word("Ari Pálsson"))
  expect tab.texts(css(".choice .verdict")) == ["Settle the mothers first"]

  tab.click(word("Guðrún"))
  merge_with(tab, "Guðrún Jónsdóttir (b. c. 1814)")
  tab.click(word("Ari Pálsson"))
  tab.click("Compare with Ari Pálsson (b. c. 1840)")
  expect tab.texts(css("dialog .verdict")) == ["Refused: two mothers"]
}

test "a story tells two listed namesakes as two people" {
  tab = open_empty_farm()
  open_household(tab, "Census", "1801", "Una / Jón, her son / Jón, her son")
  tab.click("Save household")
  expect copied_summary(tab, "Una (seen 1801)")
    == "Una was the mother of Jón [1] and another Jón. [1]"
}
