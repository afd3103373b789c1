// Reading an extract as a household.
import test_tabs { BrowserTab, css, open_blank_tab, open_tab }
import ./driver {
  copied_summary, go_to, open_empty_farm, open_household, open_on, save_household, saved_records,
  ties, word,
}
import ./matching/wording { detail_text }
import ./rules/records { Records }
import ./sample/sample { sample_records }
import ./sample/scribe { Scribe }

with test_tabs

fn in_row(row: Int, selector: Str) -> Text { css("dialog tbody tr:nth-of-type({row}) {selector}") }

// What each row has filled in, as "name / sex / age / relation / of".
fn guesses(tab: BrowserTab) -> List<Text> {
  List.filled_by(tab.count(css("dialog tbody tr")), at => {
    fields = ["Name", "Sex", "Age", "Relation"].map(it => tab.value("{it} in row {at + 1}"))
    owners = tab.texts(in_row(at + 1, ".chip")).map(it => Text(it.cut('.').0))
    (fields + [owners.join(" ")]).map(it => if it == "" { "–" } else { it }).join(" / ")
  })
}

fn facts(tab: BrowserTab) -> List<Text> {
  saved_records(tab).facts.map(it => detail_text(it.detail))
}

test "a census is marked in one go, and one Undo takes it all back" {
  tab = open_empty_farm()
  open_household(
    tab,
    "Manntal",
    "1816",
    """
      Jón Einarsson, húsbóndi, 35 ára
      Kristín Pálsdóttir, kona hans, 31 árs
      Einar Jónsson, sonur þeirra, 6 ára
      Sigríður Bjarnadóttir, móðir hans, 59 ára
      """,
  )
  pasted = saved_records(tab)
  save_household(tab, "Hóll")
  expect tab.is_visible("A household of 4")
    and ties(tab) == [
      "Kristín Pálsdóttir is the wife of Jón Einarsson",
      "Jón Einarsson is the father of Einar Jónsson",
      "Kristín Pálsdóttir is the mother of Einar Jónsson",
      "Sigríður Bjarnadóttir is the mother of Jón Einarsson",
    ]
  expect copied_summary(tab, "Einar Jónsson (b. c. 1810)")
    == "Einar Jónsson was born about 1810. [1] He was the son of Jón Einarsson (b. c. 1781) [1] and Kristín Pálsdóttir (b. c. 1785). [1] He is recorded at Hóll in 1816. [1]"

  go_to(tab, "Records")
  tab.click("Undo")
  expect saved_records(tab) == pasted and pasted.mentions.is_empty()
  expect tab.count(css(".mention")) == 0 and not tab.is_visible("A household of 4")
}

test "each row is guessed from those above it" {
  tab = open_empty_farm()
  open_household(
    tab,
    "Manntal",
    "1835",
    """
      Hóll, 1. býli
      Einar Jónsson, húsbóndi, 55
      Sigríður Bjarnadóttir, hans kvinna, 51
      Jón Einarsson, sonur þeirra, 24
      Helga Oddsdóttir, kona hans, 22
      Ari Jónsson, þeirra barn, 3 vikna
      Guðrún Einarsdóttir, dóttir bónda, 19
      Þóra Pálsdóttir, vinnukona, 30
      Una Teitsdóttir, dóttir hennar, 5
      Páll Teitsson, sonur hennar, 3
      """,
  )
  expect tab.texts(in_row(2, ".words")) == ["Sigríður Bjarnadóttir, hans kvinna, 51"]
  expect guesses(tab) == [
    "Einar Jónsson / male / 55 / – / –",
    "Sigríður Bjarnadóttir / female / 51 / wife / 1",
    "Jón Einarsson / male / 24 / son / 1 2",
    "Helga Oddsdóttir / female / 22 / wife / 3",
    "Ari Jónsson / male / – / child / 3 4",
    "Guðrún Einarsdóttir / female / 19 / daughter / 1",
    "Þóra Pálsdóttir / female / 30 / – / –",
    "Una Teitsdóttir / female / 5 / daughter / 7",
    "Páll Teitsson / male / 3 / son / 7",
  ]
  tab.click("Save household")
  expect ties(tab).size == 9 and facts(tab).size == 8
}

test "what's left open has to be settled, and then the table is saved as it was changed" {
  ending = each("Save household", "Cancel")
  tab = open_empty_farm()
  open_household(
    tab,
    "Manntal",
    "1840",
    """
      Jón Einarsson, bóndi, 40
      Ari Pálsson, sonur konu hans, 12
      Guðrún Oddsdóttir, tengdamóðir hans, 70
      Helga Jónsdóttir, dóttir þeirra, 8
      """,
  )
  pasted = saved_records(tab)
  expect guesses(tab) == [
    "Jón Einarsson / male / 40 / – / –",
    "Ari Pálsson / male / 12 / son / –",
    "Guðrún Oddsdóttir / female / 70 / – / –",
    "Helga Jónsdóttir / female / 8 / daughter / –",
  ]
  expect tab.is_disabled("Save household")

  tab.type("Relation in row 2", "foster or stepchild")
  tab.click("Of in row 2")
  tab.click(css("[role=option]", text: "1. Jón Einarsson"))
  expect tab.is_disabled("Save household")
  tab.type("Relation in row 4", "None")
  tab.type("Age in row 3", "171")
  expect tab.is_disabled("Save household")
  expect tab.is_visible("Row 3 needs your attention before you can save.")
  tab.type("Age in row 3", "71")
  tab.click(ending)
  if ending == "Cancel" {
    expect saved_records(tab) == pasted and tab.count(css("dialog")) == 0
    return
  }

  expect ties(tab) == ["Jón Einarsson is the foster father of Ari Pálsson"]
  expect facts(tab) == ["Aged 40", "Aged 12", "Aged 71", "Aged 8"]
}

test "a name and a sex can be changed, a row left out, and “of” takes no third row" {
  tab = open_empty_farm()
  open_household(tab, "Manntal", "1840", "Oddur, prestur / Helga / Una / Páll / Ari, sonur hennar")
  tab.click("List row 1")
  tab.type("Name in row 2", " Helgi  Pálsson")
  tab.type("Sex in row 2", "Male")
  tab.type("Of in row 5", "helg")
  tab.press_in("Of in row 5", "enter")
  tab.click("Remove: 3. Una")
  tab.click("Of in row 5")
  expect tab.texts(css("[role=option]")) == ["3. Una", "4. Páll"]
  tab.click(css("[role=option]", text: "3. Una"))
  tab.type("Of in row 5", "Páll")
  expect tab.count(css("[role=option]:not([aria-disabled=true])")) == 0
  tab.click("Farm")
  tab.click("Save household")
  expect ties(tab) == ["Helgi Pálsson is the father of Ari", "Una is the mother of Ari"]
  expect tab.texts(css(".mention")) == ["Helga", "Una", "Páll", "Ari"]
}

test "what's already marked is shown, and saving adds only the list" {
  tab = open_tab("/")
  tab.click("General census, 1801")
  tab.click("Read as a household")
  expect List.filled_by(5, at => tab.texts(in_row(at + 1, ".known"))[3..].join(", ")) == [
    "49",
    "44, wife of Einar Jónsson",
    "20, son of Einar Jónsson, son of Sigríður Bjarnadóttir",
    "15, daughter of Einar Jónsson, daughter of Sigríður Bjarnadóttir",
    "73, mother of Einar Jónsson",
  ]
  save_household(tab, "Hóll")
  expect tab.is_visible("A household of 5")
  expect Records { ..saved_records(tab), listings: [] } == sample_records
}

test "an extract with no names has a table with nothing to save" {
  tab = open_empty_farm()
  open_household(tab, "Manntal", "1840", "Í eyði")
  expect tab.has_text(css("dialog"), "No line has a name") and tab.is_disabled("Save household")
}

fn quoted_lines(tab: BrowserTab) -> List<Text> { tab.texts(css("dialog .rowless blockquote")) }

test "the lines that have no row are quoted, until a name is marked there" {
  tab = open_empty_farm()
  open_household(
    tab,
    "Manntal",
    "1880",
    "Hóll, 1. býli\n\nJón Einarsson, bóndi, 40\nSæbjörg, tökubarn, 5",
  )
  expect guesses(tab) == ["Jón Einarsson / male / 40 / – / –"]
  expect quoted_lines(tab) == ["Hóll, 1. býli", "Sæbjörg, tökubarn, 5"]
  expect tab.has_text(css("dialog .rowless"), "Marking a name on a line gives it one")
  expect not tab.is_disabled("Save household")

  tab.click("Cancel")
  tab.click(word("Sæbjörg"))
  tab.click("Mark as a mention")
  tab.click("Read as a household")
  expect tab.texts(in_row(2, ".words")) == ["Sæbjörg, tökubarn, 5"]
  expect tab.value("Age in row 2") == "5" and quoted_lines(tab) == ["Hóll, 1. býli"]
}

table Line | text: Str              | has_row: Bool {
  known    | "Jón Einarsson, 40"    | true
  late     | "  hjá Unu"            | true
  unknown  | "Sæbjörg, tökubarn, 5" | false
  pronoun  | "kona hans"            | false
  dash     | "–"                    | false
  empty    | ""                     | false
  spaces   | " \t\u{a0}"            | false
}

test "each line that isn't blank is shown once, as a row or as having none" {
  set_time_limit(120s)
  lines: List<Line> = [each(Line.all), :known, each(Line.all)]
  var scribe = Scribe {}
  scribe.paste("Manntal", 1880, lines.map(it => it.text).join("\n"))
  tab = open_on(scribe)
  tab.click("Read as a household")
  rowless = lines.filter(it => not it.has_row and it is not :empty | :spaces)
  expect tab.texts(css("dialog .words"))
    == lines.filter(it => it.has_row).map(it => Text(it.text.trim()))
  expect quoted_lines(tab) == rowless.map(it => Text(it.text))
  expect tab.count(css("dialog .rowless")) == min(rowless.size, 1)
}

test "on a phone every field of a row fits the screen, and is wide enough for a name" {
  tab = open_blank_tab()
  tab.resize(360, 800)
  tab.visit("/")
  tab.click("Manntal, Hóll, 1816")
  tab.click("Read as a household")
  for field in ["Name", "Sex", "Age", "Relation"] {
    box = tab.bounding_box("{field} in row 4")
    expect box.width > 200.0 and box.x + box.width < 360.0
  }

  expect not tab.overflows_horizontally(css("dialog"))
  expect not tab.overflows_horizontally(css("dialog .scrolling"))
}
