// Someone who has two given names is one person.
import test_tabs { BrowserTab, css }
import ./driver {
  correct_text, go_to, link, open_empty_farm, open_household, open_on, paste, paste_marked,
  reopen_from_copy, save_household, saved_records, state, ties, word,
}
import ./rules/fixtures { hunch }
import ./sample/scribe { Scribe }

with test_tabs

fn labels(tab: BrowserTab) -> List<Text> { saved_records(tab).mentions.map(it => it.label) }

// Selects from one word to another, and accepts the guess.
fn mark_by_hand(tab: BrowserTab, first: Str, last: Str) {
  tab.drag(word(first), word(last))
  tab.click("Mark as a mention")
}

test "a name that's marked by hand has both of its given names in the nominative" {
  tab = open_empty_farm()
  paste(tab, "Skírnir", "1872", "dóttir Jóns Páls Einarssonar")
  mark_by_hand(tab, "Jóns", "Einarssonar")
  expect labels(tab) == ["Jón Páll Einarsson"]
}

test "Anna María could be any Anna" {
  tab = open_empty_farm()
  paste_marked(tab, "Manntal", "1880", "Anna Jónsdóttir")
  paste(tab, "Skírnir", "1872", "Anna María")
  mark_by_hand(tab, "Anna", "María")
  expect tab.texts(css(".choice .verdict")) == ["No evidence yet"]
}

test "a father and a daughter who have two given names each are two people" {
  tab = open_empty_farm()
  paste_marked(tab, "Baptisms", "1872", "Anna María Jónsdóttir, daughter of Jón Páll Einarsson")
  expect labels(tab) == ["Anna María Jónsdóttir", "Jón Páll Einarsson"]
  link(tab, "daughter")
  expect ties(tab) == ["Jón Páll Einarsson is the father of Anna María Jónsdóttir"]
}

test "a girl who is baptized with two names matches herself in a census" {
  tab = open_empty_farm()
  paste_marked(tab, "Skírnir", "1872", "Anna María, dóttir Jóns Páls Einarssonar")
  expect saved_records(tab).mentions.map(it => (it.label[..], it.sex.name))
    == [("Anna María", "female"), ("Jón Páll Einarsson", "male")]
  link(tab, "dóttir")
  expect ties(tab) == ["Jón Páll Einarsson is the father of Anna María"]
  tab.click(word("Anna María"))
  state(tab, "Born in", "1872")

  open_household(tab, "Manntal", "1880", "Anna María Jónsdóttir, 8")
  tab.click("Save household")
  go_to(tab, "Matches")
  expect tab.texts(css(".match .name")) == ["Anna María", "Anna María Jónsdóttir"]
  expect tab.texts(css(".verdict")) == ["Fair match"]
}

test "a household's rows have whole names, which match by the first given name and the surname" {
  set_time_limit(120s)
  names: List<Text> = ["Jón Páll Einarsson", "Guðrún Ljótunn Oddsdóttir", "Anna María Jónsdóttir"]
  tab = open_empty_farm()
  open_household(
    tab,
    "Manntal",
    "1880",
    "{names[0]}, bóndi, 40 / {names[1]}, kona hans, 38 / {names[2]}, dóttir þeirra, 8",
  )
  expect [1, 2, 3].map(row => tab.value("Name in row {row}")) == names
  save_household(tab, "Hóll")
  expect labels(tab) == names and ties(tab).size == 3
  expect tab.count(css(".leaf footer button")) == 0

  open_household(
    tab,
    "Manntal",
    "1890",
    "Jón Sigurðsson, vinnumaður, 49 / Anna Jónsdóttir, vinnukona, 18 / María Jónsdóttir, vinnukona, 18",
  )
  save_household(tab, "Hóll")
  go_to(tab, "Matches")
  expect tab.texts(css(".match .name")) == ["Anna María Jónsdóttir", "Anna Jónsdóttir"]
  expect tab.texts(css(".verdict")) == ["Fair match"]
}

test "given names that agree are one person, with a patronymic or without" {
  tab = open_empty_farm()
  paste_marked(
    tab,
    "Skírnir",
    "1872",
    """
      Jón Ari Páll Einarsson
      Anna Helga Jónsdóttir
      faðir Önnu Maríu Jónsdóttur
      Börn: Þóra Kristín, Jón Páll og Einar
      """,
  )
  expect labels(tab) == [
    "Jón Ari Páll Einarsson", "Anna Helga Jónsdóttir", "Anna María Jónsdóttir", "Þóra Kristín",
    "Jón Páll", "Einar",
  ]
}

test "names that don't agree stay apart, and so do initials and words that aren't known" {
  lines: List<(Text, List<Text>)> = [
    ("Þá seldi Jón Einari Pálssyni jörðina", ["Jón", "Einar Pálsson"]),
    ("sonur Jóns Einar Jónsson", ["Jón", "Einar Jónsson"]),
    ("móðir Ara Guðrún Pálsdóttir", ["Ari", "Guðrún Pálsdóttir"]),
    ("Jón Einarsson Páll Oddsson", ["Jón Einarsson", "Páll Oddsson"]),
    ("Ari\tPáll Oddsson", ["Ari", "Páll Oddsson"]),
    ("Séra Teitur Oddsson", ["Teitur Oddsson"]),
    ("Ljótunn Sigríður Oddsdóttir", ["Sigríður Oddsdóttir"]),
    ("Torfi P. Einarsson", ["Torfi"]),
  ]

  tab = open_empty_farm()
  paste_marked(tab, "Dómabók", "1872", lines.map(it => it.0).join("\n"))
  expect labels(tab) == lines.flat_map(it => it.1)
}

test "two people whom the rule joins can be marked alone, and stay two" {
  set_time_limit(240s)
  since = each("a reload", "a saved copy", "a correction")
  tab = open_empty_farm()
  paste(tab, "Skírnir", "1872", "Vottar: Jón Páll Einarsson")
  expect tab.is_visible("Mark 1 name")
  tab.click(word("Jón"))
  expect tab.texts(css(".word.selected")) == ["Jón", "Páll", "Einarsson"]
  tab.click(word("Jón"))
  tab.click("Mark as a mention")
  tab.click(word("Páll"))
  tab.click("Mark as a mention")
  match since {
    "a reload" => tab.reload()
    "a saved copy" => reopen_from_copy(tab)
    else => correct_text(tab, "Skírnarvottar: Jón Páll Einarsson")
  }

  expect tab.texts(css(".mention")) == ["Jón", "Páll Einarsson"]
  expect labels(tab) == ["Jón", "Páll Einarsson"]
}

test "work that was saved with names cut in half opens as it was" {
  var scribe = Scribe {}
  scribe.paste("Skírnir", 1872, "Anna María, dóttir Jóns Páls Einarssonar")
  (_, maria, father) =
    (scribe.mark("Anna"), scribe.mark("María"), scribe.mark("Jóns Páls Einarssonar"))
  scribe.archive.relabel(father, :name, "Jón Páls Einarsson", :male)
  scribe.link("dóttir", maria, :daughter, father)
  scribe.paste("Manntal", 1880, "Jón Páll Einarsson, bóndi, 40")
  farmer = scribe.mark("Jón", [:aged(40)])
  scribe.archive.list_household(scribe.extract, [farmer])
  scribe.archive.merge(father, farmer, hunch)

  tab = open_on(scribe)
  tab.click("Skírnir, 1872")
  expect tab.texts(css(".mention")) == ["Anna", "María", "Jóns Páls Einarssonar"]
  expect ties(tab) == ["Jón Páls Einarsson is the father of María"]

  tab.click("Manntal, 1880")
  expect tab.texts(css(".mention")) == ["Jón"] and tab.is_visible("A household of 1")
  tab.click("Read as a household")
  expect tab.texts(css("dialog .known")) == ["Jón", "Male", "40"]
  tab.click("Save household")
  expect saved_records(tab) == scribe.archive.records
}
