// How names are read, how they are compared, and what a clue says of them.
import test_tabs { BrowserTab, css }
import ./driver {
  cards, correct_text, go_to, link, offer, open_empty_farm, open_household, open_households,
  open_mention, open_on, paste, paste_marked, reopen_from_copy, save_household, saved_records,
  state, ties, word,
}
import ./rules/fixtures { hunch }
import ./rules/records { Ground }
import ./sample/people_fixtures { add_family }
import ./sample/scribe { Scribe }

with test_tabs

test "a shortened or Danish surname is dotted after a name that's known, and no other such word is" {
  tab = open_empty_farm()
  text = """
    Jón Einarss. seldi.
    Helga Sigurðard. keypti.
    Kolur Kolsson vottar.
    Guðrún Thorsen kom.
    Jóni frá Selfoss var greitt.
    Old Parson signed.
    Þá Kolss fór.
    """
  paste_marked(tab, "Deed", "1800", text, names: 5)
  expect saved_records(tab).mentions.map(it => "{it.label} ({it.sex.name})") == [
    "Jón Einarsson (male)", "Helga Sigurðardóttir (female)", "Kolur Kolsson (male)",
    "Guðrún Thorsen (female)", "Jón (male)",
  ]
  expect tab.count(css(".word.spot")) == 0
}

// One surname can have two forms, and two surnames can look alike.

// Two censuses of Hóll, whose ages agree.
fn open_born_together(earlier: Str, later: Str) -> BrowserTab {
  tab = open_empty_farm()
  for (name, year, age) in [(earlier, "1801", "30"), (later, "1816", "45")] {
    paste_marked(tab, "Census", year, "{name}, {age}", names: 1)
    tab.click(word(name))
    state(tab, "Age", age)
    state(tab, "Lives at", "Hóll")
  }

  tab
}

test "the -s and -ar forms of a surname match, and each keeps its spelling" {
  (earlier, later) =
    each(("Jón Sigurðsson", "Jón Sigurðarson"), ("Guðrún Björnsdóttir", "Guðrún Bjarnardóttir"))

  tab = open_born_together(earlier, later)
  expect tab.texts(css("[role=tab]")) == ["Records 2", "Matches 1", "People 0", "Unresolved 2"]
  go_to(tab, "Matches")
  expect tab.texts(css(".match .name")) == [earlier, later]
  expect tab.texts(css(".verdict")) == ["Fair match"] and tab.count(css(".doubt")) == 0
}

test "surnames from different names stay different" {
  later = each("Jón Bjarnarson", "Jón Björnsson")
  tab = open_born_together("Jón Bjarnason", later)
  expect tab.texts(css("[role=tab]"))[1] == "Matches 0"
  tab.click("Compare with Jón Bjarnason (b. c. 1771)")
  expect tab.texts(css("dialog .doubt")) == ["Their surnames differ."]
}

test "a surname matches in capitals, or with its accents pasted as characters of their own" {
  later = each("GUÐRÚN ÓLAFSDÓTTIR", "Guðru\u{301}n O\u{301}lafsdo\u{301}ttir")
  tab = open_born_together("Guðrún Ólafsdóttir", later)
  go_to(tab, "Matches")
  expect tab.texts(css(".match .name")) == ["Guðrún Ólafsdóttir", "Guðrún Ólafsdóttir"]
}

test "another form of their name is no reason to merge two men, but a search knows it" {
  tab = open_empty_farm()
  paste_marked(tab, "Deed", "1700", "Jón Sigurðsson sold it. Jón signed.", names: 2)
  tab.click(word("Jón"))
  tab.click("Compare with Jón Sigurðsson (seen 1700)")
  for reason in ["Same first name", "Namesakes", "Both are Jón Sigurðarson"] {
    tab.type("Your reason", reason)
    expect tab.is_disabled("Merge them")
  }

  tab.type("Your reason", "The seller signs")
  tab.click("Merge them")
  go_to(tab, "People")
  tab.type("Find a person", "Sigurðarson")
  expect tab.texts(css(".roll .name")) == ["Jón Sigurðsson"]
}

// Someone who has two given names is one person.

fn labels(tab: BrowserTab) -> List<Text> { saved_records(tab).mentions.map(it => it.label) }

// Selects from one word to another, and accepts the guess.
fn mark_by_hand(tab: BrowserTab, first: Str, last: Str) {
  tab.drag(word(first), word(last))
  tab.click("Mark as a mention")
}

test "a name that's marked by hand has both of its given names in the nominative" {
  tab = open_empty_farm()
  paste(tab, "Skírnir", "1872", "dóttir Jóns Páls Einarssonar")
  mark_by_hand(tab, "Jóns", "Einarssonar")
  expect labels(tab) == ["Jón Páll Einarsson"]
}

test "Anna María could be any Anna" {
  tab = open_empty_farm()
  paste_marked(tab, "Manntal", "1880", "Anna Jónsdóttir")
  paste(tab, "Skírnir", "1872", "Anna María")
  mark_by_hand(tab, "Anna", "María")
  expect tab.texts(css(".choice .verdict")) == ["No evidence yet"]
}

test "a father and a daughter who have two given names each are two people" {
  tab = open_empty_farm()
  paste_marked(tab, "Baptisms", "1872", "Anna María Jónsdóttir, daughter of Jón Páll Einarsson")
  expect labels(tab) == ["Anna María Jónsdóttir", "Jón Páll Einarsson"]
  link(tab, "daughter")
  expect ties(tab) == ["Jón Páll Einarsson is the father of Anna María Jónsdóttir"]
}

test "a girl who is baptized with two names matches herself in a census" {
  tab = open_empty_farm()
  paste_marked(tab, "Skírnir", "1872", "Anna María, dóttir Jóns Páls Einarssonar")
  expect saved_records(tab).mentions.map(it => (it.label[..], it.sex.name))
    == [("Anna María", "female"), ("Jón Páll Einarsson", "male")]
  link(tab, "dóttir")
  expect ties(tab) == ["Jón Páll Einarsson is the father of Anna María"]
  tab.click(word("Anna María"))
  state(tab, "Born in", "1872")

  open_household(tab, "Manntal", "1880", "Anna María Jónsdóttir, 8")
  tab.click("Save household")
  go_to(tab, "Matches")
  expect tab.texts(css(".match .name")) == ["Anna María", "Anna María Jónsdóttir"]
  expect tab.texts(css(".verdict")) == ["Fair match"]
}

test "a household's rows have whole names, which match by the first given name and the surname" {
  set_time_limit(120s)
  names: List<Text> = ["Jón Páll Einarsson", "Guðrún Ljótunn Oddsdóttir", "Anna María Jónsdóttir"]
  tab = open_empty_farm()
  open_household(
    tab,
    "Manntal",
    "1880",
    "{names[0]}, bóndi, 40 / {names[1]}, kona hans, 38 / {names[2]}, dóttir þeirra, 8",
  )
  expect [1, 2, 3].map(row => tab.value("Name in row {row}")) == names
  save_household(tab, "Hóll")
  expect labels(tab) == names and ties(tab).size == 3
  expect tab.count(css(".leaf footer button")) == 0

  open_household(
    tab,
    "Manntal",
    "1890",
    "Jón Sigurðsson, vinnumaður, 49 / Anna Jónsdóttir, vinnukona, 18 / María Jónsdóttir, vinnukona, 18",
  )
  save_household(tab, "Hóll")
  go_to(tab, "Matches")
  expect tab.texts(css(".match .name")) == ["Anna María Jónsdóttir", "Anna Jónsdóttir"]
  expect tab.texts(css(".verdict")) == ["Fair match"]
}

test "given names that agree are one person, with a patronymic or without" {
  tab = open_empty_farm()
  paste_marked(
    tab,
    "Skírnir",
    "1872",
    """
      Jón Ari Páll Einarsson
      Anna Helga Jónsdóttir
      faðir Önnu Maríu Jónsdóttur
      Börn: Þóra Kristín, Jón Páll og Einar
      """,
  )
  expect labels(tab) == [
    "Jón Ari Páll Einarsson", "Anna Helga Jónsdóttir", "Anna María Jónsdóttir", "Þóra Kristín",
    "Jón Páll", "Einar",
  ]
}

test "names that don't agree stay apart, and so do initials and words that aren't known" {
  lines: List<(Text, List<Text>)> = [
    ("Þá seldi Jón Einari Pálssyni jörðina", ["Jón", "Einar Pálsson"]),
    ("sonur Jóns Einar Jónsson", ["Jón", "Einar Jónsson"]),
    ("móðir Ara Guðrún Pálsdóttir", ["Ari", "Guðrún Pálsdóttir"]),
    ("Jón Einarsson Páll Oddsson", ["Jón Einarsson", "Páll Oddsson"]),
    ("Ari\tPáll Oddsson", ["Ari", "Páll Oddsson"]),
    ("Séra Teitur Oddsson", ["Teitur Oddsson"]),
    ("Ljótunn Sigríður Oddsdóttir", ["Sigríður Oddsdóttir"]),
    ("Torfi P. Einarsson", ["Torfi"]),
  ]

  tab = open_empty_farm()
  paste_marked(tab, "Dómabók", "1872", lines.map(it => it.0).join("\n"))
  expect labels(tab) == lines.flat_map(it => it.1)
}

test "two people whom the rule joins can be marked alone, and stay two" {
  set_time_limit(240s)
  since = each("a reload", "a saved copy", "a correction")
  tab = open_empty_farm()
  paste(tab, "Skírnir", "1872", "Vottar: Jón Páll Einarsson")
  expect tab.is_visible("Mark 1 name")
  tab.click(word("Jón"))
  expect tab.texts(css(".word.selected")) == ["Jón", "Páll", "Einarsson"]
  tab.click(word("Jón"))
  tab.click("Mark as a mention")
  tab.click(word("Páll"))
  tab.click("Mark as a mention")
  match since {
    "a reload" => tab.reload()
    "a saved copy" => reopen_from_copy(tab)
    else => correct_text(tab, "Skírnarvottar: Jón Páll Einarsson")
  }

  expect tab.texts(css(".mention")) == ["Jón", "Páll Einarsson"]
  expect labels(tab) == ["Jón", "Páll Einarsson"]
}

test "work that was saved with names cut in half opens as it was" {
  var scribe = Scribe {}
  scribe.paste("Skírnir", 1872, "Anna María, dóttir Jóns Páls Einarssonar")
  (_, maria, father) =
    (scribe.mark("Anna"), scribe.mark("María"), scribe.mark("Jóns Páls Einarssonar"))
  scribe.archive.relabel(father, :name, "Jón Páls Einarsson", :male)
  scribe.link("dóttir", maria, :daughter, father)
  scribe.paste("Manntal", 1880, "Jón Páll Einarsson, bóndi, 40")
  farmer = scribe.mark("Jón", [:aged(40)])
  scribe.archive.list_household(scribe.extract, [farmer])
  scribe.archive.merge(father, farmer, hunch)

  tab = open_on(scribe)
  tab.click("Skírnir, 1872")
  expect tab.texts(css(".mention")) == ["Anna", "María", "Jóns Páls Einarssonar"]
  expect ties(tab) == ["Jón Páls Einarsson is the father of María"]

  tab.click("Manntal, 1880")
  expect tab.texts(css(".mention")) == ["Jón"] and tab.is_visible("A household of 1")
  tab.click("Read as a household")
  expect tab.texts(css("dialog .known")) == ["Jón", "Male", "40"]
  tab.click("Save household")
  expect saved_records(tab) == scribe.archive.records
}

// Words such as "yngri" and "á Hóli" are no surnames, and any given name can make one.

const wives = "match: Guðrún Pálsdóttir / Guðrún Pálsdóttir"

fn open_farmers(later: Str) -> BrowserTab {
  open_households([
    (1835, "Jón Einarsson yngri, bóndi, 40 / Guðrún Pálsdóttir, kona hans, 38"),
    (1840, "{later}, bóndi, 45 / Guðrún Pálsdóttir, kona hans, 43"),
  ])
}

test "farmers are told apart by their patronymics, or as the elder and the younger" {
  (later, marked, doubt) = each(
    ("Jón Oddsson yngri", "Jón Oddsson", "Their surnames differ."),
    (
      "Jón Einarsson eldri",
      "Jón Einarsson",
      "One is called eldri (the elder), and the other yngri (the younger).",
    ),
  )

  tab = open_farmers(later)
  expect cards(tab) == ["Fair {wives}"] and offer(tab).is_empty()
  expect not tab.has_text(css(".evidence"), "husband")
  go_to(tab, "Records")
  open_mention(tab, "Manntal, 1840", marked)
  tab.click("Compare with Jón Einarsson yngri (b. c. 1795)")
  expect tab.texts(css("dialog .verdict")) == ["Doubtful"]
  expect tab.texts(css("dialog .doubt")) == [doubt]
}

test "a word after a name parts no man from himself, and each mention keeps its whole name" {
  later = each("Jón Einarsson", "Jón á Hóli")
  tab = open_farmers(later)
  expect cards(tab).sorted() == ["Strong {wives}", "Strong match: Jón Einarsson yngri / {later}"]
  tab.click("Merge 2 strong matches")
  expect saved_records(tab).mentions.filter(it => it.sex == :male).map(it => it.label)
    == ["Jón Einarsson yngri", later]
}

test "a Pálsson can be the son of Jón Páll" {
  tab = open_households([
    (1835, "Jón Páll Einarsson, bóndi, 40 / Einar, sonur hans, 10"),
    (1845, "Einar Pálsson, vinnumaður, 20"),
  ])
  expect cards(tab) == ["Fair match: Einar / Einar Pálsson"] and tab.count(css(".doubt")) == 0
}

// A clue about like-named relatives says only what's true of both.

const jons = "match: Jón Einarsson / Jón Einarsson"

fn open_fathers(child: Str, later_child: Str) -> BrowserTab {
  open_households([
    (1835, "Jón Einarsson, bóndi, 40 / {child}"),
    (1840, "Jón Einarsson, bóndi, 45 / {later_child}"),
  ])
}

fn clues(tab: BrowserTab) -> List<Text> { tab.texts(css(".matches .clue")) }

test "a daughter Kristín and a son Kristinn are no clue" {
  tab = open_fathers("Kristín Jónsdóttir, dóttir hans, 10", "Kristinn Jónsson, sonur hans, 3")
  expect cards(tab) == ["Fair {jons}"] and offer(tab).is_empty()
  expect clues(tab) == [
    "Their years of birth agree: c. 1795 and c. 1795.",
    "Both lived at Hóll, within a generation.",
  ]
}

test "a clue gives a later given name only if both have it" {
  later = each("Anna Jónsdóttir", "Anna María Jónsdóttir")
  tab = open_fathers("Anna María Jónsdóttir, dóttir hans, 10", "{later}, dóttir hans, 15")
  expect cards(tab).has("Strong {jons}") and clues(tab).has("Each has a daughter called {later}.")
}

test "and the same goes for yngri" {
  later = each("Jón Einarsson", "Jón Einarsson yngri")
  expect clues(open_farmers(later)).has("Each has a husband called {later}.")
}

test "grounds that are already saved stay as they are" {
  var scribe = Scribe {}
  (one, _) = add_family(edit scribe, "Jón", :daughter, "Kristín Jónsdóttir")
  (other, _) = add_family(edit scribe, "Jón", :son, "Kristinn Jónsson")
  text = "Each has a daughter called Kristín Jónsdóttir."
  scribe.archive.merge(one, other, [Ground { basis: :family, text }])
  tab = open_on(scribe)
  go_to(tab, "People")
  tab.click("Jón (seen 1800)")
  expect tab.texts(css(".mergers li p")) == [text]
}
