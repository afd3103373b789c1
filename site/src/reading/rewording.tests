import ../rules/archive { Archive }
import ../rules/loading { is_whole }
import ../sample/scribe { Scribe }

// What the marks cover, and their labels, once "Jón Pálsson and his wife Helga" has been corrected.
fn marks_after(text: Str) -> List<Text> {
  var scribe = Scribe {}
  scribe.paste("Deed", 1700, "Jón Pálsson and his wife Helga")
  jon = scribe.mark("Jón Pálsson")
  scribe.link("his wife", scribe.mark("Helga"), :wife, jon)
  records =
    reword(scribe.archive.records, Extract { id: scribe.extract, source: "Deed", year: none, text })
  expect is_whole(records)
  records.mentions.map(it => "{words_at(text, it.span)}={it.label}")
    + records.ties.map(it => Text(words_at(text, it.phrase)))
}

expect marks_after("Þá came Jón Pálsson, 40, and his young wife Helga.")
  == ["Jón Pálsson=Jón Pálsson", "Helga=Helga", "his young wife"]

expect marks_after("Jóni Pálssyni and his widow Halla")
  == ["Jóni Pálssyni=Jón Pálsson", "Halla=Halla", "his widow"]

expect marks_after("Jón Pálsson and his wife") fails LostMark { words: "Helga" }

test "any correction keeps the records whole, or is refused" (text: Text) {
  _ = marks_after("Jón {text} wife Helga") catch _ { return }
}

test "a mark doesn't take in words that are added beside it, though they begin or end alike" {
  for text in [
    "Jón Einarsson and Jón Pálsson and his wife Helga",
    "Jón Einarsson, 70\nJón Pálsson and his wife Helga",
    "Jón Pálsson and his son Ari and his wife Helga",
    "Jón and Ari Pálsson and Jón Pálsson and his wife Helga",
    "Þá Jón Pálsson and Ari Pálsson and his wife Helga",
  ] {
    expect marks_after(text) == ["Jón Pálsson=Jón Pálsson", "Helga=Helga", "his wife"]
  }
}

// The lines that the marks are on, once a census has been corrected.
fn lines_after(before: Str, names: [Str], text: Str) -> List<Int> {
  var scribe = Scribe {}
  scribe.paste("Census", 1801, before)
  for name in names { _ = scribe.mark(name) }
  reword(scribe.archive.records, Extract {
    id: scribe.extract,
    source: "Census",
    year: none,
    text,
  }).mentions.map(it => text[..it.span.start].bytes.count(byte => byte == '\n') + 1)
}

test "a mark stays with its own line, and doesn't pass to a namesake's" {
  expect lines_after("Jón, 40", ["Jón"], "Jón, 70\nJón, 40") == [2]
  expect lines_after("Jón, 70\nJón, 40", ["Jón"], "Jón, 40") fails LostMark { words: "Jón" }
  expect lines_after("Jón, 40\n\nAri, 9", ["Jón", "Ari"], "\nJón, 41\nAri, 8") == [2, 3]
}

test "the marks outlast a long addition in front of them" {
  before = "Jón and Jón Pálsson and Jón Pálsson"
  names = ["Jón", "Jón Pálsson", "Jón Pálsson"]
  expect lines_after(before, names, "Jón and ".repeat(251) + before) == [1, 1, 1]
}

test "lines that change places aren't taken for respellings of each other" {
  before = "Jón, 40\nUna, 38\nPáll, 12\nAri, 9"
  expect lines_after(before, ["Jón", "Ari"], "Ari, 9\nUna, 38\nPáll, 12\nJón, 40") fails LostMark {
    words: "Jón",
  }
}

test "names that change places don't exchange their marks" {
  expect lines_after("Jón sold it to Ari", ["Jón", "Ari"], "Ari sold it to Jón") fails LostMark {
    words: "Jón",
  }

  expect lines_after(
    "Jón, 40\nUna, 38\nAri, 9",
    ["Jón"],
    "Ari, 8\nUna, 38\nJón, 41",
  ) fails LostMark { words: "Jón" }
}

test "a mark takes in a middle name, but not a second man" {
  expect marks_after("Jón Ari Pálsson and his wife Helga")[0] == "Jón Ari Pálsson=Jón Ari Pálsson"
  expect marks_after("Jón Einarsson and Ari Pálsson and his wife Helga") fails LostMark {
    words: "Jón Pálsson",
  }
}

// So few names, in so few forms, that most lines begin or end as another does.
table Person    | name: Str {
  jon           | "Jón"
  jon_palsson   | "Jón Pálsson"
  jon_einarsson | "Jón Einarsson"
  ari_palsson   | "Ari Pálsson"
}

type Fate = kept | added | dropped | respelled
data Line { person: Person, is_marked: Bool, fate: Fate }
type Census = List<Line> where it.size <= 8

// A line that gives way to another is read as respelled, so each change has a kept line after it.
test "each mark follows its own line through any additions, removals and respellings" (
  census: Census,
) {
  var before = "", after = "", marks = List<Span>(), wanted = List<Span>(), is_lost = false
  for age, line in census {
    name = line.person.name
    respelled = name.replace("Jón", "Jóni").replace("son", "syni")
    new_name = if line.fate == :respelled { respelled } else { Text(name) }
    if line.is_marked and line.fate != :added {
      marks.push(Span { start: before.size, end: before.size + name.size })
      wanted.push(Span { start: after.size, end: after.size + new_name.size })
      is_lost = is_lost or line.fate == :dropped
    }

    ending = if line.fate == :kept { "" } else { "Jón Pálsson, {age + 50}\n" }
    before.add(if line.fate == :added { ending } else { "{name}, {age}\n{ending}" })
    after.add(if line.fate == :dropped { ending } else { "{new_name}, {age}\n{ending}" })
  }

  var archive = Archive()
  id = archive.add_extract("Census", 1801, before)
  for span in marks {
    _ = archive.mark(id, span, :name, words_at(before, span), :male)
  }

  corrected = Extract { id, source: "Census", year: 1801, text: after }
  if is_lost {
    expect reword(archive.records, corrected) fails LostMark { .. }
  } else {
    expect reword(archive.records, corrected).mentions.map(it => it.span) == wanted
  }
}

test "marks never overlap or change order, whatever words are put in place of others" (
  before: List<Person>,
  after: List<Person>,
) {
  var scribe = Scribe {}
  scribe.paste("Deed", 1700, before.map(it => it.name).join(" "))
  for it in before { _ = scribe.mark(it.name) }
  text = after.map(it => it.name).join(" ")
  records = reword(scribe.archive.records, Extract {
    id: scribe.extract,
    source: "Deed",
    year: none,
    text,
  }) catch _ {
    return
  }

  expect is_whole(records)
  for at in 1..records.mentions.size {
    expect records.mentions[at - 1].span.end < records.mentions[at].span.start
  }
}

test "names that are added anywhere in a line are accepted, and every mark keeps its words" (
  first: List<Person>,
  added: List<Person>,
  rest: List<Person>,
) {
  var scribe = Scribe {}
  scribe.paste("Deed", 1700, (first + rest).map(it => it.name).join(" and "))
  for it in first + rest { _ = scribe.mark(it.name) }
  text = (first + added + rest).map(it => it.name).join(" and ")
  corrected = Extract { id: scribe.extract, source: "Deed", year: none, text }
  expect reword(scribe.archive.records, corrected).mentions.map(it => Text(words_at(text, it.span)))
    == (first + rest).map(it => Text(it.name))
}

table Separator | written: Str {
  comma         | ", "
  word          | " and "
  age           | ", 40\n"
}

test "however people are put in another order, each mark keeps its person or is refused" (
  ranks: (u8, u8, u8, u8),
  was: Separator,
  now: Separator,
) {
  ranked = [
    ("Jón Pálsson", ranks.0),
    ("Ari", ranks.1),
    ("Una", ranks.2),
    ("Oddur Árnason", ranks.3),
  ]
  var scribe = Scribe {}
  scribe.paste("Deed", 1700, ranked.map(it => it.0).join(was.written))
  for (name, _) in ranked { _ = scribe.mark(name) }
  text = ranked.sorted_by(it => it.1).map(it => it.0).join(now.written)
  corrected = Extract { id: scribe.extract, source: "Deed", year: none, text }
  records = reword(scribe.archive.records, corrected) catch _ {
    expect not (ranks.0 <= ranks.1 <= ranks.2 <= ranks.3)
    return
  }

  expect records.mentions.map(it => Text(words_at(text, it.span))) == ranked.map(it => Text(it.0))
}

test "no mark is stretched over someone who is added inside it" (
  has_surname: Bool,
  separator: Separator,
  is_namesake: Bool,
) {
  first = if has_surname { "Jón Einarsson" } else { "Jón" }
  second = if is_namesake { "Jón Pálsson" } else { "Ari Pálsson" }
  marks = marks_after("{first}{separator.written}{second} and his wife Helga") catch _ {
    expect not is_namesake
    return
  }

  expect marks[0] == "Jón Pálsson=Jón Pálsson"
}

test "a name that the historian typed herself outlasts a respelling" {
  var scribe = Scribe {}
  scribe.paste("Deed", 1700, "Jon Poulsen sold it")
  scribe.archive.relabel(scribe.mark("Jon Poulsen"), :name, "Jón Pálsson", :male)
  corrected = Extract {
    id: scribe.extract,
    source: "Deed",
    year: 1700,
    text: "Jon Povelsen sold it",
  }

  expect reword(scribe.archive.records, corrected).mentions[0].label == "Jón Pálsson"
}

test "a saved guess that left the second given name declined still follows a correction" {
  var archive = Archive()
  text = "Jóns Páls Einarssonar"
  id = archive.add_extract("Deed", 1700, text)
  _ = archive.mark(id, Span { start: 0, end: text.size }, :name, "Jón Páls Einarsson", :male)
  corrected = Extract { id, source: "Deed", year: 1700, text: "Jóns Páls Eiríkssonar" }
  expect reword(archive.records, corrected).mentions[0].label == "Jón Páll Eiríksson"
}

test "corrected words are read as they would be if newly marked, but for her own choice of sex" {
  (was, now) = each(
    ("Helgi", "Helga"),
    ("Halla Pálsdóttir", "Hallur Pálsson"),
    ("Gnðrún", "Guðrún"),
    ("his", "her"),
    ("the widower", "the widow"),
  )

  var scribe = Scribe {}
  scribe.paste("Deed", 1700, was)
  id = scribe.mark(was)
  corrected = Extract { id: scribe.extract, source: "Deed", year: 1700, text: now }
  mention = reword(scribe.archive.records, corrected).mentions[0]
  expect (mention.label, mention.sex) == (read_words(now).label, read_words(now).sex)

  for sex in Sex.all.filter(it => it != read_words(was).sex) {
    scribe.archive.relabel(id, mention.form, was, sex)
    expect reword(scribe.archive.records, corrected).mentions[0].sex == sex
  }
}
