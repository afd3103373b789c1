import ./declining { standard_name }
import ./given_names { men, other_cases, women }
import ./patronymics { parent_stems }

test "old and Danish spellings are the same name" {
  expect read_name("Gudrun Einarsdatter") == read_name("Guðrún Einarsd.")
  expect read_name("Jon Einarsen") == read_name("Jón Einarsson")
  expect read_name("Christin") == read_name("Kristín")
  expect read_name("Thorsteinn") == read_name("Þorsteinn")
  expect read_name("Jón Einarsson") != read_name("Jón Eiríksson")
  expect read_name("Jón").given != read_name("Jónas").given
}

test "a surname names its parent" {
  pairs = [
    ("Jónsson", "Jón"), ("Einarsdóttir", "Einar"), ("Bjarnadóttir", "Bjarni"), ("Pálsson", "Páll"),
    ("Ólafsdóttir", "Ólafur"), ("Sigurðarson", "Sigurður"), ("Sigurðsson", "Sigurður"),
    ("Magnússon", "Magnús"), ("Pétursson", "Pétur"), ("Hjartarson", "Hjörtur"),
    ("Þórisson", "Þórir"), ("Sveinsson", "Sveinn"), ("Sturluson", "Sturla"),
    ("Guðrúnarson", "Guðrún"), ("Önnudóttir", "Anna"), ("Ingibjargarson", "Ingibjörg"),
  ]
  for (surname, parent) in pairs {
    expect read_name("Ari {surname}").is_made_from(parent_stems(parent))
  }

  expect not read_name("Ari Bjarnason").is_made_from(parent_stems("Björn"))
  expect not read_name("Ari Jónsson").is_made_from(parent_stems("Jónas"))
}

test "the -s and -ar forms of a known man's name are one surname, with any ending" {
  (with_s, with_ar) = each(
    ("Sigurðs", "Sigurðar"),
    ("Björns", "Bjarnar"),
    ("Björns", "Björnar"),
    ("Hjörts", "Hjartar"),
    ("Guðmunds", "Guðmundar"),
    ("Þórðs", "Þórðar"),
    ("Ögmunds", "Ögmundar"),
    ("Hallgríms", "Hallgrímar"),
    ("Magnús", "Magnúsar"),
    ("Sigurds", "Sigurdar"),
  )
  for ending in ["son", "syni", "dóttir", "datter", "d."] {
    expect read_name("Ari {with_s}{ending}") == read_name("Ari {with_ar}{ending}")
  }
}

test "surnames from different names stay different" {
  // Ólafar and Guðlaugar are the genitives of Ólöf and Guðlaug. The page doesn't know Kolur.
  stems = [
    "Bjarna", "Bjarnar", "Árna", "Arnar", "Ólafs", "Ólafar", "Guðlaugs", "Guðlaugar", "Kols",
    "Kolar", "Hjálms", "Hjálmars", "Gunna", "Gunnars", "Þóris", "Þórar",
  ]
  expect Set.of(stems.map(stem => read_name("Ari {stem}son").surname)).size == stems.size

  // No two names that the page knows can make one surname, by any ending.
  var made_from = Map<Text?, Text>()
  for name in men.words() {
    for form in other_cases(name) {
      expect made_from.get_or_insert(read_name("Ari {form}son").surname, name) == name
    }
  }
}

test "a family name names no parent" {
  expect read_name("Jón Vídalín") == Name { given: "jon", surname: "vidalin", parent: none }
}

test "a last word is a surname, unless it's a known given name in the nominative" {
  for name in men.words().list() + women.words().list() {
    expect read_name("Ari {name}").surname is none
  }

  expect read_name("Anna Maria").surname is none
  for last in ["Páls", "Hall", "Ljótunn", "Magnúss."] {
    expect read_name("Ari {last}").surname is not none
  }
}

test "a word that only ends as a patronymic does isn't taken for the first one" {
  (label, alike) = each(
    ("Jón Edvard Einarsson", "Jón Einarsson"),
    ("Jón Edvard yngri Einarsson", "Jón Einarsson"),
    ("Jón Konrad Briem", "Jón Briem"),
    ("Anna Thorsen Jónsdóttir", "Anna Jónsdóttir"),
    ("Jón Kolss yngri", "Jón Kolsson"),
    ("jón einarsson", "Jón Einarsson"),
  )

  expect read_name(label).surname == read_name(alike).surname
}

test "a bracket or a dash by itself is no word of a name" {
  for label in ["Jón Briem ( yngri )", "Jón Briem – yngri", ") Jón Briem yngri"] {
    expect read_name(label) == read_name("Jón Briem yngri")
  }
}

test "every word of a name is still one that it has" {
  for word in ["Jón", "Páll", "Einarssyni", "yngri", "Hóli"] {
    expect read_name("Jón Páll Einarsson yngri á Hóli").has_word(word)
  }
}

test "any text can be read as a name" (written: Text) {
  _ = read_name(standard_name(written).0).is_made_from(parent_stems(written))
}

test "any two names that have one given name have something in common" (one: Text, other: Text) {
  for second in [other, one, "{one} {other}"] {
    if read_name(one).given != read_name(second).given { continue }
    expect read_name(shared_name([one], [second])).given == read_name(one).given
  }
}
