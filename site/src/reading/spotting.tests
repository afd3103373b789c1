import ./given_names { men, women }
import ./kin { Kin }
import ./names { read_name }

fn quoted(text: Str, spans: [Span]) -> List<Text> { spans.map(span => Text(words_at(text, span))) }

test "names are found with their patronymics, and other capitals are passed over" {
  text = "At Christmas Mass the Parson met Jón Einarsson of Hóll, Zakarías Pálsson, Þóra Jónsd. and Helga."
  expect quoted(text, spot_names(text))
    == ["Jón Einarsson", "Zakarías Pálsson", "Þóra Jónsd", "Helga"]
}

test "a name doesn't run over a comma or a line's end" {
  text = "Jón, Einarsson\nHelga\nJónsdóttir"
  expect quoted(text, spot_names(text)) == ["Jón", "Helga"]
}

// The guess for each dotted name, parted by slashes.
fn named(text: Str) -> Text {
  quoted(text, spot_names(text)).map(it => read_words(it).label).join(" / ")
}

test named {
  // A patronymic settles the sex and the case, even against its own given name.
  "Jóns Helga Einarssonar"    => "Jón Helgi Einarsson"
  "Anna Helga Einarssonar"    => "Anna / Helgi Einarsson"
  "Jóns Ljóts Einarssonar"    => "Jón Ljóts Einarsson"
  "Jón Ara Einarsson"         => "Jón Ari Einarsson"
  "Sigurð Ara Einarsson"      => "Sigurður / Ari Einarsson"
  "Anna María Jónsd."         => "Anna María Jónsdóttir"
  "Önnu Maríu Jónsd."         => "Anna / María Jónsdóttir"
  "JÓNS PÁLS EINARSSONAR"     => "Jón Páll Einarsson"

  // Helga is a woman unless the surname says otherwise.
  "Helga Páls Einarssonar"    => "Helgi Páll Einarsson"
  "Helga Páll Einarsson"      => "Helga / Páll Einarsson"
  "Helga Páls"                => "Helga / Páll"
  "Jóns Helga"                => "Jón / Helga"
  "Ólafar Ara Oddssonar"      => "Ólöf / Ari Oddsson"
  "Guðlaug Ara Oddssonar"     => "Guðlaug / Ari Oddsson"
  "Guðlaugs Maríu Jónsdóttur" => "Guðlaugur / María Jónsdóttir"

  // A second given name can end as a shortened patronymic does.
  "Jón Edvard Einarsson"      => "Jón Edvard Einarsson"
  "Jóns Magnúss Einarssonar"  => "Jón Magnús Einarsson"
  "Anna Einarsd Jón Pálsson"  => "Anna Einarsdóttir / Jón Pálsson"
  "Jón Einarsson Pálsson"     => "Jón Einarsson"

  // Danish spellings.
  "Sigurd Jon Einarsen"       => "Sigurður Jón Einarsson"
  "Anna Maria Einarsen"       => "Anna María Einarsen"
  "Jon Maria Einarsen"        => "Jón / María Einarsen"
}

test "every name that the page knows is joined to those of its own sex, and to no others" {
  for (names, own, other) in [(men, "Páll", "María"), (women, "María", "Páll")] {
    for name in names.words() {
      for whole in ["{name} {own}", "{own} {name}"] { expect named(whole) == whole }
      expect named("{name} {other}") == "{name} / {other}"
      expect named("{other} {name}") == "{other} / {name}"
      expect (name, spot_names("{name} Páll Einarsson").size == 1) == (name, own == "Páll")
      expect (name, spot_names("{name} María Jónsdóttir").size == 1) == (name, own == "María")
    }
  }
}

test "what's left of a name that's marked in part is still dotted" {
  text = "Jón Ari Páll Einarsson"
  words = find_words(text)
  expect quoted(text, spot_names(text, marked: [words[0]])) == ["Ari Páll Einarsson"]
  expect quoted(text, spot_names(text, marked: [words[1]])) == ["Jón", "Páll Einarsson"]
  expect quoted(text, spot_names(text, marked: [hull(words[2], words[3])])) == ["Jón Ari"]
}

test "kin phrases take in their pronoun" {
  text = "His daughter, son of Ari, kona hans, hans móðir, their foster son, a widow"
  expect quoted(text, spot_kin_phrases(text))
    == ["His daughter", "son of", "kona hans", "hans móðir", "their foster son", "widow"]
  expect quoted(text, spot_pronouns(text)) == ["His", "hans", "hans"]
}

expect read_words("Jóni") == Reading { form: :name, label: "Jón", sex: :male }
expect read_words("Her") == Reading { form: :pronoun, label: "Her", sex: :female }
expect read_words("The widow") == Reading { form: :description, label: "The widow", sex: :female }

// The page has no such tie, but the words still describe a woman.
expect read_words("Mother-in-law")
  == Reading { form: :description, label: "Mother-in-law", sex: :female }

test "every name, kin word and pronoun reads alike in capitals and with separate accents" {
  names =
    men.words().list().map(it => "{it} Pálsson") + women.words().list().map(it => "{it} Pálsdóttir")
  for name in names {
    for written in [unicode.nfd(name), unicode.upper(name)] {
      expect quoted(written, spot_names(written)) == [written]
      expect read_words(written) == read_words(name) and read_name(written) == read_name(name)
    }
  }

  for word in "hún {Kin.all.map(it => it.words).join(" ")}".words() {
    for written in [unicode.nfd(word), unicode.upper(word)] {
      expect kin_of_phrase(written) == kin_of_phrase(word)
      expect pronoun_sex(written) == pronoun_sex(word)
    }
  }
}

expect spot_names("EACH PERSON AT MASS").is_empty()

test "any text can be searched" (text: Text) {
  for span in spot_names(text) + spot_pronouns(text) + spot_kin_phrases(text) {
    _ = read_words(words_at(text, span))
  }
}

test "a foster sibling who is only described has the sex that the words give" {
  for words in ["his foster brother", "her stepbrother", "Fósturbróðir hans", "stjúp-bróður"] {
    expect read_words(words).sex == :male
  }

  for words in ["his step-sister", "her stepsister", "Fóstursystir hans", "stjúpsystur hennar"] {
    expect read_words(words).sex == :female
  }
}
