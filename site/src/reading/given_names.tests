// Names that have several given names, drawn from forms that are written out by hand.
import unicode
import ../matching/comparison { compare }
import ../matching/namesakes { are_namesakes }
import ../matching/profile { Profile, Profiles, build_profiles }
import ../sample/scribe { Scribe }
import ./spotting { Reading, read_words, spot_names }
import ./words { words_at }

table Given | sex: Sex | forms: Str {
  jon       | :male    | "Jón Jóni Jóns"
  pall      | :male    | "Páll Páli Páls"
  ari       | :male    | "Ari Ara Ara"
  gudni     | :male    | "Guðni Guðna Guðna"
  sturla    | :male    | "Sturla Sturlu Sturlu"
  magnus    | :male    | "Magnús Magnúsi Magnúsar"
  gudlaugur | :male    | "Guðlaugur Guðlaugi Guðlaugs"
  anna      | :female  | "Anna Önnu Önnu"
  maria     | :female  | "María Maríu Maríu"
  helga     | :female  | "Helga Helgu Helgu"
  olof      | :female  | "Ólöf Ólöfu Ólafar"
  gudrun    | :female  | "Guðrún Guðrúnu Guðrúnar"
  sigridur  | :female  | "Sigríður Sigríði Sigríðar"
  ingibjorg | :female  | "Ingibjörg Ingibjörgu Ingibjargar"
}

table Case   | son: Str | daughter: Str {
  nominative | "son"    | "dóttir"
  dative     | "syni"   | "dóttur"
  genitive   | "sonar"  | "dóttur"
}

table Father | stem: Str {
  einar      | "Einars"
  oddur      | "Odds"
}

type LaterNames = List<Given> where it.size <= 4

// The later names that are of the other sex aren't used.
data Person { first: Given, later: LaterNames, father: Father? }

fn Person.written(self, case: Case) -> Text {
  givens = [@first] + @later.filter(it => it.sex == @first.sex)
  var words = givens.map(it => Text(it.forms.words().list()[Int(case)]))
  if @father is some(father) {
    words.push("{father.stem}{if @first.sex == :male { case.son } else { case.daughter }}")
  }

  words.join(" ")
}

test "a name is guessed in the nominative, in any case and however many given names it has" (
  person: Person,
  case: Case,
) {
  written = person.written(case)
  for spelled in [written, unicode.nfd(written), unicode.upper(written)] {
    expect read_words(spelled)
      == Reading { form: :name, label: person.written(:nominative), sex: person.first.sex }
  }
}

table Gap  | written: Str {
  space    | " "
  spaces   | "   "
  tab      | "\t"
  line_end | "\n"
  comma    | ", "
  colon    | ": "
  word     | " og "
}

test "each person has one dotted name, and two share one just when they agree" (
  one: (Person, Case),
  other: (Person, Case),
) {
  (first, second) = (one.0.written(one.1), other.0.written(other.1))
  agree = one.0.father is none
    and one.0.first.sex == other.0.first.sex
    and (one.1 == :nominative) == (other.1 == :nominative)

  // Here Helga is a case of Helgi, which has a test of its own.
  is_helgi = first.ends_with("Helga") and (second.ends_with("syni") or second.ends_with("sonar"))
  for gap in Gap.all {
    is_spaces = gap is :space | :spaces
    if is_helgi and is_spaces { continue }
    text = "{first}{gap.written}{second}"
    wanted: List<Text> = if agree and is_spaces { [text] } else { [first, second] }
    expect spot_names(text).map(it => Text(words_at(text, it))) == wanted
  }
}

fn profiles_of(one: Person, other: Person, case: Case) -> (Profile, Profile, Profiles) {
  var scribe = Scribe {}
  names = [one.written(case), other.written(:nominative)]
  scribe.paste("Manntal", 1880, names.join("\n"))
  (first, second) = (scribe.mark(names[0]), scribe.mark(names[1]))
  profiles = build_profiles(scribe.archive)
  (profiles[first], profiles[second], profiles)
}

test "people are namesakes by just their first given names and their surnames" (
  one: Person,
  other: Person,
  case: Case,
) {
  // Two drawn people seldom have one first name, so the second is also tried with the first's.
  for second in [other, Person { ..other, first: one.first }] {
    (own, others, _) = profiles_of(one, second, case)
    expect are_namesakes(own, others)
      == (one.first == second.first
        and (one.father is none or second.father is none or one.father == second.father))
  }
}

test "any form of someone's given names finds them, and is no reason for a merger" (
  person: Person,
  case: Case,
) {
  (one, other, profiles) = profiles_of(person, person, :nominative)
  comparison = compare(one, other, profiles)
  expect one.is_found_by(person.written(case))
  expect comparison.grounds("Both are {person.written(case)}", profiles).is_empty()
  expect comparison.grounds("The only {person.written(case)}", profiles).size == 1
}
