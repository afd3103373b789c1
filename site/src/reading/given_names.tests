// Names that have several given names, drawn from forms that are written out by hand.
import unicode
import ../rules/records { Sex }
import ./spotting { Reading, read_words }

table Given | sex: Sex | forms: Str {
  jon       | :male    | "Jón Jóni Jóns"
  pall      | :male    | "Páll Páli Páls"
  ari       | :male    | "Ari Ara Ara"
  gudni     | :male    | "Guðni Guðna Guðna"
  sturla    | :male    | "Sturla Sturlu Sturlu"
  magnus    | :male    | "Magnús Magnúsi Magnúsar"
  gudlaugur | :male    | "Guðlaugur Guðlaugi Guðlaugs"
  anna      | :female  | "Anna Önnu Önnu"
  maria     | :female  | "María Maríu Maríu"
  helga     | :female  | "Helga Helgu Helgu"
  olof      | :female  | "Ólöf Ólöfu Ólafar"
  gudrun    | :female  | "Guðrún Guðrúnu Guðrúnar"
  sigridur  | :female  | "Sigríður Sigríði Sigríðar"
  ingibjorg | :female  | "Ingibjörg Ingibjörgu Ingibjargar"
}

table Case   | son: Str | daughter: Str {
  nominative | "son"    | "dóttir"
  dative     | "syni"   | "dóttur"
  genitive   | "sonar"  | "dóttur"
}

type LaterNames = List<Given> where it.size <= 4

// The later names that are of the other sex aren't used.
data Person { first: Given, later: LaterNames, has_patronymic: Bool }

fn Person.written(self, case: Case) -> Text {
  givens = [@first] + @later.filter(it => it.sex == @first.sex)
  var words = givens.map(it => Text(it.forms.words().list()[Int(case)]))
  if @has_patronymic {
    words.push("Einars{if @first.sex == :male { case.son } else { case.daughter }}")
  }

  words.join(" ")
}

test "a name is guessed in the nominative, in any case and however many given names it has" (
  person: Person,
  case: Case,
) {
  written = person.written(case)
  for spelled in [written, unicode.nfd(written), unicode.upper(written)] {
    expect read_words(spelled)
      == Reading { form: :name, label: person.written(:nominative), sex: person.first.sex }
  }
}
