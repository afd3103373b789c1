// Surnames that name a parent: how to know one, and whom it names.
//
// Other words have the same endings, so what it takes to be a patronymic depends on where the word
// stands. See `may_be_patronymic`, `is_sure_patronymic` and `is_unshortened_patronymic`.
import unicode
import ./bynames { begins_byname }
import ./given_names { is_given_name, known_forms, men, other_cases, sex_of_given }
import ./spellings { spelling_key }
import ./words { is_capitalized, is_in_capitals, lowered }

type EndingKind = plain | declined | danish_son | shortened

// An ending as it may be written, and as it is in the nominative.
data Ending { written: Text, full: Text, kind: EndingKind }

const endings: List<Ending> = [
  Ending { written: "sonar", full: "son", kind: :declined },
  Ending { written: "syni", full: "son", kind: :declined },
  Ending { written: "son", full: "son", kind: :plain },
  Ending { written: "sen", full: "sson", kind: :danish_son },
  Ending { written: "ss", full: "sson", kind: :shortened },
  Ending { written: "dóttir", full: "dóttir", kind: :plain },
  Ending { written: "dóttur", full: "dóttir", kind: :declined },
  Ending { written: "dottir", full: "dóttir", kind: :plain },
  Ending { written: "datter", full: "dóttir", kind: :plain },
  Ending { written: "sd", full: "sdóttir", kind: :shortened },
  Ending { written: "ad", full: "adóttir", kind: :shortened },
  Ending { written: "ard", full: "ardóttir", kind: :shortened },
]

// The ending has to come last, so one that's followed by a stop doesn't count.
fn has_ending(words: Str, kind: EndingKind) -> Bool {
  small = lowered(words)
  endings.any(it => it.kind == kind and small.ends_with(it.written))
}

// Reads any word that has one of the endings as a patronymic, so that "Einarsd." gives
// "Einarsdóttir". It doesn't ask whether the word is one.
pub fn spell_out(surname: Str) -> Text? {
  var word = unicode.nfc(surname.strip_suffix(".") else surname)
  if is_in_capitals(word) {
    initial = unicode.first_graphemes(word, 1)
    word = initial + lowered(word[initial.size..])
  }

  for ending in endings {
    if word.strip_suffix(ending.written) is some(stem) and stem.char_count() >= 3 {
      return stem + ending.full
    }
  }

  none
}

// For the place where a surname is expected, after this given name. Any ending will do.
fn may_be_patronymic(word: Str, given: Str) -> Bool {
  spell_out(word) is not none and not is_family_name(word, given)
}

// For a place in a name that a later given name or a farm could have too. Edvard and Selfoss end as
// shortened patronymics do, so those need a stop or a parent's name that we know.
pub fn is_sure_patronymic(word: Str, given: Str) -> Bool {
  full = spell_out(word) else return false
  if has_ending(word, :shortened) { return is_given_name(stem_of(full)) }
  not is_family_name(word, given)
}

// For a word of running text, without its stop, where nothing says that a name has begun. A short
// ending such as "ss" is found in many words there, and so is "SON" in a heading.
pub fn is_unshortened_patronymic(word: Str) -> Bool {
  full = spell_out(word) else return false

  // Spelling out adds just a byte to -sen, -dottir and -datter.
  full.size <= word.size + 1
    and is_capitalized(word)
    and not is_in_capitals(word)
    and word != "Parson"
}

// A woman's surname in -sen is a family name.
fn is_family_name(surname: Str, given: Str) -> Bool {
  has_ending(surname, :danish_son) and sex_of_given(given) == :female
}

// Whether the last word of a whole name is its patronymic.
pub fn ends_in_patronymic(name: Str) -> Bool {
  words = unicode.words(name)
  if words.size < 2 { return false }
  (given, last) = (words[0], words[words.size - 1])

  // Once a byname has begun, the last word may be its farm, as in "Jón frá Selfoss".
  if words[1..].any(it => begins_byname(it)) {
    is_sure_patronymic(last, given)
  } else {
    may_be_patronymic(last, given)
  }
}

// Whether a name ends as a patronymic does in another case than the nominative.
pub fn has_declined_ending(name: Str) -> Bool { has_ending(name, :declined) }

// The stem of the parent's name, if a surname has one of the endings.
pub fn parent_in(surname: Str) -> Text? { stem_key(stem_of(try spell_out(surname))) }

// The stems that a child's surname could be made from, as Bjarnadóttir is from Bjarni.
pub fn parent_stems(given: Str) -> List<Text> { other_cases(given).map(form => stem_key(form)) }

fn stem_of(full: Str) -> Str {
  full.strip_suffix("son") else full.strip_suffix("dóttir") else full
}

// What the surnames made from one name have in common, so that Sigurðar- is the same as Sigurðs-.
fn stem_key(genitive: Str) -> Text {
  key = bare_key(genitive)
  s_stems.get(key) else key
}

// Scribes wrote Einarsson, Einarson and Einarsen, so the stem's own s doesn't count.
fn bare_key(genitive: Str) -> Text {
  key = spelling_key(genitive)
  key.strip_suffix("s") else key
}

// The -s stem of each man's name that we know, by its -ar stems.
const s_stems: Map<Text, Text> = pair_stems()

fn pair_stems() -> Map<Text, Text> {
  var pairs = Map<Text, Text>()
  for name in men.words() {
    root = name.strip_suffix("ur") else name
    for form in [root + "ar", root.replace("ö", "a") + "ar"] {
      // The form has to be this name's alone. Ólafarson is the son of Ólöf, and not of Ólafur.
      if known_forms.get(spelling_key(form)) is some([known]) and known.name == name {
        pairs[bare_key(form)] = bare_key(root + "s")
      }
    }
  }

  pairs
}
