// Icelandic names: their spellings, their cases, and the parent whom a surname names.
import unicode
import ./declining { is_declined, standard_ends }
import ./given_names { is_given_name, known_forms, men, other_cases, sex_of_given }
import ./spellings { spelling_key }
import ./words { is_in_capitals, lowered }

// A surname's ending as it may be written, and as it is in the nominative.
const endings: List<(Text, Text)> = [
  ("sonar", "son"), ("syni", "son"), ("son", "son"), ("sen", "sson"), ("ss", "sson"),
  ("dóttir", "dóttir"), ("dóttur", "dóttir"), ("dottir", "dóttir"), ("datter", "dóttir"),
  ("sd", "sdóttir"), ("ad", "adóttir"), ("ard", "ardóttir"),
]

// Spells out a surname that names a parent, so that "Einarsd." gives "Einarsdóttir".
pub fn patronymic(surname: Str) -> Text? {
  var word = unicode.nfc(surname.strip_suffix(".") else surname)
  if is_in_capitals(word) {
    initial = unicode.first_graphemes(word, 1)
    word = initial + lowered(word[initial.size..])
  }

  for (written, full) in endings {
    if word.strip_suffix(written) is some(stem) and stem.char_count() >= 3 { return stem + full }
  }

  none
}

// How two namesakes were told apart.
pub type Seniority = elder | younger

// A name, reduced to what can be compared. `parent` is the stem of a surname that names one.
// `later` has every word but the first and the surname, and those tell nobody apart.
pub data Name {
  given: Text,
  later: List<Text> = [],
  surname: Text?,
  parent: Text?,
  seniority: Seniority? = none,
}

pub fn read_name(label: Str) -> Name {
  var name = Name { given: "", surname: none, parent: none }
  for word in name_words(label) {
    match word.part {
      :first => name.given = word.key()
      :surname => (name.surname, name.parent) = (word.key(), parent_in(word.text))
      :given | :byname => name.later.push(word.key())
    }

    if word.part == :byname { name.seniority = name.seniority else seniority_in(word.text) }
  }

  name
}

pub fn given_names_in(label: Str) -> List<Text> {
  name_words(label).filter(it => it.part is :first | :given).map(it => it.text)
}

// The most that two namesakes' names have in common, as the first one's is written.
pub fn shared_name(labels: [Text], other_labels: [Text]) -> Text {
  theirs = Set.of(other_labels.flat_map(it => name_phrases(it)).map(it => (it.part, it.key())))
  fullest = labels
      .map(label => name_phrases(label).filter(it => theirs.has((it.part, it.key()))))
      .filter(shared => shared.any(it => it.part == :first))
      .min_by(shared => (not shared.any(it => it.part == :surname), -shared.size))
    else panic("namesakes have a given name in common")
  fullest.map(it => it.text).join(" ")
}

// The words of a byname such as "á Efra Hóli" go together, or two men would both be "Jón á".
fn name_phrases(label: Str) -> List<NameWord> {
  var phrases = List<NameWord>()
  words = name_words(label)
  for at, word in words {
    if at > 0 and goes_on_to(words[at - 1], word) {
      phrases[phrases.size - 1].text.add(" {word.text}")
    } else {
      phrases.push(word)
    }
  }

  phrases
}

fn goes_on_to(word: NameWord, next: NameWord) -> Bool {
  (word.part, next.part) == (:byname, :byname)
    and seniority_in(word.text) is none
    and (begins_byname(word.text) or not begins_byname(next.text))
}

// A byname is whatever is neither a given name nor the surname, such as "yngri" or "á Hóli".
type Part = first | given | surname | byname

data NameWord { text: Text, part: Part }

fn NameWord.key(self) -> Text {
  if @part == :surname and parent_in(@text) is some(parent) { parent } else { spelling_key(@text) }
}

fn name_words(label: Str) -> List<NameWord> {
  words = unicode.words(label)
    .filter(word => word.chars.any(unicode.is_word_char))
    .map(word => unicode.trim_where(word, it => it is ',' | '(' | ')'))
  if words.is_empty() { return [NameWord { text: "", part: :first }] }
  byname = 1 + (words[1..].find_where(it => begins_byname(it)) else words.size - 1)
  surname = find_surname(words, byname)
  List.filled_by(words.size, at => {
    part: Part = if at == 0 {
      :first
    } else if at == surname {
      :surname
    } else if at < min(byname, surname else byname) {
      :given
    } else {
      :byname
    }

    NameWord { text: words[at], part }
  })
}

fn begins_byname(word: Str) -> Bool {
  (word.chars.next() is some(first) and unicode.is_lower(first)) or seniority_in(word) is not none
}

fn seniority_in(word: Str) -> Seniority? {
  match word.lower_ascii().replace(".", "") {
    "eldri" | "eldra" | "elder" => :elder
    "yngri" | "yngra" | "younger" => :younger
    else => none
  }
}

// It's the first patronymic, or else the last word before any byname, unless that's a given name.
fn find_surname(words: [Str], byname: Int) -> Int? {
  if words[1..].find_where(it => is_plain_patronymic(it, words[0])) is some(at) { return at + 1 }
  if byname == 1 { return none }
  last = words[byname - 1]
  is_given = patronymic(last) is none
    and is_given_name(last)
    and not is_declined(last, standard_ends(last).0)
  if is_given { none } else { byname - 1 }
}

// Edvard and Selfoss end as shortened patronymics do, so those need a stop or a name that we know.
fn is_plain_patronymic(word: Str, given: Str) -> Bool {
  full = patronymic(word) else return false
  small = lowered(word)
  is_short = ["ss", "sd", "ad", "ard"].any(it => small.ends_with(it))
  if is_short { is_given_name(stem_of(full)) } else { not is_family_name(word, given) }
}

// A woman's surname in -sen is a family name.
fn is_family_name(surname: Str, given: Str) -> Bool {
  lowered(surname).ends_with("sen") and sex_of_given(given) == :female
}

fn parent_in(surname: Str) -> Text? { stem_key(stem_of(try patronymic(surname))) }

fn stem_of(full: Str) -> Str {
  full.strip_suffix("son") else full.strip_suffix("dóttir") else full
}

// Whether a word is one of these given names or this surname, in any spelling or case.
pub fn Name.has_word(self, word: Str) -> Bool {
  key = spelling_key(word)
  nominative = if known_forms.get(key) is some(found) { spelling_key(found[0].name) } else { key }
  if @given == key or @given == nominative or @later.has(key) or @later.has(nominative) {
    return true
  }

  if @parent is none { @surname == key } else { @parent == parent_in(word) }
}

// What the surnames made from one name have in common, so that Sigurðar- is the same as Sigurðs-.
fn stem_key(genitive: Str) -> Text {
  key = bare_key(genitive)
  s_stems.get(key) else key
}

// Scribes wrote Einarsson, Einarson and Einarsen, so the stem's own s doesn't count.
fn bare_key(genitive: Str) -> Text {
  key = spelling_key(genitive)
  key.strip_suffix("s") else key
}

// The -s stem of each man's name that we know, by its -ar stems.
const s_stems: Map<Text, Text> = pair_stems()

fn pair_stems() -> Map<Text, Text> {
  var pairs = Map<Text, Text>()
  for name in men.words() {
    root = name.strip_suffix("ur") else name
    for form in [root + "ar", root.replace("ö", "a") + "ar"] {
      // The form has to be this name's alone. Ólafarson is the son of Ólöf, and not of Ólafur.
      if known_forms.get(spelling_key(form)) is some([known]) and known.name == name {
        pairs[bare_key(form)] = bare_key(root + "s")
      }
    }
  }

  pairs
}

// The stems that a child's surname could be made from, as Bjarnadóttir is from Bjarni.
pub fn parent_stems(given: Str) -> List<Text> { other_cases(given).map(form => stem_key(form)) }

pub fn Name.is_made_from(self, stems: [Text]) -> Bool {
  @parent is some(parent) and stems.has(parent)
}

pub fn has_patronymic(written: Str) -> Bool {
  words = unicode.words(written)
  if words.size < 2 { return false }
  last = words[words.size - 1]
  if words[1..].any(it => begins_byname(it)) { return is_plain_patronymic(last, words[0]) }
  patronymic(last) is not none and not is_family_name(last, words[0])
}
