// Takes a name apart into its given names, its surname and its bynames, so that it can be compared.
import unicode
import ./bynames { Seniority, begins_byname, seniority_in }
import ./declining { is_declined, standard_ends }
import ./given_names { is_given_name, known_forms }
import ./patronymics { is_sure_patronymic, parent_in, spell_out }
import ./spellings { spelling_key }

// A name, reduced to what can be compared. `parent` is the stem of a surname that names one.
// `later` has every word but the first and the surname, and those tell nobody apart.
pub data Name {
  given: Text,
  later: List<Text> = [],
  surname: Text?,
  parent: Text?,
  seniority: Seniority? = none,
}

pub fn read_name(label: Str) -> Name {
  var name = Name { given: "", surname: none, parent: none }
  for word in name_words(label) {
    match word.part {
      :first => name.given = word.key()
      :surname => (name.surname, name.parent) = (word.key(), parent_in(word.text))
      :given | :byname => name.later.push(word.key())
    }

    if word.part == :byname { name.seniority = name.seniority else seniority_in(word.text) }
  }

  name
}

// Whether a word is one of these given names or this surname, in any spelling or case.
pub fn Name.has_word(self, word: Str) -> Bool {
  key = spelling_key(word)
  nominative = if known_forms.get(key) is some(found) { spelling_key(found[0].name) } else { key }
  if @given == key or @given == nominative or @later.has(key) or @later.has(nominative) {
    return true
  }

  if @parent is none { @surname == key } else { @parent == parent_in(word) }
}

pub fn Name.is_made_from(self, stems: [Text]) -> Bool {
  @parent is some(parent) and stems.has(parent)
}

pub fn given_names_in(label: Str) -> List<Text> {
  name_words(label).filter(it => it.part is :first | :given).map(it => it.text)
}

// The most that two namesakes' names have in common, as the first one's is written.
pub fn shared_name(labels: [Text], other_labels: [Text]) -> Text {
  theirs = Set.of(other_labels.flat_map(it => name_phrases(it)).map(it => (it.part, it.key())))
  fullest = labels
      .map(label => name_phrases(label).filter(it => theirs.has((it.part, it.key()))))
      .filter(shared => shared.any(it => it.part == :first))
      .min_by(shared => (not shared.any(it => it.part == :surname), -shared.size))
    else panic("namesakes have a given name in common")
  fullest.map(it => it.text).join(" ")
}

// The words of a byname such as "á Efra Hóli" go together, or two men would both be "Jón á".
fn name_phrases(label: Str) -> List<NameWord> {
  var phrases = List<NameWord>()
  words = name_words(label)
  for at, word in words {
    if at > 0 and goes_on_to(words[at - 1], word) {
      phrases[phrases.size - 1].text.add(" {word.text}")
    } else {
      phrases.push(word)
    }
  }

  phrases
}

fn goes_on_to(word: NameWord, next: NameWord) -> Bool {
  (word.part, next.part) == (:byname, :byname)
    and seniority_in(word.text) is none
    and (begins_byname(word.text) or not begins_byname(next.text))
}

// A byname is whatever is neither a given name nor the surname, such as "yngri" or "á Hóli".
type Part = first | given | surname | byname

data NameWord { text: Text, part: Part }

fn NameWord.key(self) -> Text {
  if @part == :surname and parent_in(@text) is some(parent) { parent } else { spelling_key(@text) }
}

fn name_words(label: Str) -> List<NameWord> {
  words = unicode.words(label)
    .filter(word => word.chars.any(unicode.is_word_char))
    .map(word => unicode.trim_where(word, it => it is ',' | '(' | ')'))
  if words.is_empty() { return [NameWord { text: "", part: :first }] }
  byname = 1 + (words[1..].find_where(it => begins_byname(it)) else words.size - 1)
  surname = find_surname(words, byname)
  List.filled_by(words.size, at => {
    part: Part = if at == 0 {
      :first
    } else if at == surname {
      :surname
    } else if at < min(byname, surname else byname) {
      :given
    } else {
      :byname
    }

    NameWord { text: words[at], part }
  })
}

// It's the first patronymic, or else the last word before any byname, unless that's a given name.
fn find_surname(words: [Str], byname: Int) -> Int? {
  if words[1..].find_where(it => is_sure_patronymic(it, words[0])) is some(at) { return at + 1 }
  if byname == 1 { return none }
  last = words[byname - 1]
  is_given =
    spell_out(last) is none and is_given_name(last) and not is_declined(last, standard_ends(last).0)
  if is_given { none } else { byname - 1 }
}
