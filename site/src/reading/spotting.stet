// Points out the words that are likely to be worth marking. It marks nothing itself.
import unicode
import ../rules/records { Form, Sex, Span }
import ./declining { agrees_with, standard_name }
import ./given_names { is_given_name }
import ./kin { is_foster, is_in_compound, kin_of_phrase, kin_of_word, pronoun_sex, sex_of_phrase }
import ./patronymics { is_unshortened_patronymic, spell_out }
import ./words { are_adjacent, find_words, hull, is_capitalized, words_at }

// A name that's marked, even in part, is left out, and isn't joined to another.
pub fn spot_names(text: Str, marked: [Span] = []) -> List<Span> {
  parts = spot_parts(text).filter(part => not marked.any(it => it.overlaps(part)))

  // A name is gathered from its end, since every given name has to agree with the last part.
  var found = List<Span>(), last_part: Str = ""
  for part in reverse parts {
    written = words_at(text, part)
    if found.last() is some(name)
        and are_adjacent(text, part, name)
        and not written.has(' ')
        and agrees_with(written, last_part) {
      found[found.size - 1] = hull(part, name)
    } else {
      found.push(part)
      last_part = written
    }
  }

  found.reversed()
}

// Each part is a word with its patronymic, or else a given name that we know.
fn spot_parts(text: Str) -> List<Span> {
  words = find_words(text)
  var found = List<Span>()
  for at, word in words {
    written = words_at(text, word)
    if not is_capitalized(written) or found.last()?.covers(word) == true { continue }
    if patronymic_after(text, words, at) is some(next) and not is_middle_name(text, words, at + 1) {
      found.push(hull(word, next))
    } else if is_given_name(written) {
      found.push(word)
    }
  }

  found
}

fn patronymic_after(text: Str, words: [Span], at: Size) -> Span? {
  next = try words.get(at + 1)
  if not are_adjacent(text, words[at], next) { return none }
  written = words_at(text, next)

  // A given name that we know shows that a name has begun, and then any ending will do.
  is_surname = if is_given_name(words_at(text, words[at])) {
    is_capitalized(written) and spell_out(written) is not none
  } else {
    is_unshortened_patronymic(written)
  }

  if is_surname { next } else { none }
}

// Edvard ends as "Sigurðard." does, but in "Jón Edvard Einarsson" the patronymic is still to come.
fn is_middle_name(text: Str, words: [Span], at: Size) -> Bool {
  not is_unshortened_patronymic(words_at(text, words[at]))
    and patronymic_after(text, words, at) is not none
}

// How many people some words name. A middle name, as in Jón Ari Pálsson, isn't another person,
// even in a case that doesn't agree.
pub fn count_named(text: Str) -> Int {
  names = spot_parts(text)
  names.count(name => {
    words_at(text, name).has(' ') or not names.any(next => are_adjacent(text, name, next))
  })
}

// "Their" is left out, since it stands for no one person.
pub fn spot_pronouns(text: Str) -> List<Span> {
  find_words(text).filter(word => pronoun_sex(words_at(text, word)) is some(:male | :female))
}

// Finds phrases such as "his daughter", "son of" and "kona hans".
pub fn spot_kin_phrases(text: Str) -> List<Span> {
  words = find_words(text)
  var found = List<Span>()
  for at, word in words {
    if kin_of_word(words_at(text, word)) is none or is_in_compound(text, words, at) { continue }
    var phrase = word, first = at
    if first > 0 and is_foster(words_at(text, words[first - 1])) {
      first -= 1
      phrase = hull(words[first], phrase)
    }

    if first > 0
        and are_adjacent(text, words[first - 1], phrase)
        and unicode.lower(words_at(text, words[first - 1])) is "his" | "her" | "their" | "hans"
          | "hennar" | "þeirra" {
      phrase = hull(words[first - 1], phrase)
    } else if words.get(at + 1) is some(next)
        and are_adjacent(text, phrase, next)
        and words_at(text, next) is "of" | "hans" | "hennar" | "þeirra" {
      phrase = hull(phrase, next)
    }

    found.push(phrase)
  }

  found
}

// How some words would be marked, until the historian says otherwise.
pub data Reading { form: Form, label: Text, sex: Sex }

pub fn read_words(written: Str) -> Reading {
  if pronoun_sex(written) is some(sex) { return Reading { form: :pronoun, label: written, sex } }
  if kin_of_phrase(written) is none
      and is_capitalized(written)
      and not written.starts_with("The ") {
    (label, sex) = standard_name(written)
    return Reading { form: :name, label, sex }
  }

  Reading { form: :description, label: written, sex: sex_of_phrase(written) }
}
