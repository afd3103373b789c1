// Guesses the nominative and the sex of a name, from whatever case a record has it in.
import unicode
import ../rules/records { Sex }
import ./given_names { is_given_name, known_as, known_forms, sex_of_given }
import ./patronymics { ends_in_patronymic, has_declined_ending, spell_out }
import ./spellings { spelling_key }
import ./words { is_capitalized }

// Whether a name as it's written begins with a given name that we know, in another case than the
// nominative. The label settles whether "Helga" is a woman, or Helgi in another case.
pub fn is_declined(written: Str, label: Str) -> Bool {
  (form, nominative) = (given_key(written), given_key(label))
  found = known_forms.get(form) else return false

  // "Sigurð" is a case of Sigurður, but "Sigurd" is how a Danish clerk wrote the nominative.
  if nominative.starts_with(form) and not label.starts_with(unicode.words(written)[0]) {
    return false
  }

  form != nominative and found.any(known => spelling_key(known.name) == nominative)
}

fn given_key(name: Str) -> Text { spelling_key(unicode.words(name).first() else "") }

// Puts a name as it's written into the nominative, and tells the sex that it implies.
pub fn standard_name(written: Str) -> (Text, Sex) {
  (label, sex) = standard_ends(written)
  var words: List<Text> = unicode.words(label).map(word => Text(word))

  // With no patronymic, a word has to agree, since the Páls of "Jón Páls" is short for Pálsson.
  needed: Inflection? = if ends_in_patronymic(written) { none } else { inflection_of(written) }
  for at in 1..words.size {
    // What follows the given names, such as the farm in "Jóni á Bergi", stays as it's written.
    word = copy words[at]
    if not is_capitalized(word) or (spell_out(word) is not none and not is_given_name(word)) {
      break
    }

    known = known_as(word, sex) else continue
    if needed is some(it) and not it.fits(word, may_be_man: true) { continue }
    if word.chars.all(unicode.is_word_char) { words[at] = known.name }
  }

  (words.join(" "), sex)
}

// The same, for just the first given name and the surname.
pub fn standard_ends(written: Str) -> (Text, Sex) {
  var words: List<Text> = unicode.words(written).map(word => Text(word))
  if words.is_empty() { return ("", :unknown) }

  var sex = sex_of_given(words[0])
  if ends_in_patronymic(written) and spell_out(words[words.size - 1]) is some(full) {
    sex = if full.ends_with("son") { :male } else { :female }
    words[words.size - 1] = full
  }

  // The surname settles whether "Helga" is a woman, or Helgi in another case.
  if known_as(words[0], sex) is some(known) { words[0] = known.name }
  (words.join(" "), sex)
}

// Whether a given name agrees with the name after it, so that the two could be one person's.
pub fn agrees_with(given: Str, name: Str) -> Bool {
  inflection_of(name).fits(given, may_be_man: ends_in_patronymic(name))
}

// What the given names of one person agree in.
data Inflection { sex: Sex, is_declined: Bool }

fn inflection_of(written: Str) -> Inflection {
  (label, sex) = standard_ends(written)
  if not ends_in_patronymic(written) {
    return Inflection { sex, is_declined: is_declined(written, label) }
  }

  Inflection { sex, is_declined: has_declined_ending(written) }
}

// Whether this is a given name that we know, and agrees. "Helga" is a woman, unless the rest of the
// name has shown that it may be a man's, in another case.
fn Inflection.fits(self, given: Str, may_be_man: Bool) -> Bool {
  known = known_as(given, @sex) else return false
  if is_declined(given, known.name) != @is_declined { return false }

  // Only a name in -i is declined as a woman's is spelled. Ólafar isn't really a case of Ólafur.
  sex_of_given(given) == @sex or (may_be_man and @is_declined and known.name.ends_with("i"))
}
