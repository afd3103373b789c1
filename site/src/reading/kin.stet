// The words for relatives and the pronouns, in English and Icelandic.
import unicode
import ../rules/records { Role, Sex, Span }
import ./words {
  are_hyphenated, are_joined, find_words, is_of, is_possessive, is_straight_after, lowered,
  words_at,
}

pub table Kin    | label: Str               | sex: Sex | words: Str {
  son            | "son"                    | :male    | "son sonur syni sonar"
  daughter       | "daughter"               | :female  | "daughter dóttir dóttur"
  child          | "child"                  | :unknown | "child children barn barni börn sons daughters synir dætur"
  father         | "father"                 | :male    | "father faðir föður"
  mother         | "mother"                 | :female  | "mother móðir móður"
  husband        | "husband"                | :male    | "husband widower eiginmaður ektamaður ekkill"
  wife           | "wife"                   | :female  | "wife widow kona konu kvinna eiginkona ektakvinna ekkja ekkju"
  brother        | "brother"                | :male    | "brother bróðir bróður"
  sister         | "sister"                 | :female  | "sister systir systur"
  foster_child   | "foster or stepchild"    | :unknown | "stepson stepdaughter fósturbarn fóstursonur fósturdóttir tökubarn stjúpsonur stjúpdóttir"
  foster_parent  | "foster or stepparent"   | :unknown | "stepfather stepmother fóstri fóstra fósturfaðir fósturmóðir stjúpfaðir stjúpmóðir"
  foster_sibling | "foster or step sibling" | :unknown | "stepbrother stepsister fósturbróðir fósturbróður fóstursystir fóstursystur stjúpbróðir stjúpbróður stjúpsystir stjúpsystur"
}

pub fn kin_of_word(word: Str) -> Kin? {
  lower = lowered(word)
  Kin.all.first_where(kin => kin.words.words().any(known => known == lower))
}

// The relative that a phrase speaks of, going by its first kin word. A foster son must never be
// taken for a son by birth. To guess a tie, use `kin_stated`.
pub fn kin_of_phrase(phrase: Str) -> Kin? {
  words = small_words(phrase)
  kin = try words.filter_map(word => kin_of_word(word)).first()
  if words.any(word => is_foster(word)) { fostered(kin) } else { kin }
}

// The sex of that relative. A foster brother and sister are one relation, so there the word tells.
pub fn sex_of_phrase(phrase: Str) -> Sex {
  kin = kin_of_phrase(phrase) else return :unknown
  if kin != :foster_sibling { return kin.sex }
  word = small_words(phrase).first_where(it => kin_of_word(it) is not none)
    else panic("it has a kin word")
  if Kin.sister.words.words().any(sister => word.ends_with(sister)) { :female } else { :male }
}

fn small_words(phrase: Str) -> List<Text> {
  unicode
    .split_where(unicode.lower(phrase), letter => not unicode.is_word_char(letter))
    .map(word => Text(word))
}

fn fostered(kin: Kin) -> Kin {
  match kin {
    :son | :daughter | :child => :foster_child
    :father | :mother => :foster_parent
    :brother | :sister => :foster_sibling
    else => kin
  }
}

// The relation that some words of an extract state. The words around them count too, since "his
// mother" may be only the start of "his mother-in-law", and "son" the end of "step-son".
pub fn kin_stated(text: Str, phrase: Span) -> Kin? {
  words = find_words(text)
  at = try words.find_where(word => {
    phrase.overlaps(word) and kin_of_word(words_at(text, word)) is not none
  })

  if is_in_compound(text, words, at) { return none }
  kin = try kin_of_phrase(words_at(text, phrase))
  if follows_foster(text, words, at) { fostered(kin) } else { kin }
}

// A line's end counts as a space here, since the dotted line under "foster son" runs over one too.
fn follows_foster(text: Str, words: [Span], at: Int) -> Bool {
  joined_pair(text.replace("\n", " "), words, at - 1) is some((first, _)) and is_foster(first)
}

// Whether the kin word `words[at]` belongs to an in-law, grand or god phrase, or is part of a
// longer word. Those name ties that the page doesn't have.
pub fn is_in_compound(text: Str, words: [Span], at: Int) -> Bool {
  joined_pair(text, words, at - 1) is some(("grand" | "god", _))
    or (joined_pair(text, words, at) is some((_, "in"))
      and joined_pair(text, words, at + 1) is some((_, "law")))
    or ends_longer_word(text, words, at)
    or ends_longer_word(text, words, at + 1)
}

// Whether `words[at]` is a kin word that ends another word, as in tengda-móðir. A step-son or a
// half-brother is still a relative whom the page knows.
fn ends_longer_word(text: Str, words: [Span], at: Int) -> Bool {
  start = words.get(at - 1) else return false
  end = words.get(at) else return false
  are_hyphenated(text, start, end)
    and kin_of_word(words_at(text, end)) is not none
    and not is_foster(words_at(text, start))
    and lowered(words_at(text, start)) is not "half" | "hálf" | "twin" | "eigin"
}

pub fn kin_words_in(text: Str, phrase: Span) -> List<Span> {
  find_words(text).filter(word => {
    phrase.overlaps(word) and kin_of_word(words_at(text, word)) is not none
  })
}

// Whether a phrase speaks of someone in between, as the wife is in "his wife's son", "son of his
// wife" and "sonur konu hans". The selection may have taken in the "'s" or the "of".
pub fn is_in_between(text: Str, phrase: Span) -> Bool {
  words = find_words(text)
  is_possessive(text, phrase)
    or kin_words_in(text, phrase).any(word => is_possessive(text, word))
    or (words.first_where(word => phrase.overlaps(word)) is some(first)
      and is_of(words_at(text, first)))
    or (words.last_where(word => word.end <= phrase.start) is some(last)
      and is_straight_after(text, last, phrase)
      and (is_of(words_at(text, last)) or kin_of_word(words_at(text, last)) is not none))
}

// A word and the next one in lower case, if they're joined.
fn joined_pair(text: Str, words: [Span], at: Int) -> (Text, Text)? {
  (first, second) = (try words.get(at), try words.get(at + 1))
  if not are_joined(text, first, second) { return none }
  (unicode.lower(words_at(text, first)), unicode.lower(words_at(text, second)))
}

pub fn is_foster(word: Str) -> Bool {
  lowered(word) is "foster" | "step" | "adopted" | "fóstur" | "stjúp"
}

// The sex that a pronoun implies, which is unknown for "their". It's none for any other word.
pub fn pronoun_sex(word: Str) -> Sex? {
  match lowered(word) {
    "he" | "him" | "his" | "hann" | "honum" | "hans" => :male
    "she" | "her" | "hún" | "hana" | "henni" | "hennar" => :female
    "their" | "þeirra" => :unknown
    else => none
  }
}

// A phrase such as "their son" gives a child two parents.
pub fn is_plural(phrase: Str) -> Bool {
  phrase.words().any(word => pronoun_sex(word) == Sex.unknown)
}

// Turns "one is the `kin` of the other" into a role, and whether it's the other who has that role.
// It's none for a child whose parent's sex is unknown, since that could be a mother or a father.
pub table role_of(kin: Kin, other: Sex) -> (Role, Bool)? {
  :son or :daughter or :child | :male    => some((:father, true))
  :son or :daughter or :child | :female  => some((:mother, true))
  :son or :daughter or :child | :unknown => none
  :father                     | _        => some((:father, false))
  :mother                     | _        => some((:mother, false))
  :husband or :wife           | _        => some((:spouse, false))
  :brother or :sister         | _        => some((:sibling, false))
  :foster_child               | _        => some((:foster_parent, true))
  :foster_parent              | _        => some((:foster_parent, false))
  :foster_sibling             | _        => some((:foster_sibling, false))
}

expect kin_of_phrase("his daughter") == Kin.daughter
expect kin_of_phrase("Móðir hans") == Kin.mother
expect kin_of_phrase("hans kvinna") == Kin.wife
expect kin_of_phrase("her foster-son") == Kin.foster_child
expect kin_of_phrase("his four cows") is none
