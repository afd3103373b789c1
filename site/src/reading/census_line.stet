// Reads the age on a line of a census, and whose relative the line says that its person is.
import unicode
import ../rules/records { Age, Sex, Span }
import ./kin { is_in_between, kin_words_in, pronoun_sex }
import ./words { find_words, is_straight_after, lowered, words_at }

const short_units = "month months week weeks day days mán mánaða mánaðar vikna viku daga dags"

// The first number in what follows a name, if that could be an age in years.
pub fn first_age(rest: Str) -> Age? {
  start = try rest.bytes.find_where(it => it.is_digit())
  end = rest.bytes.skip(start, digits)
  unit = unit_after(rest[end..])
  if short_units.words().any(it => it == unit) { return none }
  Age.of(try rest[start..end].to_int())
}

const digits = ascii_set("0123456789")
const partings = ascii_set(",;(")

// The word that a number counts. It may follow a fraction, or an ending as in "3ja vikna".
fn unit_after(rest: Str) -> Text {
  clause = rest[..rest.bytes.find_in(partings) else rest.size]
  find_words(clause)
      .map(word => lowered(words_at(clause, word)))
      .first_where(word => word.chars.any(unicode.is_letter) and word is not "ja" | "ra")
    else ""
}

pub type Whose = head | nearest(Sex) | couple

// Whom a kin phrase of this line refers to. It's none for any wording but the few that are known.
pub fn whose(line: Str, phrase: Span) -> Whose? {
  [kin] = kin_words_in(line, Span { start: 0, end: line.size }) else return none
  if is_in_between(line, phrase) { return none }

  words = find_words(line)
  after = said(line, words.first_where(it => is_straight_after(line, kin, it)))
  before = said(line, words.last_where(it => is_straight_after(line, it, phrase)))
  opening = said(line, words.first_where(it => phrase.overlaps(it)))
  if after is "bónda" | "húsbónda" { return :head }

  trailing = if after is "hans" | "hennar" | "þeirra" { pronoun_sex(after) } else { none }
  match pronoun_sex(opening) else trailing {
    some(:unknown) => :couple
    some(sex) => :nearest(sex)
    none => if before == "hjóna" or after == "hjóna" { :couple } else { none }
  }
}

fn said(line: Str, word: Span?) -> Text { lowered(words_at(line, word else return "")) }
