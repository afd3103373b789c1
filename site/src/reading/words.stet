// Cuts an extract into words, which are what the historian selects.
import unicode
import ../rules/records { Span }

pub fn find_words(text: Str) -> List<Span> {
  var words = List<Span>(), start: Size? = none
  for (at, letter) in unicode.char_indices(text) {
    if unicode.is_word_char(letter) {
      start = start else at
    } else if start.take() is some(from) {
      words.push(Span { start: from, end: at })
    }
  }

  if start is some(from) { words.push(Span { start: from, end: text.size }) }
  words
}

pub fn words_at(text: Str, span: Span) -> Str { text[span.start..span.end] }

// In lower case, and with each accent joined to its letter, as the page's lists of words are.
pub fn lowered(words: Str) -> Text { unicode.lower(unicode.nfc(words)) }

pub fn is_capitalized(word: Str) -> Bool {
  word.chars.next() is some(first) and unicode.is_upper(first)
}

pub fn is_in_capitals(word: Str) -> Bool { word == unicode.upper(word) }

// The least span that covers both.
pub fn hull(one: Span, other: Span) -> Span {
  Span { start: min(one.start, other.start), end: max(one.end, other.end) }
}

// The span, widened to the start of its first line and the end of its last.
pub fn whole_lines(text: Str, span: Span) -> Span {
  start = if text[..span.start].find_last('\n') is some(at) { at + 1 } else { 0 }
  end = if text[span.end..].find('\n') is some(at) { span.end + at } else { text.size }
  Span { start, end }
}

// Whether the second follows the first on its line, with only spaces between them.
pub fn are_adjacent(text: Str, first: Span, second: Span) -> Bool {
  first.end <= second.start and text[first.end..second.start].chars.all(letter => letter == ' ')
}

// Whether the second follows the first on its line, with only spaces or a colon between them.
pub fn is_straight_after(text: Str, first: Span, second: Span) -> Bool {
  first.end <= second.start and text[first.end..second.start].chars.all(letter => {
    letter == ':' or unicode.category(letter) == :space_separator
  })
}

// Whether some words are followed by 's, with either apostrophe.
pub fn is_possessive(text: Str, span: Span) -> Bool {
  rest =
    text[span.end..].strip_prefix("'") else text[span.end..].strip_prefix("’") else return false
  unicode.split_prefix_where(rest, unicode.is_word_char).0 is "s" | "S"
}

pub fn is_of(word: Str) -> Bool { unicode.lower(word) == "of" }

// Whether only hyphens and spaces come between two words. A line may break after a hyphen.
pub fn are_joined(text: Str, first: Span, second: Span) -> Bool {
  gap_between(text, first, second).chars.all(letter => {
    letter == '-' or unicode.category(letter) == :space_separator
  })
}

// Whether two words are parts of one, with just a hyphen between them.
pub fn are_hyphenated(text: Str, first: Span, second: Span) -> Bool {
  gap_between(text, first, second) == "-"
}

// Each kind of hyphen is given as the plain one, without any line's end after it.
fn gap_between(text: Str, first: Span, second: Span) -> Text {
  var gap: Text = text[first.end..second.start]
  for hyphen in ["\u{2010}", "\u{2011}", "\u{ad}", "-\n"] { gap = gap.replace(hyphen, "-") }

  gap
}

expect find_words("Þóra, 42 ára.").map(word => words_at("Þóra, 42 ára.", word))
  == ["Þóra", "42", "ára"]

expect find_words(" … ").is_empty()
