import unicode
import ./spotting { read_words, spot_kin_phrases, spot_names }
import ./words { hull }

fn names_in(text: Str) -> List<Mention> {
  var mentions = List<Mention>()
  for id, span in spot_names(text) {
    it = read_words(words_at(text, span))
    mentions.push(Mention { id, extract: 0, span, form: it.form, label: it.label, sex: it.sex })
  }

  mentions
}

// Marks the names, and says what would be guessed for each kin phrase.
fn guesses(text: Str, taken: [Id] = []) -> List<Text> {
  mentions = names_in(text)
  spot_kin_phrases(text).map(phrase => {
    link = guess_link(text, mentions, phrase, taken)
    "{label_of(mentions, link.holder)}, {link.kin?.label else "?"} of {label_of(mentions, link.owner)}"
  })
}

fn label_of(mentions: [Mention], id: Id?) -> Text { mentions[id else return "?"].label }

expect guesses("Jón came with his daughter Helga.") == ["Helga, daughter of Jón"]
expect guesses("Jón, son of Einar Jónsson") == ["Jón, son of Einar Jónsson"]
expect guesses("Jón died, and Einar his son has the lease.") == ["Einar, son of Jón"]
expect guesses("His widow Þóra") == ["Þóra, wife of ?"]

test "each line of a census refers to the head of the household" {
  census = "Jón, bóndi\nKristín, kona hans\nEinar, sonur þeirra\nSigríður, móðir hans"
  expect guesses(census) == ["Kristín, wife of Jón", "Einar, son of Jón", "Sigríður, mother of Jón"]
  expect guesses(census, taken: [0])[1] == "Einar, son of Kristín"
}

test "a comma or a line's end makes no compound, and nor does a longer word" {
  text = each(
    "Jón\nAri, his son in lawful marriage",
    "Jón\nAri, his son, in law the heir",
    "Jón\nAri, his son\nIn law he is the heir",
    "Jón\nAri, his son in\nLaw Rock",
    "Ari, servant of God, son of Jón",
    "Ari, servant of God\nson of Jón",
    "Ari of Grandi son of Jón",
  )

  expect guesses(text) == ["Ari, son of Jón"]
}

expect guesses("Jón\nÞóra, his step-mother-in-law").is_empty()

table Joint          | written: Str {
  space              | " "
  hyphen             | "-"
  spaced_hyphen      | " - "
  two_spaces         | "  "
  fixed_space        | "\u{a0}"
  printers_hyphen    | "\u{2010}"
  fixed_hyphen       | "\u{2011}"
  hyphen_at_line_end | "-\n"
}

type Compound = in_law(Joint, Joint) | grand(Joint) | god(Joint) | one_word
type Letters = small | capital | first_capital

fn spelled(word: Str, letters: Letters) -> Text {
  match letters {
    :small => word
    :capital => unicode.upper(word)
    :first_capital => {
      first = unicode.first_graphemes(word, 1)
      unicode.upper(first) + word[first.size..]
    }
  }
}

// Whether each run of words in the phrase gives a tie as it's guessed, with its two people chosen.
fn ties_guessed(phrase: Str) -> List<Bool> {
  text = "Jón, farmer\nÞóra, {phrase}, 60"
  all = find_words(text)
  words = all[3..all.size - 1]
  var found = List<Bool>()
  for at, first in words {
    for last in words[at..] {
      span = hull(first, last)
      link = Link { ..guess_link(text, names_in(text), span, []), holder: 1, owner: 0 }
      found.push(link.tie(:male, span) is not none)
    }
  }

  found
}

test "a kin word gives a tie by itself, but no part of a compound of it does" (
  kin: Kin,
  pick: u8,
  compound: Compound,
  letters: (Letters, Letters),
) {
  known = kin.words.words().list()
  word = spelled(known[pick % known.size], letters.0)
  expect ties_guessed(word) == [true] and spot_kin_phrases("his {word}").size == 1

  phrase = match compound {
    :in_law(one, other) =>
      "{word}{one.written}{spelled("in", letters.1)}{other.written}{spelled("law", letters.1)}"
    :grand(joint) => "{spelled("grand", letters.1)}{joint.written}{word}"
    :god(joint) => "{spelled("god", letters.1)}{joint.written}{word}"
    :one_word => "{spelled("tengda", letters.1)}{word}"
  }

  expect not ties_guessed("his {phrase} of").has(true)
  expect spot_kin_phrases("his {phrase} of").is_empty()
}
