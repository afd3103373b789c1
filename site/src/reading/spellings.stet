// Old, Danish and modern spellings of one word.
import unicode
import ./words { lowered }

const respellings: List<(Text, Text)> = [
  ("á", "a"), ("é", "e"), ("í", "i"), ("ó", "o"), ("ú", "u"), ("ý", "i"), ("y", "i"), ("ö", "o"),
  ("ø", "o"), ("æ", "ae"), ("ð", "d"), ("þ", "th"), ("z", "s"), ("w", "v"), ("ch", "k"), ("c", "k"),
]

// What the spellings of a word have in common, so that Guðrún, Gudrun and Gudrunn are all one.
pub fn spelling_key(word: Str) -> Text {
  var plain = lowered(word)
  for (from, to) in respellings { plain = plain.replace(from, to) }

  var key = "", last: Char = ' '
  for letter in plain.chars {
    if letter != last and unicode.is_letter(letter) { key.push_char(letter) }
    last = letter
  }

  key
}
