// Tells whether two homes are one farm.
import ./spellings { spelling_key }
import ./words { find_words, words_at }

// What the spellings of a farm have in common. The parts of a divided farm are told apart by a
// number, as in Nes 2 or Hóll II, and `spelling_key` drops both digits and doubled letters.
pub fn place_key(place: Str) -> Text {
  words = find_words(place).map(word => words_at(place, word))
  var letters = "", digits = ""
  for at, word in words {
    // Anywhere but at the end, a small i is the word í without its accent.
    numeral = if at == words.size - 1 { word.upper_ascii() } else { Text(word) }
    if at > 0 and numerals.find(numeral) is some(index) {
      digits.add("{index + 1}")
    } else {
      letters.add(spelling_key(word))
      for letter in word.chars {
        if letter.is_digit() { digits.push_char(letter) }
      }
    }
  }

  letters + digits
}

const numerals: List<Text> =
  "I II III IV V VI VII VIII IX X XI XII XIII XIV XV XVI XVII XVIII XIX XX".words()
    .list()
    .map(it => Text(it))
