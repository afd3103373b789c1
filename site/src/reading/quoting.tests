import ./words { find_words }

// Quotes the words at these positions, with the marks in brackets.
fn quoted(text: Str, positions: [Size]) -> Text {
  words = find_words(text)
  extract = Extract { id: 1, source: "Letter", year: none, text }
  runs = quote(extract, positions.map(at => words[at])).runs
  runs.map(run => if run.is_marked { "[{run.text}]" } else { run.text }).join("")
}

expect quoted("Þóra, his mother.", [2, 0, 2]) == "[Þóra], his [mother]."
expect quoted("a b c d e f g h i j k l m n o p q", [8]) == "… b c d e f g h [i] j k l m n o p …"
expect quoted("Jón, 40\nAri, 9\nUna, 7\nPáll, 1", [0, 2]) == "[Jón], 40\n[Ari], 9 …"
expect quoted("Jón, 40\nAri, 9\nUna, 7\nPáll, 1", [0, 6]) == "[Jón], 40 … [Páll], 1"

test "every marked word is in the quote" (text: Text, first: u8, second: u8) {
  words = find_words(text)
  if words.is_empty() { return }
  positions: List<Size> = [Int(first) % words.size, Int(second) % words.size]
  for at in positions {
    expect quoted(text, positions).contains("[{words_at(text, words[at])}]")
  }
}

expect quoted("the church's a b c d e f Jón", [9]) == "… church's a b c d e f [Jón]"
