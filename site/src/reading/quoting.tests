import ../rules/archive { Archive }
import ../rules/fixtures { add_pair }
import ./words { find_words }

// Quotes the words at these positions, with the marks in brackets.
fn quoted(text: Str, positions: [Size]) -> Text {
  words = find_words(text)
  extract = Extract { id: 1, source: "Letter", year: none, text }
  runs = quote(extract, positions.map(at => words[at])).runs
  runs.map(run => if run.is_marked { "[{run.text}]" } else { run.text }).join("")
}

expect quoted("Þóra, his mother.", [2, 0, 2]) == "[Þóra], his [mother]."
expect quoted("a b c d e f g h i j k l m n o p q", [8]) == "… b c d e f g h [i] j k l m n o p …"
expect quoted("Jón, 40\nAri, 9\nUna, 7\nPáll, 1", [0, 2]) == "[Jón], 40\n[Ari], 9 …"
expect quoted("Jón, 40\nAri, 9\nUna, 7\nPáll, 1", [0, 6]) == "[Jón], 40 … [Páll], 1"

test "every marked word is in the quote" (text: Text, first: u8, second: u8) {
  words = find_words(text)
  if words.is_empty() { return }
  positions: List<Size> = [Int(first) % words.size, Int(second) % words.size]
  for at in positions {
    expect quoted(text, positions).contains("[{words_at(text, words[at])}]")
  }
}

expect quoted("the church's a b c d e f Jón", [9]) == "… church's a b c d e f [Jón]"

type Place = Int where 0 <= it < 40

// Every word is different, so a quote can't pass by showing another place or another extract.
test "a tie's passage marks its phrase and both its people, and is quoted as it's written" (
  relative: Place,
  subject: Place,
  phrase: Place,
  line_ends: List<Place>,
) {
  if relative == subject { return }
  text = List.filled_by(40, at => "þ{at}{if line_ends.has(at) { "\n" } else { " " }}").join("")
  words = find_words(text)
  var archive = Archive()
  _ = add_pair(edit archive, "Þóra", :mother, "Jón")
  id = archive.add_extract("Letter", 1801, text)
  ends = [relative, subject].map(at => archive.mark(id, words[at], :name, "Jón", :male))
  archive.add_tie(ends[0], :father, ends[1], words[phrase])

  passage = quote_tie(archive.records, archive.records.ties[1])
  expect (passage.extract, passage.citation, passage.focus) == (id, "Letter, 1801", words[phrase])
  expect passage.runs.filter(it => it.is_marked).map(it => it.text)
    == Set.of([relative, subject, phrase]).keys().sorted().map(at => "þ{at}")
  for stretch in passage.text().split_text("…") { expect text.contains(stretch.trim()) }
}
