// Finds the marks that a correction could have moved to a namesake, since the page can't tell one
// Jón on a line from another.
import ../rules/records { Extract, Id, Records }
import ./aligning { Move }
import ./quoting { Quote, quote_lines }
import ./words { find_words, whole_lines, words_at }

// The extract as it is and as it would be, and where those marks would go.
pub data UnsureMarks { before: Extract, after: Extract, moves: List<Move> }

pub fn UnsureMarks.lines_before(self) -> Quote { quote_lines(@before, @moves.map(it => it.from)) }

pub fn UnsureMarks.lines_after(self) -> Quote { quote_lines(@after, @moves.map(it => it.to)) }

// A mark is unsure if its line has changed, and the changed lines now have its words more or fewer
// times than they did, but at least once. `now` has the same extracts and mentions as `was`.
pub fn find_unsure_marks(was: Records, now: Records, extract: Id) -> UnsureMarks? {
  at = try was.extracts.find_where(it => it.id == extract)
  (before, after) = (was.extracts[at], now.extracts[at])
  if before.text == after.text { return none }

  (old_words, new_words) = (words_of(before.text, after.text), words_of(after.text, before.text))
  var moves = List<Move>()
  for index, mention in was.mentions {
    if mention.extract != extract { continue }
    place = now.mentions[index].span
    if words_at(before.text, whole_lines(before.text, mention.span))
        == words_at(after.text, whole_lines(after.text, place)) {
      continue
    }

    written = words_at(before.text, mention.span)
    wanted = find_words(written).map(it => Text(words_at(written, it)))
    times = times_in_changes(new_words, wanted)
    if times > 0 and times != times_in_changes(old_words, wanted) {
      moves.push(Move { from: mention.span, to: place })
    }
  }

  if moves.is_empty() { none } else { UnsureMarks { before, after, moves } }
}

data Word { text: Text, is_on_changed_line: Bool }

// A line counts as changed unless the other text has one just like it to spare.
fn words_of(text: Str, other: Str) -> List<Word> {
  var spare = Map<Text, Int>(), words = List<Word>()
  for line in other.lines() { spare.get_or_insert(line, 0) += 1 }
  for line in text.lines() {
    edit left = spare.get_or_insert(line, 0)
    left -= 1
    for span in find_words(line) {
      words.push(Word { text: words_at(line, span), is_on_changed_line: left < 0 })
    }
  }

  words
}

fn times_in_changes(words: [Word], wanted: [Text]) -> Int {
  var times = 0
  for end in wanted.size..=words.size {
    run = words[end - wanted.size..end]
    if run.first()?.text == wanted.first()
        and run.any(it => it.is_on_changed_line)
        and run.map(it => it.text) == wanted {
      times += 1
    }
  }

  times
}
