// Finds the marks that a correction could have moved to someone else, since the page can't tell a
// respelling from another person's name, or one Jón on a line from another.
import ../rules/records { Extract, Id, Records, Span }
import ./aligning { Move }
import ./quoting { Quote, quote_lines }
import ./words { find_words, whole_lines, words_at }

// The extract as it is and as it would be, and where those marks would go.
pub data UnsureMarks { before: Extract, after: Extract, moves: List<Move> }

pub fn UnsureMarks.lines_before(self) -> Quote { quote_lines(@before, @moves.map(it => it.from)) }

pub fn UnsureMarks.lines_after(self) -> Quote { quote_lines(@after, @moves.map(it => it.to)) }

// `shown` has the move of every mention whose words differ, in the extract at this place.
pub spec fn shows_each_change(shown: UnsureMarks?, was: Records, now: Records, own: Size) -> Bool {
  (before, after) = (was.extracts[own], now.extracts[own])
  every at in 0..was.mentions.size {
    (from, to) = (was.mentions[at].span, now.mentions[at].span)
    if was.mentions[at].extract == before.id
        and words_at(before.text, from) != words_at(after.text, to) {
      shown is some(marks)
        and (marks.before, marks.after) == (before, after)
        and marks.moves.has(Move { from, to })
    }
  }
}

// A mark is unsure if its words have changed, or it could be a namesake's. `now` has the same
// extracts and mentions as `was`.
pub fn find_unsure_marks(was: Records, now: Records, extract: Id) -> UnsureMarks? {
  require now.extracts.size == was.extracts.size and now.mentions.size == was.mentions.size
  claim if was.extracts.find_where(it => it.id == extract) is some(own)
      and was.extracts[own].text != now.extracts[own].text {
    shows_each_change(result, was, now, own)
  }

  at = try was.extracts.find_where(it => it.id == extract)
  (before, after) = (was.extracts[at], now.extracts[at])
  if before.text == after.text { return none }

  (old_words, new_words) = (words_of(before.text, after.text), words_of(after.text, before.text))
  var moves = List<Move>()
  for index, mention in was.mentions {
    if mention.extract != extract { continue }
    (from, to) = (mention.span, now.mentions[index].span)
    written = words_at(before.text, from)
    is_line_changed = line_at(before.text, from) != line_at(after.text, to)
    if written != words_at(after.text, to)
        or (is_line_changed and has_namesake_changed(written, old_words, new_words)) {
      moves.push(Move { from, to })
    }
  }

  if moves.is_empty() { none } else { UnsureMarks { before, after, moves } }
}

fn line_at(text: Str, mark: Span) -> Str { words_at(text, whole_lines(text, mark)) }

// The changed lines now have a mark's words more or fewer times than they did, but at least once.
fn has_namesake_changed(written: Str, old_words: [Word], new_words: [Word]) -> Bool {
  wanted = find_words(written).map(it => Text(words_at(written, it)))
  times = times_in_changes(new_words, wanted)
  times > 0 and times != times_in_changes(old_words, wanted)
}

data Word { text: Text, is_on_changed_line: Bool }

// A line counts as changed unless the other text has one just like it to spare.
fn words_of(text: Str, other: Str) -> List<Word> {
  var spare = Map<Text, Int>(), words = List<Word>()
  for line in other.lines() { spare.get_or_insert(line, 0) += 1 }
  for line in text.lines() {
    edit left = spare.get_or_insert(line, 0)
    left -= 1
    for span in find_words(line) {
      words.push(Word { text: words_at(line, span), is_on_changed_line: left < 0 })
    }
  }

  words
}

fn times_in_changes(words: [Word], wanted: [Text]) -> Int {
  var times = 0
  for end in wanted.size..=words.size {
    run = words[end - wanted.size..end]
    if run.first()?.text == wanted.first()
        and run.any(it => it.is_on_changed_line)
        and run.map(it => it.text) == wanted {
      times += 1
    }
  }

  times
}
