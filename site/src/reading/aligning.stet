// Works out where the words of a text have gone in a corrected one.
import diff
import ../rules/records { Span }
import ./words { find_words, hull, words_at }

pub data Move { from: Span, to: Span }

// A word can only be paired with one that has the same `block`, which is either a line that's in
// both texts or all that lies between two such lines.
data Word { span: Span, block: Int, text: Text }

fn Word.key(self) -> (Int, Text) { (@block, @text) }

// The places of one word, among the words before and among the words after.
type Anchor = (Int, Int)

// Pairs each word that's still there with its new place. Where some words give way to just as
// many others, they're taken to have been respelled.
pub fn word_moves(before: Str, after: Str, marks: [Span]) -> List<Move> {
  (blocks_before, blocks_after) = line_blocks(before, after)
  (from, to) = (words_in(before, blocks_before), words_in(after, blocks_after))
  var anchors: List<Anchor> = diff.items(from.map(it => it.key()), to.map(it => it.key()))
    .filter_map(change => if change is :same(i, j) { (Int(i), Int(j)) } else { none })
  for at in reverse 1..anchors.size { pull_along(edit anchors, at, -1, from, to, marks) }
  for at in 0..anchors.size - 1 { pull_along(edit anchors, at, 1, from, to, marks) }
  anchors.push((from.size, to.size))

  var moves = List<Move>(), next_from = 0, next_to = 0
  for (i, j) in anchors {
    if i - next_from == j - next_to {
      for step in 0..i - next_from {
        moves.push(Move { from: from[next_from + step].span, to: to[next_to + step].span })
      }
    }

    if i < from.size { moves.push(Move { from: from[i].span, to: to[j].span }) }
    (next_from, next_to) = (i + 1, j + 1)
  }

  moves
}

// The block of each line in each text. Whole lines are paired first, since so many begin with Jón.
// A line that has changed places gets none, or it could pass for a respelling of another.
fn line_blocks(before: Str, after: Str) -> (List<Int?>, List<Int?>) {
  (from, to) = (lines_of(before), lines_of(after))
  changes = diff.items(from, to)
  removed = Set.of(changes.filter_map(it => if it is :removed(i) { from[i] } else { none }))
  added = Set.of(changes.filter_map(it => if it is :added(j) { to[j] } else { none }))

  var old_blocks = List<Int?>(), new_blocks = List<Int?>(), block = 0
  for change in changes {
    match change {
      :removed(i) => old_blocks.push(if added.has(from[i]) { none } else { block })
      :added(j) => new_blocks.push(if removed.has(to[j]) { none } else { block })
      :same(_, _) => {
        old_blocks.push(block + 1)
        new_blocks.push(block + 1)
        block += 2
      }
    }
  }

  (old_blocks, new_blocks)
}

// One blank line is as good as another, so they're left out.
fn lines_of(text: Str) -> List<Text> {
  text.split('\n').list().filter(line => not line.is_blank()).map(line => Text(line))
}

fn words_in(text: Str, blocks: [Int?]) -> List<Word> {
  var words = List<Word>(), start: Size = 0, lines_seen = 0
  for line in text.split('\n') {
    if not line.is_blank() {
      if blocks[lines_seen] is some(block) {
        for it in find_words(line) {
          span = Span { start: start + it.start, end: start + it.end }
          words.push(Word { span, block, text: words_at(line, it) })
        }
      }

      lines_seen += 1
    }

    start += line.size + 1
  }

  words
}

// A word may fit in two places, as Jón does when "Jón Einarsson and" is put before "Jón Pálsson".
// So if the word beside an anchor is in the same mark, and is beside it still, it's paired there.
fn pull_along(
  edit anchors: List<Anchor>,
  at: Int,
  step: Int,
  from: [Word],
  to: [Word],
  marks: [Span],
) {
  (i, j) = anchors[at]
  (next_i, next_j) = anchors[at + step]
  if (next_i == i + step) != (next_j == j + step)
      and from[i + step].key() == to[j + step].key()
      and marks.any(it => it.covers(hull(from[i].span, from[i + step].span))) {
    anchors[at + step] = (i + step, j + step)
  }
}
