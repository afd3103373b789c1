// Works out where the words of a text have gone in a corrected one.
import diff { ItemChange }
import ../rules/records { Span }
import ./spellings { spelling_key }
import ./words { find_words, words_at }

pub data Move { from: Span, to: Span }

data Word { span: Span, text: Text, line: Int }

// A word such as Jón may fit in several places. So whole lines are paired first, then the marked
// phrases in what's left, and only then single words.
type Grain = line | phrase | word

type Wording = List<Text>

// Pairs each word that's still there with its new place. Where some words give way to just as
// many others, they're taken to have been respelled.
pub fn word_moves(before: Str, after: Str, marks: [Span]) -> List<Move> {
  (from, to) = (words_in(before), words_in(after))
  phrases = marks.map(mark => {
    rest = from[from.partition_point(it => it.span.start < mark.start)..]
    wording(rest[..rest.partition_point(it => it.span.end <= mark.end)])
  })

  moves = pair(from, to, :line, Set.of(phrases).keys().sorted_by(it => -it.size))
  same = moves.filter(it => words_at(before, it.from) == words_at(after, it.to))
  gone = texts_outside(from, same.map(it => it.from))
  come = texts_outside(to, same.map(it => it.to))

  // A word that turns up elsewhere has changed places, unless a new word much like it is left
  // behind.
  moves.filter(it => {
    (was, now) = (words_at(before, it.from), words_at(after, it.to))
    was == now or not come.has(was) or (begin_alike(was, now) and not gone.has(now))
  })
}

fn texts_outside(words: [Word], spans: [Span]) -> Set<Text> {
  left_out = Set.of(spans)
  Set.of(words.filter(it => not left_out.has(it.span)).map(it => it.text))
}

fn begin_alike(one: Str, other: Str) -> Bool {
  spelling_key(one).first_bytes(2) == spelling_key(other).first_bytes(2)
}

fn pair(from: [Word], to: [Word], grain: Grain, phrases: [Wording]) -> List<Move> {
  (before, after) = (cut(from, grain, phrases), cut(to, grain, phrases))
  (was, now) = (before.map(it => wording(it)), after.map(it => wording(it)))
  changes = changes_between(was, now)

  // A line that has changed places isn't paired at all, or it could pass for a respelling.
  removed = Set.of(changes.filter_map(it => if it is :removed(i) { was[i] } else { none }))
  added = Set.of(changes.filter_map(it => if it is :added(j) { now[j] } else { none }))

  var moves = List<Move>(), gone = List<Word>(), come = List<Word>()
  for change in changes {
    match change {
      :removed(i) => if grain != :line or not added.has(was[i]) { gone.extend(before[i]) }
      :added(j) => if grain != :line or not removed.has(now[j]) { come.extend(after[j]) }
      :same(i, j) => {
        moves.append(pair_finer(gone, come, grain, phrases))
        moves.append(in_step(before[i], after[j]))
        (gone, come) = ([], [])
      }
    }
  }

  moves + pair_finer(gone, come, grain, phrases)
}

// After some hundreds of additions, `diff.items` can miss part of an ending that both texts share.
fn changes_between(was: [Wording], now: [Wording]) -> List<ItemChange> {
  var start = 0, old_end = was.size, new_end = now.size
  while start < min(old_end, new_end) and was[start] == now[start] { start += 1 }
  while start < min(old_end, new_end) and was[old_end - 1] == now[new_end - 1] {
    (old_end, new_end) = (old_end - 1, new_end - 1)
  }

  diff.items(was[..old_end], now[..new_end])
    + List.filled_by(was.size - old_end, at => ItemChange.same(old_end + at, new_end + at))
}

fn pair_finer(gone: [Word], come: [Word], grain: Grain, phrases: [Wording]) -> List<Move> {
  if gone.is_empty() or come.is_empty() { return [] }
  match grain {
    :line => pair(gone, come, :phrase, phrases)
    :phrase => pair(gone, come, :word, phrases)
    :word => if gone.size == come.size { in_step(gone, come) } else { [] }
  }
}

fn in_step(from: [Word], to: [Word]) -> List<Move> {
  List.filled_by(from.size, at => Move { from: from[at].span, to: to[at].span })
}

// `phrases` has the longest first.
fn cut(words: [Word], grain: Grain, phrases: [Wording]) -> List<List<Word>> {
  var pieces = List<List<Word>>(), at = 0
  while at < words.size {
    rest = words[at..]
    size = match grain {
      :line => rest.find_where(it => it.line != rest[0].line) else rest.size
      :phrase => phrases.first_where(it => it.size > 1 and begins_with(rest, it))?.size else 1
      :word => 1
    }

    pieces.push(rest[..size])
    at += size
  }

  pieces
}

fn begins_with(words: [Word], phrase: [Text]) -> Bool {
  if phrase.size > words.size { return false }
  for at, text in phrase {
    if words[at].text != text { return false }
  }

  true
}

fn wording(words: [Word]) -> Wording { words.map(it => it.text) }

fn words_in(text: Str) -> List<Word> {
  var words = List<Word>(), line = 0, last_end: Size = 0
  for span in find_words(text) {
    if text[last_end..span.start].has('\n') { line += 1 }
    words.push(Word { span, text: words_at(text, span), line })
    last_end = span.end
  }

  words
}
