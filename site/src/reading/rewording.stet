// Corrects an extract's text, and carries its marks over to the new one.
import diff
import ../rules/records { Extract, Mention, Records, Span, Tie }
import ./spotting { read_words }
import ./words { find_words, hull, words_at }

pub data LostMark { words: Text }

pub fn reword(records: Records, corrected: Extract) -> Records fails LostMark {
  claim if succeeds {
    result.mergers == records.mergers and result.facts == records.facts
  }

  at = records.extracts.find_where(it => it.id == corrected.id) else return records
  before = records.extracts[at].text
  moves = word_moves(before, corrected.text)

  var next = records
  next.extracts[at] = corrected
  next.ties = records.ties.map(tie => {
    if records.mention(tie.subject)?.extract != corrected.id { return tie }
    Tie { ..tie, phrase: moved(tie.phrase, moves, before) }
  })

  next.mentions = records.mentions.map(mention => {
    if mention.extract != corrected.id { return mention }
    span = moved(mention.span, moves, before)
    label = label_after(mention, words_at(before, mention.span), words_at(corrected.text, span))
    Mention { ..mention, span, label }
  })

  next
}

// A name that the historian typed for herself is left as she gave it.
fn label_after(mention: Mention, before: Str, after: Str) -> Text {
  if mention.form != :name { return after }
  if mention.label == read_words(before).label { read_words(after).label } else { mention.label }
}

fn moved(span: Span, moves: [(Span, Span)], before: Str) -> Span {
  lost = LostMark { words: words_at(before, span) }
  (_, first) = moves.first_where(((from, _)) => from.start == span.start) else fail lost
  (_, last) = moves.first_where(((from, _)) => from.end == span.end) else fail lost
  hull(first, last)
}

// Pairs each word that's still there with its new place. Where some words give way to just as
// many others, they're taken to have been respelled.
fn word_moves(before: Str, after: Str) -> List<(Span, Span)> {
  (from, to) = (find_words(before), find_words(after))
  changes =
    diff.items(from.map(it => Text(words_at(before, it))), to.map(it => Text(words_at(after, it))))
  var anchors = changes.filter_map(change => if change is :same(i, j) { (i, j) } else { none })
  anchors.push((from.size, to.size))

  var moves = List<(Span, Span)>(), next_from = 0, next_to = 0
  for (i, j) in anchors {
    if i - next_from == j - next_to {
      for step in 0..i - next_from { moves.push((from[next_from + step], to[next_to + step])) }
    }

    if i < from.size { moves.push((from[i], to[j])) }
    (next_from, next_to) = (i + 1, j + 1)
  }

  moves
}
