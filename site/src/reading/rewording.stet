// Corrects an extract's text, and carries its marks over to the new one.
import ../rules/records { Extract, Mention, Records, Span, Tie }
import ./aligning { Move, word_moves }
import ./spotting { read_words }
import ./words { hull, words_at }

pub data LostMark { words: Text }

pub fn reword(records: Records, corrected: Extract) -> Records fails LostMark {
  claim if succeeds {
    result.mergers == records.mergers and result.facts == records.facts
  }

  at = records.extracts.find_where(it => it.id == corrected.id) else return records
  before = records.extracts[at].text
  marks = records.mentions.filter(it => it.extract == corrected.id).map(it => it.span)
    + records.ties_in(corrected.id).map(it => it.phrase)
  moves = word_moves(before, corrected.text, marks)

  var next = records
  next.extracts[at] = corrected
  next.ties = records.ties.map(tie => {
    if records.mention(tie.subject)?.extract != corrected.id { return tie }
    Tie { ..tie, phrase: moved(tie.phrase, moves, before) }
  })

  next.mentions = records.mentions.map(mention => {
    if mention.extract != corrected.id { return mention }
    span = moved(mention.span, moves, before)
    label = label_after(mention, words_at(before, mention.span), words_at(corrected.text, span))
    Mention { ..mention, span, label }
  })

  next
}

// A name that the historian typed for herself is left as she gave it.
fn label_after(mention: Mention, before: Str, after: Str) -> Text {
  if mention.form != :name { return after }
  if mention.label == read_words(before).label { read_words(after).label } else { mention.label }
}

fn moved(span: Span, moves: [Move], before: Str) -> Span {
  lost = LostMark { words: words_at(before, span) }
  first = moves.first_where(it => it.from.start == span.start) else fail lost
  last = moves.first_where(it => it.from.end == span.end) else fail lost
  hull(first.to, last.to)
}
