// Corrects an extract's text, and carries its marks over to the new one. That's the first step of
// `correct_extract`.
import ../rules/records { Extract, Mention, Records, Sex, Span, Tie }
import ./aligning { Move, word_moves }
import ./declining { standard_ends }
import ./spotting { count_named, read_words }
import ./words { hull, words_at }

pub data LostMark { words: Text }

pub fn reword(records: Records, corrected: Extract) -> Records fails LostMark {
  // Nothing changes but that extract, and the places, labels and sexes of its marks.
  claim if succeeds {
    result.mergers == records.mergers and result.facts == records.facts
  }

  claim if succeeds {
    result.distinctions == records.distinctions
      and result.listings == records.listings
      and result.next_id == records.next_id
  }

  claim if succeeds {
    result.ties.size == records.ties.size and every at in 0..records.ties.size {
      result.ties[at] == Tie { ..records.ties[at], phrase: result.ties[at].phrase }
    }
  }

  claim if succeeds {
    result.mentions.size == records.mentions.size and every at in 0..records.mentions.size {
      now = result.mentions[at]
      now == Mention { ..records.mentions[at], span: now.span, label: now.label, sex: now.sex }
    }
  }

  spec place = records.extracts.find_where(it => it.id == corrected.id)
  claim if succeeds {
    result.extracts.size == records.extracts.size and every at in 0..records.extracts.size {
      result.extracts[at] == if place == at { corrected } else { records.extracts[at] }
    }
  }

  // Its marks stay on their words, and are only read anew if those have changed. The marks of other
  // extracts aren't touched.
  claim if succeeds and place is some(own) {
    every at in 0..records.mentions.size {
      (was, now) = (records.mentions[at], result.mentions[at])
      if was.extract == corrected.id {
        stays_on_its_words(records.extracts[own].text, was.span, corrected.text, now.span)
          and (now == Mention { ..was, span: now.span }
            or words_at(records.extracts[own].text, was.span) != words_at(corrected.text, now.span))
      } else {
        now == was
      }
    }
  }

  claim if succeeds and place is some(own) {
    every at in 0..records.ties.size {
      (was, now) = (records.ties[at], result.ties[at])
      if records.mention(was.subject)?.extract == corrected.id {
        stays_on_its_words(records.extracts[own].text, was.phrase, corrected.text, now.phrase)
      } else {
        now == was
      }
    }
  }

  // A correction of just the source or the year is never refused, and leaves the marks as they
  // were.
  claim if place is some(own) and records.extracts[own].text == corrected.text {
    succeeds and result.mentions == records.mentions and result.ties == records.ties
  }

  at = records.extracts.find_where(it => it.id == corrected.id) else return records
  before = records.extracts[at].text
  marks = records.mentions.filter(it => it.extract == corrected.id).map(it => it.span)
    + records.ties_in(corrected.id).map(it => it.phrase)
  moves = word_moves(before, corrected.text, marks)

  var next = records
  next.extracts[at] = corrected
  next.ties = records.ties.map(tie => {
    if records.extract_id_of(tie.subject) != corrected.id { return tie }
    Tie { ..tie, phrase: moved(tie.phrase, moves, before, corrected.text) }
  })

  next.mentions = records.mentions.map(mention => {
    if mention.extract != corrected.id { return mention }
    span = moved(mention.span, moves, before, corrected.text)
    (was, now) = (words_at(before, mention.span), words_at(corrected.text, span))
    if was == now { return Mention { ..mention, span } }
    Mention {
      ..mention,
      span,
      label: label_after(mention, was, now),
      sex: sex_after(mention, was, now),
    }
  })

  prove if before == corrected.text { next.ties == records.ties }
  prove if before == corrected.text { next.mentions == records.mentions }
  next
}

// A name that the historian typed for herself is left as she gave it.
fn label_after(mention: Mention, before: Str, after: Str) -> Text {
  if mention.form != :name { return after }
  if is_guessed(mention.label, before) { read_words(after).label } else { mention.label }
}

// Saved work can have a guess that left a second given name as it was written.
fn is_guessed(label: Str, written: Str) -> Bool {
  guess = read_words(written)
  label == guess.label or (guess.form == :name and label == standard_ends(written).0)
}

// So is a sex that she chose, or one that the new words say nothing about.
fn sex_after(mention: Mention, before: Str, after: Str) -> Sex {
  implied = read_words(after).sex
  if implied != :unknown and mention.sex == read_words(before).sex { implied } else { mention.sex }
}

// A mark doesn't move if the text is the same. It covers the very same words if nothing has changed
// up to just after it, or from just before it.
spec fn stays_on_its_words(before: [u8], was: Span, after: [u8], now: Span) -> Bool {
  is_before_changes = was.end < before.size and after.starts_with(before[..was.end + 1])
  is_after_changes = 0 < was.start <= before.size and after.ends_with(before[was.start - 1..])
  if before == after { return now == was }
  if is_before_changes or is_after_changes {
    was.start <= was.end <= before.size
      and now.start <= now.end <= after.size
      and after[now.start..now.end] == before[was.start..was.end]
  } else {
    true
  }
}

fn moved(span: Span, moves: [Move], before: Str, after: Str) -> Span {
  claim if succeeds { stays_on_its_words(before, span, after, result) } else { before != after }

  if before == after { return span }
  lost = LostMark { words: words_at(before, span) }
  first = moves.first_where(it => it.from.start == span.start) else fail lost
  last = moves.first_where(it => it.from.end == span.end) else fail lost
  place = hull(first.to, last.to)

  // The moves are only a guess, and it's better to refuse than to slip a mark onto other words.
  words = words_at(after, place)
  if words == lost.words { return place }
  if is_clear_of_changes(span, before, after) { fail lost }
  if count_named(words) > max(count_named(lost.words), 1) { fail lost }
  place
}

fn is_clear_of_changes(span: Span, before: [u8], after: [u8]) -> Bool {
  (span.end < before.size and after.starts_with(before[..span.end + 1]))
    or (span.start > 0 and after.ends_with(before[span.start - 1..]))
}
