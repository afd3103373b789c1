// Quotes the passage that a statement comes from.
import ../rules/records { Extract, Id, Listing, Mention, Records, Span, Tie }
import ./words { hull, whole_lines, words_at }

const words_of_context = 7

pub data Run { text: Text, is_marked: Bool }

// `focus` is where a link to the passage leads.
pub data Quote { extract: Id, citation: Text, focus: Span, runs: List<Run> }

pub fn Quote.text(self) -> Text { @runs.map(run => run.text).join("") }

pub fn quote_mention(records: Records, mention: Mention) -> Quote {
  quote(source_of(records, mention.id), [mention.span])
}

// Shows the phrase together with both of the mentions that it links.
pub fn quote_tie(records: Records, tie: Tie) -> Quote {
  ends = [tie.relative, tie.subject].filter_map(id => records.mention(id)?.span)
  quote_statements(records, source_of(records, tie.subject), [tie.phrase] + ends)
}

// What's said in a household is said by a row, so there the whole line is quoted.
pub fn quote_statements(records: Records, extract: Extract, marks: [Span]) -> Quote {
  if records.is_household(extract.id) { quote_lines(extract, marks) } else { quote(extract, marks) }
}

// The line that a row of a household is on.
pub fn quote_listing(records: Records, listing: Listing) -> Quote {
  name = records.mention(listing.mention) else panic("the mention is in the records")
  quote_lines(source_of(records, name.id), [name.span])
}

fn source_of(records: Records, mention: Id) -> Extract {
  records.extract_of(mention) else panic("the mention and its extract are in the records")
}

// Keeps a few words on each side of every mark, and puts an ellipsis for what's left out.
pub fn quote(extract: Extract, marks: [Span]) -> Quote {
  quote_within(extract, marks, marks.map(mark => context(extract.text, mark)))
}

// Keeps the whole of each line that has a mark.
pub fn quote_lines(extract: Extract, marks: [Span]) -> Quote {
  quote_within(extract, marks, marks.map(mark => whole_lines(extract.text, mark)))
}

fn quote_within(extract: Extract, marks: [Span], windows: [Span]) -> Quote {
  require marks.size > 0

  text = extract.text
  var runs = List<Run>(), at: Size = 0
  for window in coalesced(windows) {
    if window.start > at {
      skipped = text[at..window.start]
      runs.push(plain(if at == 0 { "… " } else if skipped == "\n" { "\n" } else { " … " }))
    }

    at = window.start
    for mark in coalesced(marks.filter(it => window.covers(it))) {
      runs.push(plain(text[at..mark.start]))
      runs.push(Run { text: words_at(text, mark), is_marked: true })
      at = mark.end
    }

    runs.push(plain(text[at..window.end]))
    at = window.end
  }

  if at < text.size { runs.push(plain(" …")) }
  Quote { extract: extract.id, citation: extract.citation(), focus: marks[0], runs }
}

fn plain(text: Str) -> Run { Run { text, is_marked: false } }

// The mark and the words around it, as far as the ends of its line.
fn context(text: Str, mark: Span) -> Span {
  var start = mark.start, end = mark.end, spaces = 0
  while start > 0 and text[start - 1] != '\n' {
    if text[start - 1] == ' ' { spaces += 1 }
    if spaces > words_of_context { break }
    start -= 1
  }

  spaces = 0
  while end < text.size and text[end] != '\n' {
    if text[end] == ' ' { spaces += 1 }
    if spaces > words_of_context { break }
    end += 1
  }

  Span { start, end }
}

// Puts spans in order, and joins those that overlap.
fn coalesced(spans: [Span]) -> List<Span> {
  var joined = List<Span>()
  for span in spans.sorted_by(it => it.start) {
    if joined.last() is some(last) and span.start <= last.end {
      joined[joined.size - 1] = hull(last, span)
    } else {
      joined.push(span)
    }
  }

  joined
}
