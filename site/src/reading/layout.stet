// Cuts an extract into the pieces that the page draws, and that a click or an arrow key selects.
import ../rules/records { Extract, Id, Mention, Records, Span }
import ./spotting { spot_kin_phrases, spot_names, spot_pronouns }
import ./words { find_words }

pub type Content = gap | word | mention(Id)

pub data Piece {
  span: Span,
  content: Content,
  // The marked kin phrase that it's part of.
  phrase: Span?,
  // The unmarked name, pronoun or kin phrase that it seems to be part of.
  spot: Span?,
}

// What a click on this piece selects.
pub fn Piece.target(self) -> Span {
  if @content is :mention(_) { @span } else { @phrase else @spot else @span }
}

pub fn mentions_in(records: Records, extract: Id) -> List<Mention> {
  records.mentions.filter(it => it.extract == extract).sorted_by(it => it.span.start)
}

pub fn unmarked_names(records: Records, extract: Extract) -> List<Span> {
  spot_names(extract.text, marked: mentions_in(records, extract.id).map(it => it.span))
}

pub fn lay_out(records: Records, extract: Extract) -> List<Piece> {
  mentions = mentions_in(records, extract.id)
  phrases = records.ties_in(extract.id).map(tie => tie.phrase)
  spots = unmarked_names(records, extract)
    + spot_pronouns(extract.text).filter(span => not phrases.any(it => it.overlaps(span)))
    + spot_kin_phrases(extract.text).filter(span => not phrases.any(it => it.overlaps(span)))

  cut(extract.text, mentions).map(((span, content)) => Piece {
    span,
    content,
    phrase: phrases.first_where(it => it.covers(span)),
    spot: if content is :mention(_) { none } else { spots.first_where(it => it.covers(span)) },
  })
}

// A mention is one piece, however many words it has.
fn cut(text: Str, mentions: [Mention]) -> List<(Span, Content)> {
  var solid = mentions.map(it => (it.span, Content.mention(it.id)))
  for word in find_words(text) {
    if not mentions.any(it => it.span.overlaps(word)) { solid.push((word, :word)) }
  }

  solid.sort_by(((span, _)) => span.start)
  var pieces = List<(Span, Content)>(), at: Size = 0
  for (span, content) in solid {
    if span.start < at { continue }
    if span.start > at { pieces.push((Span { start: at, end: span.start }, :gap)) }
    pieces.push((span, content))
    at = span.end
  }

  if at < text.size { pieces.push((Span { start: at, end: text.size }, :gap)) }
  pieces
}

pub fn piece_after(pieces: [Piece], span: Span) -> Span? {
  pieces.first_where(it => it.content != :gap and it.span.start >= span.end)?.span
}

pub fn piece_before(pieces: [Piece], span: Span) -> Span? {
  pieces.last_where(it => it.content != :gap and it.span.end <= span.start)?.span
}
