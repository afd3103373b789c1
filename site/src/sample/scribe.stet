// Pastes and marks extracts in code, by the same steps as the page.
import ../reading/kin { Kin }
import ../reading/linking { Link, reference }
import ../reading/spotting { read_words }
import ../rules/archive { Archive }
import ../rules/records { Detail, Id, Span, Year }

pub data Scribe { archive: Archive = Archive(), extract: Id = 0, text: Text = "", cursor: Size = 0 }

pub fn Scribe.paste(edit self, source: Str, year: Year?, text: Str) {
  @extract = @archive.add_extract(source, year, text)
  @text = text
  @cursor = 0
}

// Marks the next place that has these words.
pub fn Scribe.mark(edit self, words: Str, details: [Detail] = []) -> Id {
  span = @find(words, @cursor)
  reading = read_words(words)
  id = @archive.mark(@extract, span, reading.form, reading.label, reading.sex)
  for detail in details { @archive.add_fact(id, detail) }
  @cursor = span.end
  id
}

// Marks the next such pronoun, as standing for an earlier mention.
pub fn Scribe.refer(edit self, pronoun: Str, to: Id) -> Id {
  id = @mark(pronoun)
  @archive.merge(to, id, [reference(pronoun)])
  id
}

// The phrase says that `holder` is the `kin` of `owner`.
pub fn Scribe.link(edit self, phrase: Str, holder: Id, kin: Kin, owner: Id) {
  sex = @archive.records.mention(owner)?.sex else :unknown
  tie = Link { holder, kin, owner }.tie(sex, @find(phrase, 0)) else panic("the link is complete")
  @archive.add_tie(tie.relative, tie.role, tie.subject, tie.phrase)
}

fn Scribe.find(self, words: Str, from: Size) -> Span {
  start = from + (@text[from..].find_bytes(words) else panic("the extract has these words"))
  Span { start, end: start + words.size }
}
