// Tells a person's life from the statements on their mentions, with a source for each sentence.
import ../matching/dating { date_facts }
import ../matching/profile { Profile, Profiles, Relative, add_once, relations_of }
import ../matching/wording { detail_text }
import ../reading/quoting { Quote, quote_statements }
import ../rules/archive { Archive }
import ../rules/records { Extract, Tie }
import ./summary { Said, Clause, Statement, summarize }

// What one extract says of the person. A sentence cites it by its number.
pub data Chapter { number: Int, year: Int?, quote: Quote, statements: List<Text> }

pub data Story { title: Text, summary: List<Clause>, chapters: List<Chapter> }

pub fn story_of(person: Profile, archive: Archive, profiles: Profiles) -> Story {
  extracts = archive.records.extracts
    .filter(extract => person.mentions.any(it => it.extract == extract.id))
    .sorted_by(it => it.order())
  var statements = List<Statement>(), chapters = List<Chapter>()
  for at, extract in extracts {
    ties = archive.ties_of(person.id)
      .filter(it => archive.records.extract_id_of(it.subject) == extract.id)
    stated = statements_in(extract, at + 1, person, ties, archive)
    var said = List<Said>()
    for it in stated { add_once(edit said, it.said) }
    own = person.mentions.filter(it => it.extract == extract.id).map(it => it.span)
    phrases = ties.map(it => it.phrase)
    chapters.push(Chapter {
      number: at + 1,
      year: extract.year.map(it => Int(it)),
      quote: quote_statements(archive.records, extract, own + phrases),
      statements: said.map(it => said_text(it, profiles)),
    })

    statements.append(stated)
  }

  Story { title: person.title(), summary: summarize(person, statements, profiles), chapters }
}

// `ties` are the person's in this extract. Two mentions may say the same thing, and yet as of
// different years.
fn statements_in(
  extract: Extract,
  source: Int,
  person: Profile,
  ties: [Tie],
  archive: Archive,
) -> List<Statement> {
  (records, people) = (archive.records, archive.people)
  var stated = date_facts(archive.facts_in(extract.id, person.id), records)
    .map(it => Statement { said: :detail(it.detail), source, year: it.year })

  for tie in ties {
    (relation, inverse) = relations_of(tie.role)
    relative = if people.of(tie.subject) == person.id {
      Relative { relation, person: people.of(tie.relative) }
    } else {
      Relative { relation: inverse, person: people.of(tie.subject) }
    }

    stated.push(Statement { said: :relative(relative), source, year: extract.year })
  }

  stated
}

fn said_text(said: Said, profiles: Profiles) -> Text {
  match said {
    :detail(detail) => detail_text(detail)
    :relative(it) => {
      word = it.relation.word(profiles[it.person].sex())
      "{word[..1].upper_ascii()}{word[1..]}: {profiles[it.person].name()}"
    }
  }
}

// The story as plain text, to go into a footnote or a book.
pub fn Story.text(self) -> Text {
  var text = "{@title}\n\n"
  if not @summary.is_empty() {
    clauses = @summary.map(it => "{it.text} [{it.sources.map(source => "{source}").join(", ")}]")
    text.add("{clauses.join(" ")}\n\n")
  }

  for chapter in @chapters {
    text.add(
      "[{chapter.number}] {chapter.quote.citation}: “{chapter.quote.text().replace("\n", " / ")}”\n"
    )
    for statement in chapter.statements { text.add("    {statement}\n") }
  }

  text
}
