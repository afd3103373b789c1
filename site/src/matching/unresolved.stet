// The list of mentions that haven't been gathered into an individual.
import fields
import ../reading/quoting { quote_mention }
import ../rules/records { Id, Records }
import ./profile { Profile }
import ./survey { Survey }

pub data OpenQuestion {
  mention: Id,
  words: Text,
  year: Int?,
  source: Text,
  passage: Text,
  why: Text,
}

pub OpenQuestion is fields.Fields

// A pronoun that has been read as a name is resolved along with it, so it isn't listed.
pub fn open_questions(records: Records, survey: Survey) -> List<OpenQuestion> {
  survey.unresolved()
    .map(id => {
      person = survey.profiles[id]
      extract =
        records.extract(person.main.extract) else panic("a mention's extract is in the records")
      OpenQuestion {
        mention: person.main.id,
        words: person.name(),
        year: extract.year.map(year => Int(year)),
        source: extract.source,
        passage: quote_mention(records, person.main).text(),
        why: why_open(person, survey.candidates.get(id) else 0),
      }
    })
    .sorted_by(it => it.year else Int.max_value())
}

fn why_open(person: Profile, candidates: Int) -> Text {
  match person.main.form {
    :pronoun => "Stands for nobody yet"
    :description => "Has no name"
    :name => "Could be {candidates.with_noun("namesake", "namesakes")}"
  }
}

pub fn OpenQuestion.text(self) -> Text {
  date = if @year is some(year) { ", {year}" } else { "" }
  "{@words}. {@why}. {@source}{date}: “{@passage}”"
}
