// The opening paragraph of a life story. Where the records disagree, it says so.
import ../matching/clues { birth_tolerance }
import ../matching/profile { Birth, Profile, Profiles, Relation, Relative, add_once }
import ../reading/names { spelling_key }
import ../rules/records { Detail, Sex }

pub type Said = detail(Detail) | relative(Relative)

// `source` is the number of the extract that says it, and `year` is that extract's.
pub data Statement { said: Said, source: Int, year: Int? }

pub data Sentence { text: Text, sources: List<Int> }

// All that follows the subject, as in "was born in 1781".
data Predicate { words: Text, sources: List<Int> }

pub fn summarize(person: Profile, statements: [Statement], profiles: Profiles) -> List<Sentence> {
  var predicates = List<Predicate>()
  tell_birth(person, statements, edit predicates)
  for relation in Relation.all {
    for it in statements {
      if it.said is :relative(relative) and relative.relation == relation {
        tell(
          edit predicates,
          kinship_words(relation, profiles[relative.person], person.sex()),
          it.source,
        )
      }
    }
  }

  tell_homes(statements, edit predicates)
  tell_death(person, statements, edit predicates)

  pronoun = match person.sex() {
    :male => "He"
    :female => "She"
    :unknown => person.name()
  }

  var sentences = List<Sentence>()
  for at, it in predicates {
    subject = if at == 0 { person.name() } else { pronoun }
    sentences.push(Sentence { text: "{subject} {it.words}.", sources: it.sources.sorted() })
  }

  sentences
}

// Something that several records say is told once, and cites them all.
fn tell(edit predicates: List<Predicate>, words: Str, source: Int) {
  if predicates.find_where(it => it.words == words) is some(at) {
    add_once(edit predicates[at].sources, source)
  } else {
    predicates.push(Predicate { words, sources: [source] })
  }
}

fn tell_birth(person: Profile, statements: [Statement], edit predicates: List<Predicate>) {
  best = person.birth() else return
  var rivals = List<(Text, Int)>()
  for it in statements {
    birth = match it.said {
      :detail(:born(year)) => Birth { year, is_exact: true }
      :detail(:aged(age)) => Birth { year: (it.year else continue) - age, is_exact: false }
      else => continue
    }

    slack = if birth.is_exact { 0 } else { birth_tolerance }
    if (birth.year - best.year).abs() <= slack {
      tell(edit predicates, "was born {when(best)}", it.source)
    } else {
      rivals.push(("was, by another account, born {when(birth)}", it.source))
    }
  }

  for (words, source) in rivals { tell(edit predicates, words, source) }
}

fn when(birth: Birth) -> Text {
  if birth.is_exact { "in {birth.year}" } else { "about {birth.year}" }
}

fn kinship_words(relation: Relation, relative: Profile, sex: Sex) -> Text {
  // Dates tell apart relatives who have one name.
  name = if relative.birth() is none { relative.name() } else { relative.title() }
  match relation {
    :father | :mother => "was the {Relation.child.word(sex)} of {name}"
    :spouse => "was married to {name}"
    else => "had a {relation.word(relative.sex())}, {name}"
  }
}

fn tell_homes(statements: [Statement], edit predicates: List<Predicate>) {
  var stays = Map<Text, List<(Text, Statement)>>()
  for it in statements {
    if it.said is :detail(:lived_at(place)) {
      stays.get_or_insert(spelling_key(place), []).push((place, it))
    }
  }

  for _, stay in stays {
    years = stay.filter_map(((_, it)) => it.year)
    period = match (years.min(), years.max()) {
      (some(first), some(last)) if first < last => " from {first} to {last}"
      (some(year), _) => " in {year}"
      else => ""
    }

    for (_, it) in stay {
      tell(edit predicates, "is recorded at {stay[0].0}{period}", it.source)
    }
  }
}

fn tell_death(person: Profile, statements: [Statement], edit predicates: List<Predicate>) {
  for at, year in person.deaths.sorted() {
    words = if at == 0 { "died in {year}" } else { "died, by another account, in {year}" }
    for it in statements {
      if it.said is :detail(:died(stated)) and stated == year {
        tell(edit predicates, words, it.source)
      }
    }
  }
}
