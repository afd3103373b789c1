// The opening paragraph of a life story. Where the records disagree, it says so.
import ../matching/clues { birth_tolerance }
import ../matching/comparison { compare }
import ../matching/profile { Birth, Profile, Profiles, Relation, Relative, add_once }
import ../reading/farms { place_key }
import ../rules/records { Detail, Id, Sex }

pub type Said = detail(Detail) | relative(Relative)

// `source` is the number of the extract that says it, and `year` is the one that it counts as of.
pub data Statement { said: Said, source: Int, year: Int? }

// A sentence, or as much of one as rests on the same sources.
pub data Clause { text: Text, sources: List<Int> }

// Points that follow one another with the same `lead`, such as "was the son of", share a sentence.
data Point { lead: Text, object: Text, sources: List<Int> }

pub fn summarize(person: Profile, statements: [Statement], profiles: Profiles) -> List<Clause> {
  var points = List<Point>()
  tell_birth(person, statements, edit points)
  tell_family(person, statements, profiles, edit points)
  tell_homes(statements, edit points)
  tell_death(person, statements, edit points)

  pronoun = match person.sex() {
    :male => "He"
    :female => "She"
    :unknown => person.name()
  }

  var clauses = List<Clause>()
  for at, point in points {
    subject = if at == 0 { person.name() } else { pronoun }
    is_first = points.get(at - 1)?.lead != point.lead
    left = points[at + 1..].find_where(it => it.lead != point.lead) else points.size - at - 1
    opening = if is_first { "{subject} {point.lead} " } else if left == 0 { "and " } else { "" }
    closing = if left == 0 { "." } else if left == 1 { "" } else { "," }
    clauses.push(Clause {
      text: "{opening}{point.object}{closing}",
      sources: point.sources.sorted(),
    })
  }

  clauses
}

// A date or a home that several records give is told once, and cites them all.
fn tell(edit points: List<Point>, lead: Str, object: Str, source: Int) {
  if points.find_where(it => it.lead == lead and it.object == object) is some(at) {
    add_once(edit points[at].sources, source)
  } else {
    points.push(Point { lead, object, sources: [source] })
  }
}

fn tell_birth(person: Profile, statements: [Statement], edit points: List<Point>) {
  best = person.birth() else return
  var other_accounts = List<(Text, Int)>()
  for it in statements {
    birth = match it.said {
      :detail(:born(year)) => Birth { year, is_exact: true }
      :detail(:aged(age)) => Birth { year: (it.year else continue) - age, is_exact: false }
      else => continue
    }

    slack = if birth.is_exact { 0 } else { birth_tolerance }
    if (birth.year - best.year).abs() <= slack {
      tell(edit points, "was born", when(best), it.source)
    } else {
      other_accounts.push((when(birth), it.source))
    }
  }

  for (words, source) in other_accounts {
    tell(edit points, "was, by another account, born", words, source)
  }
}

fn when(birth: Birth) -> Text {
  if birth.is_exact { "in {birth.year}" } else { "about {birth.year}" }
}

fn tell_family(
  person: Profile,
  statements: [Statement],
  profiles: Profiles,
  edit points: List<Point>,
) {
  // A sentence has a place for each person, whatever they're called.
  var places = Map<(Text, Id), List<Int>>()
  for relation in Relation.all {
    for it in statements {
      if it.said is :relative(relative) and relative.relation == relation {
        place = (kinship_lead(relation, person.sex()), relative.person)
        add_once(edit places.get_or_insert(place, []), it.source)
      }
    }
  }

  var alike = Map<(Text, Text), List<Id>>()
  for (lead, id), sources in places {
    kin = profiles[id]

    // Dates tell apart relatives who have one name.
    name = if kin.birth() is none { kin.name() } else { kin.title() }
    edit earlier = alike.get_or_insert((lead, name), [])
    object = if earlier.is_empty() {
      name
    } else if earlier.any(it => compare(profiles[it], kin, profiles).verdict.is_open) {
      "another {name} (perhaps the same person)"
    } else {
      "another {name}"
    }

    points.push(Point { lead, object, sources })
    earlier.push(id)
  }
}

fn kinship_lead(relation: Relation, sex: Sex) -> Text {
  match relation {
    :father | :mother => "was the {Relation.child.word(sex)} of"
    :foster_parent => "was fostered by"
    :sibling | :foster_sibling => "was the {relation.word(sex)} of"
    :spouse => "was married to"
    :child => if sex == :female {
      "was the mother of"
    } else if sex == :male {
      "was the father of"
    } else {
      "was the parent of"
    }
    :foster_child => "fostered"
  }
}

fn tell_homes(statements: [Statement], edit points: List<Point>) {
  var stays = Map<Text, List<(Text, Statement)>>()
  for it in statements.sorted_by(it => it.year else Int.max_value()) {
    if it.said is :detail(:lived_at(place)) {
      stays.get_or_insert(place_key(place), []).push((place, it))
    }
  }

  for _, stay in stays {
    years = stay.filter_map(((_, it)) => it.year)
    period = match (years.min(), years.max()) {
      (some(first), some(last)) if first < last => " from {first} to {last}"
      (some(year), _) => " in {year}"
      else => ""
    }

    for (_, it) in stay {
      tell(edit points, "is recorded", "at {stay[0].0}{period}", it.source)
    }
  }
}

fn tell_death(person: Profile, statements: [Statement], edit points: List<Point>) {
  for at, year in person.deaths.sorted() {
    lead = if at == 0 { "died" } else { "died, by another account," }
    for it in statements {
      if it.said is :detail(:died(stated)) and stated == year {
        tell(edit points, lead, "in {year}", it.source)
      }
    }
  }
}
