import ../rules/fixtures { hunch }
import ../rules/records { Detail, Span }
import ../sample/people_fixtures { add_person }
import ../sample/sample { sample_records }
import ../sample/scribe { Scribe }

fn sample() -> Survey {
  survey_of(Archive.open(sample_records) else panic("the sample is sound"))
}

fn described(survey: Survey, pairs: [Comparison]) -> List<Text> {
  pairs.map(
    it => "{it.verdict.name}: {survey.profiles[it.one].title()} / {survey.profiles[it.other].title()}"
  )
}

test "the sample's matches" {
  survey = sample()
  expect described(survey, survey.matches) == [
    "strong: Jón (b. 1781) / Jón Einarsson (b. c. 1781)",
    "strong: Guðrún Ólafsdóttir (b. c. 1728) / Guðrún (seen 1784)",
    "weak: Sigríður Bjarnadóttir (b. c. 1757) / Sigríður (seen 1809)",
  ]
}

test "the sample's individuals and unresolved mentions" {
  survey = sample()
  expect survey.individuals().map(id => survey.profiles[id].title()) == [
    "Einar Jónsson (b. c. 1752)",
    "Guðrún Einarsdóttir (b. c. 1786)",
    "Guðrún Ólafsdóttir (b. c. 1728)",
    "Jón Einarsson (c. 1722–1784)",
    "Jón Einarsson (b. c. 1782)",
    "Sigríður Bjarnadóttir (b. c. 1757)",
    "Þóra Magnúsdóttir (b. c. 1753)",
  ]
  expect survey.unresolved().map(id => survey.profiles[id].name())
    == ["Jón", "“the old farmer”", "Guðrún", "Jón Einarsson", "Jón", "“He”", "Sigríður"]
}

test "namesakes with nothing else known are unresolved, and never suggested" {
  var scribe = Scribe {}
  first = add_person(edit scribe, "Jón Pálsson", 1800)
  expect survey_of(scribe.archive).individuals() == [first]

  second = add_person(edit scribe, "Jón Pálsson", 1800)
  survey = survey_of(scribe.archive)
  expect survey.matches.is_empty() and survey.unresolved() == [first, second]

  scribe.archive.keep_apart(first, second)
  expect survey_of(scribe.archive).individuals() == [first, second]
}

test "namesakes in one household are resolved, and are neither suggested nor listed as stopped" {
  var scribe = Scribe {}
  scribe.paste("Census", 1800, "Jón Pálsson\nJón Pálsson")
  jons = [14, 13].map(age => scribe.mark("Jón Pálsson", [:aged(age)]))
  expect survey_of(scribe.archive).matches.size == 1

  scribe.archive.list_household(scribe.extract, jons)
  survey = survey_of(scribe.archive)
  expect survey.matches.is_empty() and survey.blocked.is_empty() and survey.individuals() == jons
}

table Called | words: Str {
  jon        | "Jón"
  palsson    | "Jón Pálsson"
  einarsson  | "Jón Einarsson"
  ari        | "Ari"
  he         | "he"
}

type Few = Int where 0 <= it < 6
type Listed = List<(Called, Few?)> where 2 <= it.size <= 6
type Decision = merge | keep_apart | list | father | mother

// The survey passes over most pairs to stay quick, and this tries them all.
test "the matches and the unresolved people are those that comparing every pair gives" (
  listed: Listed,
  decisions: List<(Decision, Few, Few)>,
) {
  var scribe = Scribe {}, ids = List<Id>()
  scribe.paste("Census", 1800, listed.map(it => it.0.words).join(", "))
  for (called, age) in listed {
    ids.push(scribe.mark(called.words, [age].filter_map(it => Detail.aged((try it) * 2))))
  }

  for (decision, one, other) in decisions {
    (first, second) = (ids[one % ids.size], ids[other % ids.size])
    match decision {
      :merge => scribe.archive.merge(first, second, hunch)
      :keep_apart => scribe.archive.keep_apart(first, second)
      :list =>
        scribe.archive.list_household(scribe.extract, ids.filter(it => it == first or it == second))
      :father => scribe.archive.add_tie(first, :father, second, Span { start: 0, end: 1 })
      :mother => scribe.archive.add_tie(first, :mother, second, Span { start: 0, end: 1 })
    } catch _ {}
  }

  survey = survey_of(scribe.archive)
  people = survey.profiles.values()
  var pairs = List<Comparison>()
  for at, one in people {
    for other in people[at + 1..] {
      if are_namesakes(one, other) { pairs.push(compare(one, other, survey.profiles)) }
    }
  }

  expect survey.matches.sorted_by(it => (it.one, it.other))
    == pairs.filter(it => it.verdict is :strong | :fair | :weak)
  for person in people {
    times_named = person.mentions.count(it => it.form == :name)
    has_candidate = pairs.any(it => it.verdict.is_open and [it.one, it.other].has(person.id))
    is_open = times_named == 0 or (times_named == 1 and has_candidate)
    expect survey.unresolved().has(person.id) == is_open
    expect survey.individuals().has(person.id) == not is_open
  }
}
