import ../sample/sample { sample_records }
import ../sample/scribe { Scribe }
import ./clues { add_person }

fn sample() -> Survey {
  survey_of(Archive.open(sample_records) else panic("the sample is sound"))
}

fn described(survey: Survey, pairs: [Comparison]) -> List<Text> {
  pairs.map(
    it => "{it.verdict.name}: {survey.profiles[it.one].title()} / {survey.profiles[it.other].title()}"
  )
}

test "the sample's matches" {
  survey = sample()
  expect described(survey, survey.matches) == [
    "strong: Jón (b. 1781) / Jón Einarsson (b. c. 1781)",
    "strong: Guðrún Ólafsdóttir (b. c. 1728) / Guðrún (seen 1784)",
    "weak: Sigríður Bjarnadóttir (b. c. 1757) / Sigríður (seen 1809)",
  ]
}

test "the sample's individuals and unresolved mentions" {
  survey = sample()
  expect survey.individuals().map(id => survey.profiles[id].title()) == [
    "Einar Jónsson (b. c. 1752)",
    "Guðrún Einarsdóttir (b. c. 1786)",
    "Guðrún Ólafsdóttir (b. c. 1728)",
    "Jón Einarsson (c. 1722–1784)",
    "Jón Einarsson (b. c. 1782)",
    "Sigríður Bjarnadóttir (b. c. 1757)",
    "Þóra Magnúsdóttir (b. c. 1753)",
  ]
  expect survey.unresolved().map(id => survey.profiles[id].name())
    == ["Jón", "“the old farmer”", "Guðrún", "Jón Einarsson", "Jón", "“He”", "Sigríður"]
}

test "namesakes with nothing else known are unresolved, and never suggested" {
  var scribe = Scribe {}
  first = add_person(edit scribe, "Jón Pálsson", 1800)
  expect survey_of(scribe.archive).individuals() == [first]

  second = add_person(edit scribe, "Jón Pálsson", 1800)
  survey = survey_of(scribe.archive)
  expect survey.matches.is_empty() and survey.unresolved() == [first, second]

  scribe.archive.keep_apart(first, second)
  expect survey_of(scribe.archive).individuals() == [first, second]
}
