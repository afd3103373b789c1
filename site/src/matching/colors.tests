import ../sample/people_fixtures { add_person }
import ../sample/scribe { Scribe }
import ./profile { build_profiles }

test "namesakes get different hues, however many others come between them" {
  between = each(0..20)
  var scribe = Scribe {}
  first = add_person(edit scribe, "Jón", 1800)
  for _ in 0..between { _ = add_person(edit scribe, "Ari", 1800) }
  second = add_person(edit scribe, "Jón", 1800)
  assigned = assign_hues(build_profiles(scribe.archive))
  expect assigned[first] != assigned[second]
}
