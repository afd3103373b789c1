import ../rules/fixtures { hunch }
import ../sample/people_fixtures { add_person }
import ../sample/scribe { Scribe }
import ./profile { build_profiles }

test "a life ends at death, though the scale takes in a later mention" {
  var scribe = Scribe {}
  buried = add_person(edit scribe, "Jón", 1784, [:aged(62), :died(1784)])
  remembered = add_person(edit scribe, "Jón", 1820)
  scribe.archive.merge(buried, remembered, hunch)
  jon = build_profiles(scribe.archive)[buried]
  expect lifespan(jon) == Years { first: 1722, last: 1784 }
  expect scale_for([jon]) == Years { first: 1720, last: 1830 }
}

expect scale_for([]) is none
