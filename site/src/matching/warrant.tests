import ../rules/records { Basis, Id }
import ../sample/people_fixtures { add_person }
import ../sample/scribe { Scribe }
import ./profile { build_profiles }

fn bases(scribe: Scribe, warrant: Warrant, one: Id, other: Id) -> List<Basis> {
  profiles = build_profiles(scribe.archive)
  warrant.grounds(profiles[one], profiles[other], profiles).map(it => it.basis)
}

test "a merger rests on the clues, on a reason, or on the wording of someone who has no name" {
  var scribe = Scribe {}
  jon = add_person(edit scribe, "Jón", 1800, [:aged(30)])
  as_old = add_person(edit scribe, "Jón", 1810, [:aged(40)])
  namesake = add_person(edit scribe, "Jón", 1800)
  he = add_person(edit scribe, "He", 1800)
  expect bases(scribe, :compared(""), jon, as_old) == [Basis.dates]
  expect bases(scribe, :compared("The same seal"), jon, as_old) == [Basis.dates, :judgment]
  expect bases(scribe, :compared("The same seal"), jon, namesake) == [Basis.judgment]
  expect bases(scribe, :stands_for("He"), jon, he) == [Basis.wording]

  for warrant in [Warrant.compared(""), :compared("Same name"), :stands_for("Jón")] {
    expect bases(scribe, warrant, jon, namesake).is_empty()
    expect bases(scribe, warrant, namesake, jon).is_empty()
  }
}
