import ../rules/fixtures { hunch }
import ../sample/scribe { Scribe }

test "a profile has the fullest name, and the dates and relatives of every mention" {
  var scribe = Scribe {}
  scribe.paste("Census", 1762, "Jón, 40, and his son Einar")
  jon = scribe.mark("Jón", [:aged(40)])
  his = scribe.refer("his", jon)
  einar = scribe.mark("Einar")
  scribe.link("his son", einar, :son, his)
  scribe.paste("Burials", 1784, "Jón Einarsson")
  scribe.archive.merge(jon, scribe.mark("Jón Einarsson", [:died(1784)]), hunch)

  profiles = build_profiles(scribe.archive)
  expect profiles.values().map(it => it.title())
    == ["Jón Einarsson (c. 1722–1784)", "Einar (seen 1762)"]
  expect profiles[jon].relatives == [Relative { relation: :child, person: einar }]
  expect profiles[einar].kin(:father) == [jon]
}

test "the middle age gives the year of birth, unless one is stated" {
  var scribe = Scribe {}
  scribe.paste("Census", 1800, "Jón")
  jon = scribe.mark("Jón", [:aged(4), :aged(41), :aged(40)])
  expect build_profiles(scribe.archive)[jon].dates() == "b. c. 1760"
  scribe.archive.add_fact(jon, :born(1758))
  expect build_profiles(scribe.archive)[jon].dates() == "b. 1758"
}

test "an age in an undated extract gives no year" {
  var scribe = Scribe {}
  scribe.paste("A loose leaf", none, "the widow")
  widow = scribe.mark("the widow", [:aged(60)])
  expect build_profiles(scribe.archive)[widow].title() == "“the widow” (undated)"
}
