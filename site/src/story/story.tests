import ../matching/profile { build_profiles }
import ../rules/fixtures { hunch }
import ../rules/records { Detail, Id }
import ../sample/people_fixtures { add_person }
import ../sample/sample { sample_records }
import ../sample/scribe { Scribe }

const sample_stories: [u8] = embed "sample_stories.txt"

fn told(archive: Archive, person: Id) -> Story {
  profiles = build_profiles(archive)
  story_of(profiles[person], archive, profiles)
}

fn cited(story: Story) -> List<(Text, List<Int>)> { story.summary.map(it => (it.text, it.sources)) }

test "each sentence of Einar's life cites the records that say it" {
  archive = Archive.open(sample_records) else panic("the sample is sound")
  einar = archive.records.mentions.first_where(it => it.label == "Einar") else panic("he's there")
  story = told(archive, einar.id)
  expect story.chapters.map(it => it.year else 0) == [1762, 1781, 1784, 1801]
  expect story.chapters[2].statements == ["Takes the lease of Hóll", "Father: Jón Einarsson"]
  expect cited(story) == [
    ("Einar Jónsson was born about 1752.", [1, 4]),
    ("He was the son of Jón Einarsson (c. 1722–1784)", [1, 3]),
    ("and Guðrún Ólafsdóttir (b. c. 1728).", [1, 4]),
    ("He was married to Sigríður Bjarnadóttir (b. c. 1757).", [2, 4]),
    ("He was the father of Jón (b. 1781),", [2]),
    ("Jón Einarsson (b. c. 1781)", [4]),
    ("and Guðrún Einarsdóttir (b. c. 1786).", [4]),
    ("He is recorded at Hóll from 1762 to 1801.", [1, 2, 4]),
  ]
}

test "every life story of the sample reads as it's written out" {
  archive = Archive.open(sample_records) else panic("the sample is sound")
  stories = build_profiles(archive).keys().map(id => told(archive, id).text())
  expect stories.join("\n").lines() == sample_stories.utf8_lossy().lines()
}

test "records that disagree are both told, in order of date however they were pasted" {
  var scribe = Scribe {}
  later = add_person(edit scribe, "Helga", 1801, [:aged(60), :died(1803)])
  earlier = add_person(edit scribe, "Helga", 1750, [:born(1750), :died(1802)])
  scribe.archive.merge(later, earlier, hunch)
  expect cited(told(scribe.archive, later)) == [
    ("Helga was born in 1750.", [1]),
    ("She was, by another account, born about 1741.", [2]),
    ("She died in 1802.", [1]),
    ("She died, by another account, in 1803.", [2]),
  ]
}

test "a third namesake is perhaps the same until he's told from both of the others" {
  var scribe = Scribe {}
  scribe.paste("Probate", 1790, "Einar: Jón, Jón, Jón")
  einar = scribe.mark("Einar")
  sons = [scribe.mark("Jón"), scribe.mark("Jón"), scribe.mark("Jón")]
  for son in sons { scribe.link(":", son, :son, einar) }
  scribe.archive.keep_apart(sons[1], sons[2])
  expect told(scribe.archive, einar).summary[2].text == "and another Jón (perhaps the same person)."
  scribe.archive.keep_apart(sons[2], sons[0])
  expect told(scribe.archive, einar).summary[1..].map(it => it.text)
    == ["another Jón (perhaps the same person)", "and another Jón."]
}

// The words for the second of two sons called Jón, who have these mothers.
fn second_son(first_mother: Str, second_mother: Str) -> Text {
  var scribe = Scribe {}
  scribe.paste("Probate", 1790, "Einar: Jón by {first_mother}, Jón by {second_mother}")
  einar = scribe.mark("Einar")
  for mother in [first_mother, second_mother] {
    son = scribe.mark("Jón", [:born(1781)])
    scribe.link(":", son, :son, einar)
    scribe.link("by", son, :son, scribe.mark(mother))
  }

  told(scribe.archive, einar).summary[1].text
}

// Sons who only wait for their mothers to be settled could still be one.
expect second_son("Helga", "Helga") == "and another Jón (b. 1781) (perhaps the same person)."
expect second_son("Helga", "Þóra") == "and another Jón (b. 1781)."

test "a death dates only its own mention, and the homes are told in order of time" {
  var scribe = Scribe {}
  scribe.paste("Annal", 1850, "Jón of Nes, Jón of Hóll, the late Jón of Hóll")
  jon = scribe.mark("Jón", [:lived_at("Nes")])
  for details in [[Detail.lived_at("Hóll")].list(), [:lived_at("Hóll"), :died(1790), :died(1784)]] {
    scribe.archive.merge(jon, scribe.mark("Jón", details), hunch)
  }

  scribe.archive.merge(jon, add_person(edit scribe, "Jón", 1800), hunch)
  story = told(scribe.archive, jon)
  expect cited(story)[..2]
    == [("Jón is recorded at Hóll from 1784 to 1850", [2]), ("and at Nes in 1850.", [2])]
  expect story.chapters.map(it => it.year else 0) == [1800, 1850]
  expect story.chapters[1].statements
    == ["Lives at Nes", "Lives at Hóll", "Died in 1790", "Died in 1784"]
}

test "a story can be had as plain text" {
  var scribe = Scribe {}
  helga = add_person(edit scribe, "Helga", 1801, [:aged(60)])
  expect told(scribe.archive, helga).text()
    == "Helga (b. c. 1741)\n\nHelga was born about 1741. [1]\n\n[1] A record, 1801: “Helga”\n    Aged 60\n"
}
