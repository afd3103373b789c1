// The records of Hóll, a farm that's invented. They're left half worked, with something of each
// kind to find: good matches, a grandson named for his grandfather, and a farmhand of the same age.
import ../matching/comparison { compare }
import ../matching/profile { build_profiles }
import ../rules/records { Detail, Id, Records }
import ./scribe { Scribe }

pub const sample_records: Records = write_sample()

const at_holl = Detail.lived_at("Hóll")

data Family { old_jon: Id, old_gudrun: Id, einar: Id, sigridur: Id = 0 }

fn write_sample() -> Records {
  var scribe = Scribe {}
  var family = add_first_census(edit scribe)
  add_baptism(edit scribe, edit family)
  add_burial(edit scribe, family)
  add_second_census(edit scribe, family)
  add_arrivals(edit scribe)
  add_court_case(edit scribe)
  add_unmarked_census(edit scribe)
  scribe.archive.records
}

fn add_first_census(edit scribe: Scribe) -> Family {
  scribe.paste(
    "Farm census",
    1762,
    "At Hóll lives Jón Einarsson, farmer, 40 years old, with his wife Guðrún Ólafsdóttir, 34. Their son Einar is 10 and reads well.\nHe keeps four cows and a share in a boat.",
  )
  jon = scribe.mark("Jón Einarsson", [:aged(40), at_holl])
  his = scribe.refer("his", jon)
  gudrun = scribe.mark("Guðrún Ólafsdóttir", [:aged(34), at_holl])
  einar = scribe.mark("Einar", [:aged(10), at_holl, :noted("Reads well")])
  scribe.archive.add_fact(scribe.refer("He", jon), :noted("Keeps four cows and a share in a boat"))
  scribe.link("his wife", gudrun, :wife, his)
  scribe.link("Their son", einar, :son, jon)
  scribe.link("Their son", einar, :son, gudrun)
  Family { old_jon: jon, old_gudrun: gudrun, einar }
}

fn add_baptism(edit scribe: Scribe, edit family: Family) {
  scribe.paste(
    "Parish book, baptisms",
    1781,
    "Baptized on the third Sunday after Easter: Jón, son of Einar Jónsson of Hóll and his wife Sigríður Bjarnadóttir. The child was named for the old farmer, who held him at the font.",
  )
  jon = scribe.mark("Jón", [:born(1781)])
  einar = scribe.mark("Einar Jónsson", [at_holl])
  his = scribe.refer("his", einar)
  family.sigridur = scribe.mark("Sigríður Bjarnadóttir", [at_holl])
  _ = scribe.mark("the old farmer", [:noted("Held a child at the font")])
  scribe.link("son of", jon, :son, einar)
  scribe.link("son of", jon, :son, family.sigridur)
  scribe.link("his wife", family.sigridur, :wife, his)
  merge(edit scribe, family.einar, einar, "He is the only Einar at Hóll in these years.")
}

fn add_burial(edit scribe: Scribe, family: Family) {
  scribe.paste(
    "Parish book, burials",
    1784,
    "Buried Jón Einarsson of Hóll, 62, who died of want in the spring after the fires. He gave the last of the hay to a neighbor. His widow Guðrún stays on, and Einar his son takes the lease.",
  )
  jon = scribe.mark("Jón Einarsson", [:aged(62), at_holl, :died(1784)])
  scribe.archive.add_fact(scribe.refer("He", jon), :noted("Gave the last of the hay to a neighbor"))
  his = scribe.refer("His", jon)
  gudrun = scribe.mark("Guðrún", [at_holl])
  einar = scribe.mark("Einar", [:noted("Takes the lease of Hóll")])
  scribe.link("His widow", gudrun, :wife, his)
  scribe.link("his son", einar, :son, scribe.refer("his", jon))
  merge(edit scribe, family.old_jon, jon)
  merge(edit scribe, family.einar, einar)
}

fn add_second_census(edit scribe: Scribe, family: Family) {
  scribe.paste("General census", 1801, """
    Einar Jónsson, householder at Hóll, 49
    Sigríður Bjarnadóttir, his wife, 44
    Jón Einarsson, their son, 20
    Guðrún Einarsdóttir, their daughter, 15
    Guðrún Ólafsdóttir, his mother, 73, blind
    """)
  einar = scribe.mark("Einar Jónsson", [:aged(49), at_holl])
  sigridur = scribe.mark("Sigríður Bjarnadóttir", [:aged(44), at_holl])
  scribe.link("his wife", sigridur, :wife, scribe.refer("his", einar))
  jon = scribe.mark("Jón Einarsson", [:aged(20), at_holl])
  gudrun = scribe.mark("Guðrún Einarsdóttir", [:aged(15), at_holl])
  old_gudrun = scribe.mark("Guðrún Ólafsdóttir", [:aged(73), at_holl, :noted("Blind")])
  scribe.link("his mother", old_gudrun, :mother, scribe.refer("his", einar))
  for parent in [einar, sigridur] {
    scribe.link("their son", jon, :son, parent)
    scribe.link("their daughter", gudrun, :daughter, parent)
  }

  merge(edit scribe, family.old_gudrun, old_gudrun)
  merge(edit scribe, family.einar, einar)
  merge(edit scribe, family.sigridur, sigridur)
}

fn add_arrivals(edit scribe: Scribe) {
  scribe.paste(
    "Parish book, arrivals",
    1803,
    "Came to Hóll at the moving days: Jón Einarsson, 21, farmhand, from over the heath, and his mother Þóra Magnúsdóttir, 50, who is to spin for her keep.",
  )
  jon = scribe.mark("Jón Einarsson", [:aged(21), at_holl, :noted("Comes as a farmhand")])
  his = scribe.refer("his", jon)
  thora = scribe.mark("Þóra Magnúsdóttir", [:aged(50), at_holl])
  scribe.link("his mother", thora, :mother, his)
  scribe.archive.set_stands_alone(jon, true)
}

fn add_court_case(edit scribe: Scribe) {
  scribe.paste(
    "District court book",
    1809,
    "Jón of Hóll was called before the court for taking a log of driftwood from the church's shore. He answered that his mother Sigríður saw it come in on their own side of the stream. Fined two rixdollars.",
  )
  jon = scribe.mark("Jón", [at_holl, :noted("Fined for taking the church's driftwood")])
  _ = scribe.mark("He")
  his = scribe.refer("his", jon)
  sigridur = scribe.mark("Sigríður", [:noted("Saw the driftwood come in")])
  scribe.link("his mother", sigridur, :mother, his)
}

fn add_unmarked_census(edit scribe: Scribe) {
  scribe.paste("Manntal, Hóll", 1816, """
    Jón Einarsson, húsbóndi, 35 ára
    Kristín Pálsdóttir, kona hans, 31 árs
    Einar Jónsson, sonur þeirra, 6 ára
    Sigríður Bjarnadóttir, móðir hans, 59 ára
    """)
}

// Merges on the grounds that the page itself would find.
fn merge(edit scribe: Scribe, first: Id, second: Id, reason: Str = "") {
  profiles = build_profiles(scribe.archive)
  (one, other) = (scribe.archive.people.of(first), scribe.archive.people.of(second))
  grounds = compare(profiles[one], profiles[other], profiles).grounds(reason, profiles)
  scribe.archive.merge(first, second, grounds)
}
