// Each birth, death and home is told, and cites just the extracts that state it.
import ../matching/profile { build_profiles }
import ../rules/archive { Archive }
import ../rules/fixtures { hunch }
import ../rules/records { Detail, Id, Year }
import ../sample/scribe { Scribe }
import ./story { Story, story_of }

// With the ages below, these give births that agree, that just do, and that just don't.
table When | year: Year {
  first    | 1760
  second   | 1762
  third    | 1763
  late     | 1780
}

// `farm` is the same for two spellings of one place.
table Home | written: Str | farm: Str {
  holl     | "Hóll"       | "Hóll"
  old_holl | "Holl"       | "Hóll"
  holl_i   | "Hóll I"     | "Hóll I"
  holl_ii  | "Hóll II"    | "Hóll II"
  nes_1    | "Nes 1"      | "Nes 1"
  nes_2    | "Nes 2"      | "Nes 2"
}

type Stated = infant | grown | born(When) | died(When) | lived_at(Home)

// Three extracts each mention Jón twice, and a namesake whose statements must stay out of his
// story.
type Place = Int where 0 <= it < 3
type Who = jon | jon_again | namesake
data Entry { extract: Place, who: Who, stated: Stated }
type Entries = List<Entry> where it.size <= 24

fn detail_of(stated: Stated) -> Detail {
  match stated {
    :infant => :aged(0)
    :grown => :aged(20)
    :born(when) => :born(when.year)
    :died(when) => :died(when.year)
    :lived_at(home) => :lived_at(home.written)
  }
}

// One statement of a mention, with the year that an age or a home counts as of.
data Source { stated: Stated, extract: Id, year: Int? }

fn sources_of(all: [Stated], written: When?, extract: Id) -> List<Source> {
  deaths = all.filter_map(it => if it is :died(when) { when } else { none })
  year = (deaths + [written].filter_map(it => it)).map(it => Int(it.year)).min()
  Set.of(all).keys().map(stated => Source { stated, extract, year })
}

// What's told, in words such as "died: in 1780", with the extracts that it cites.
type Told = List<(Text, List<Id>)>

fn gathered(points: [(Text, Id)]) -> Told {
  Set.of(points.map(it => it.0)).keys().sorted().map(words => {
    (words, Set.of(points.filter(it => it.0 == words).map(it => it.1)).keys().sorted())
  })
}

// A slow model, worked out from the statements in the order that they were marked.
fn modeled(sources: [Source]) -> Told {
  gathered(births_in(sources) + deaths_in(sources) + homes_in(sources))
}

// The first stated year leads, or else the middle one of those that the ages give.
fn births_in(sources: [Source]) -> List<(Text, Id)> {
  stated =
    sources.filter_map(it => if it.stated is :born(when) { (when.year, it.extract) } else { none })
  reckoned = sources.filter_map(it => {
    if detail_of(it.stated) is :aged(age) { ((try it.year) - age, it.extract) } else { none }
  })

  (word, lead) = if stated.first() is some((year, _)) {
    ("in", Int(year))
  } else {
    ("about", reckoned.sorted().get((reckoned.size - 1) / 2)?.0 else 0)
  }

  (main, other_account) = ("was born: {word} {lead}", "was, by another account, born")
  stated.map(((year, id)) => (if year == lead { main } else { "{other_account}: in {year}" }, id))
    + reckoned.map(((year, id)) => {
      (if lead - 2 <= year <= lead + 2 { main } else { "{other_account}: about {year}" }, id)
    })
}

fn deaths_in(sources: [Source]) -> List<(Text, Id)> {
  deaths =
    sources.filter_map(it => if it.stated is :died(when) { (when.year, it.extract) } else { none })
  deaths.map(((year, id)) => {
    is_earliest = deaths.all(it => it.0 >= year)
    ("{if is_earliest { "died" } else { "died, by another account," }}: in {year}", id)
  })
}

fn homes_in(sources: [Source]) -> List<(Text, Id)> {
  sources.filter_map(source => {
    :lived_at(home) = source.stated else return none
    years = sources
      .filter(it => it.stated is :lived_at(other) and other.farm == home.farm)
      .filter_map(it => it.year)
    period = match Set.of(years).keys().sorted() {
      [] => ""
      [year] => " in {year}"
      else => " from {years.min() else 0} to {years.max() else 0}"
    }

    ("is recorded: at {home.farm}{period}", source.extract)
  })
}

const leads: List<Text> = [
  "was born",
  "was, by another account, born",
  "is recorded",
  "died, by another account,",
  "died",
]

// Reads the story as its reader would, following each number to the extract that's quoted there.
fn read_back(story: Story) -> Told {
  var told = Told(), lead = ""
  for clause in story.summary {
    var words: Text =
      clause.text.strip_suffix(".") else clause.text.strip_suffix(",") else clause.text
    for opening in ["Jón ", "He ", "and "] { words = Text(words.strip_prefix(opening) else words) }
    if leads.first_where(it => words.starts_with(it)) is some(opening) {
      (lead, words) = (opening, Text(words[opening.size + 1..]))
    }

    cited = clause.sources.map(number => {
      (story.chapters.first_where(it => it.number == number)
        else panic("it's listed")).quote.extract
    })

    told.push(("{lead}: {words.replace("Holl", "Hóll")}", cited.sorted()))
  }

  told.sorted()
}

fn told_of(mention: Id, archive: Archive) -> Told {
  profiles = build_profiles(archive)
  read_back(story_of(profiles[archive.people.of(mention)], archive, profiles))
}

test "each birth, death and home is told with just its own sources, merged or split" (
  years: (When?, When?, When?),
  entries: Entries,
) {
  var scribe = Scribe {}, his = List<(Id, List<Source>)>()
  scribe.paste("A loose leaf", none, "Jón")
  jon = scribe.mark("Jón")
  for at, written in [years.0, years.1, years.2] {
    scribe.paste("Annal", written?.year, "Jón Jón Jón")
    for who in Who.all {
      stated = entries.filter(it => it.extract == at and it.who == who).map(it => it.stated)
      sources = sources_of(stated, written, scribe.extract)
      id = scribe.mark("Jón", sources.map(it => detail_of(it.stated)))
      if who != :namesake {
        scribe.archive.merge(jon, id, hunch)
        his.push((id, sources))
      }
    }
  }

  expect told_of(jon, scribe.archive) == modeled(his.flat_map(it => it.1))
  scribe.archive.split(jon)
  expect told_of(jon, scribe.archive).is_empty()
  for (id, sources) in his { expect told_of(id, scribe.archive) == modeled(sources) }
}

test "two numbered parts of a farm are told as two homes" {
  var scribe = Scribe {}
  scribe.paste("Annal", none, "Jón")
  jon = scribe.mark("Jón", [:lived_at("Nes 1"), :lived_at("Nes 2")])
  expect told_of(jon, scribe.archive).map(it => it.0)
    == ["is recorded: at Nes 1", "is recorded: at Nes 2"]
}

test "a part of a farm is known by its number, however that's written" {
  var scribe = Scribe {}
  scribe.paste("Annal", none, "Jón")
  farms = ["Hóll ii", "Hóll iii", "Nes 2", "Nes II"]
  jon = scribe.mark("Jón", farms.map(it => Detail.lived_at(it)))
  expect told_of(jon, scribe.archive).map(it => it.0)
    == ["is recorded: at Hóll ii", "is recorded: at Hóll iii", "is recorded: at Nes 2"]
}
