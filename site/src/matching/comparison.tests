import ../reading/kin { Kin }
import ../rules/archive { Archive }
import ../rules/fixtures { add_names, hunch }
import ../rules/records { Detail, Role, Span }
import ../sample/people_fixtures { add_family, add_person }
import ../sample/scribe { Scribe }
import ../story/second_look { second_looks }
import ./profile { build_profiles }

fn verdict(scribe: Scribe, one: Id, other: Id) -> Verdict {
  profiles = build_profiles(scribe.archive)
  compare(profiles[one], profiles[other], profiles).verdict
}

test "the verdict follows the weight of the clues, unless there's a doubt" {
  var scribe = Scribe {}
  jon = add_person(edit scribe, "Jón", 1800, [:aged(30), :lived_at("Hóll"), :died(1830)])
  cases: List<(List<Detail>, Verdict)> = [
    ([], :name_only),
    ([:lived_at("Hóll")], :weak),
    ([:aged(30)], :fair),
    ([:aged(30), :died(1830)], :strong),
    ([:aged(30), :died(1801)], :doubtful),
  ]
  for (details, expected) in cases {
    other = add_person(edit scribe, "Jón", 1800, details)
    expect verdict(scribe, jon, other) == expected
  }
}

test "sons wait for their mothers only if those could be one woman" {
  var scribe = Scribe {}
  (first, _) = add_family(edit scribe, "Jón", :mother, "Helga")
  (second, _) = add_family(edit scribe, "Jón", :mother, "Helga Pálsdóttir")
  (third, _) = add_family(edit scribe, "Jón", :mother, "Þóra")
  expect verdict(scribe, first, second) == :mothers_first
  expect verdict(scribe, first, third) == :two_mothers
}

// The verdict on two Jóns who each have such a relative, their clues and doubts, and the warnings
// once they're merged.
fn with_relatives_apart(kin: Kin, first: Str, second: Str) -> (Verdict, Int, Int, Int) {
  var scribe = Scribe {}
  (one, other) =
    (add_family(edit scribe, "Jón", kin, first), add_family(edit scribe, "Jón", kin, second))
  scribe.archive.keep_apart(one.1, other.1)
  before = build_profiles(scribe.archive)
  comparison = compare(before[one.0], before[other.0], before)
  scribe.archive.merge(one.0, other.0, hunch) catch _ { expect kin == :mother }
  after = build_profiles(scribe.archive)
  warnings = second_looks(after[one.0], after)
  (comparison.verdict, comparison.clues.size, comparison.doubts.size, warnings.size)
}

test "relatives who are kept apart count just as they would with different names" {
  kin = each(Kin.all)
  name = each("Ari", "Ari Pálsson", "Una Pálsdóttir", "the pauper")
  expect with_relatives_apart(kin, name, name) == with_relatives_apart(kin, "Oddur", "Torfi")
}

test "relatives who are listed in one household count as if they were kept apart" {
  kin = each(Kin.all)
  var scribe = Scribe {}
  scribe.paste("Census", 1800, "Una, Jón\nUna, Jón")
  [una, jon, other_una, other_jon] =
    ["Una", "Jón", "Una", "Jón"].map(name => scribe.mark(name)) else panic("there are four")
  scribe.link("Una", una, kin, jon)
  scribe.link("Una", other_una, kin, other_jon)

  var listed = copy scribe.archive, apart = copy scribe.archive
  listed.list_household(scribe.extract, [una, other_una])
  apart.keep_apart(una, other_una)
  expect what_follows(listed, jon, other_jon) == what_follows(apart, jon, other_jon)
  expect what_follows(listed, jon, other_jon) != what_follows(scribe.archive, jon, other_jon)
}

// The comparison of two people, and the warnings about the first before and after their merger.
fn what_follows(archive: Archive, one: Id, other: Id) -> (Comparison, List<Text>) {
  var merged = archive
  merged.merge(one, other, hunch) catch _ {}
  (before, after) = (build_profiles(archive), build_profiles(merged))
  warnings = second_looks(before[one], before) + second_looks(after[one], after)
  (compare(before[one], before[other], before), warnings)
}

test "a reason that only repeats the name is no ground" {
  var scribe = Scribe {}
  one = add_person(edit scribe, "Jón Pálsson", 1800)
  other = add_person(edit scribe, "Jón Pálsson", 1801)
  profiles = build_profiles(scribe.archive)
  comparison = compare(profiles[one], profiles[other], profiles)
  for idle in ["", " ?! ", "Same name.", "They are both called Jon Palsson", "sama nafn"] {
    expect comparison.grounds(idle, profiles).is_empty()
  }

  expect comparison.grounds(" The same seal. ", profiles)
    == [Ground { basis: :judgment, text: "The same seal." }]
}

type Few = Int where 0 <= it < 6

test "it foresees just the mergers that the archive refuses" (
  ties: List<(Few, Role, Few)>,
  merged: (Few, Few),
  listed: Set<Few>,
) {
  var archive = Archive()
  ids = add_names(edit archive, ["Jón", "Jón", "Jón", "Ari", "Ari", "Jón"])
  archive.merge(ids[merged.0], ids[merged.1], hunch) catch _ {}
  for (relative, role, subject) in ties {
    archive.add_tie(ids[relative], role, ids[subject], Span { start: 0, end: 1 }) catch _ {}
  }

  archive.list_household(1, ids.filter(id => listed.any(at => ids[at] == id))) catch _ {}
  profiles = build_profiles(archive)
  for _, one in profiles {
    for _, other in profiles {
      if one.id == other.id { continue }
      found = compare(one, other, profiles).verdict
      are_listed = archive.test_households(one.id, other.id) is not none
      expect (found == :listed_separately) == are_listed
      expect (found is :own_ancestor | :two_mothers | :mothers_first)
        == (not are_listed and archive.test_merger(one.id, other.id) is not none)
    }
  }
}

// Björn is there twice, since a name that's been corrected by hand may lack its accents.
table Father  | given: Str  | with_s: Str | with_ar: Str {
  sigurdur    | "Sigurður"  | "Sigurðs"   | "Sigurðar"
  bjorn       | "Björn"     | "Björns"    | "Bjarnar"
  plain_bjorn | "Bjorn"     | "Bjorns"    | "Bjarnar"
  gudmundur   | "Guðmundur" | "Guðmunds"  | "Guðmundar"
}

data Surname { father: Father, has_ar: Bool }

// A Jón, and a relative of his whose given name is that of one of the fathers.
data Entry { surname: Surname?, kin: Kin, relative: Father, relatives_surname: Surname? }

fn compare_entries(entries: [Entry], has_one_form: Bool) -> Comparison {
  var scribe = Scribe {}, jons = List<Id>()
  for it in entries {
    relatives_name = full_name(it.relative.given, it.relatives_surname, has_one_form)
    (jon, relative) =
      add_family(edit scribe, full_name("Jón", it.surname, has_one_form), it.kin, relatives_name)
    scribe.archive.relabel(relative, :name, relatives_name, :male)
    scribe.archive.add_fact(jon, :aged(30))
    jons.push(jon)
  }

  profiles = build_profiles(scribe.archive)
  compare(profiles[jons[0]], profiles[jons[1]], profiles)
}

fn full_name(given: Str, surname: Surname?, has_one_form: Bool) -> Text {
  it = surname else return given
  "{given} {if it.has_ar and not has_one_form { it.father.with_ar } else { it.father.with_s }}son"
}

fn other_form(surname: Surname?) -> Surname? {
  surname.map(it => Surname { ..it, has_ar: not it.has_ar })
}

test "two forms of a surname give the clues, doubts and verdict that one form would" (
  one: Entry,
  other: Entry,
) {
  // Two drawn entries are seldom alike, so the first is also tried against its own other forms.
  twin = Entry {
    ..one,
    surname: other_form(one.surname),
    relatives_surname: other_form(one.relatives_surname),
  }

  for second in [other, twin, Entry { ..twin, surname: one.surname }] {
    expect compare_entries([one, second], false) == compare_entries([one, second], true)
  }
}

test "any form of a name finds its person, and none is a reason, whatever is said of names" (
  father: Father,
  has_ar: (Bool, Bool),
) {
  var scribe = Scribe {}
  name = full_name("Jón", Surname { father, has_ar: has_ar.0 }, false)
  (one, other) = (add_person(edit scribe, name, 1800), add_person(edit scribe, name, 1801))
  profiles = build_profiles(scribe.archive)
  comparison = compare(profiles[one], profiles[other], profiles)

  stem = if has_ar.1 { father.with_ar } else { father.with_s }
  for form in ["Jón {stem}son", "Jóni {stem}syni", "Jóns {stem}sonar", "Jon {stem}sen"] {
    expect profiles[one].is_found_by(form) and not profiles[one].is_found_by("Ari {stem}son")
    for idle in ["Same surname", "the patronymics are equal", "alnafnar", "sama nafnið", ""] {
      expect comparison.grounds("{idle}: {form}", profiles).is_empty()
    }

    for reason in ["The only {form}", "Same father", "{form} has the same seal"] {
      expect comparison.grounds(reason, profiles).size == 1
    }
  }
}
