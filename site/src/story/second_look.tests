import ../matching/doubts { find_doubts }
import ../matching/profile { build_profiles }
import ../reading/kin { Kin }
import ../rules/fixtures { hunch }
import ../rules/records { Detail, Id }
import ../sample/people_fixtures { add_family, add_person }
import ../sample/scribe { Scribe }

fn after_merging(edit scribe: Scribe, first: Id, second: Id) -> List<Text> {
  expect second_looks(build_profiles(scribe.archive)[first], build_profiles(scribe.archive))
    .is_empty()
  scribe.archive.merge(first, second, hunch)
  profiles = build_profiles(scribe.archive)
  second_looks(profiles[first], profiles)
}

test "two fathers are allowed, but pointed out" {
  var scribe = Scribe {}
  (first, _) = add_family(edit scribe, "Jón", :father, "Einar")
  (second, _) = add_family(edit scribe, "Jón", :father, "Páll")
  expect after_merging(edit scribe, first, second)
    == ["The records give different fathers: Einar and Páll."]
}

test "so is a man who's merged with his wife" {
  var scribe = Scribe {}
  (husband, wife) = add_family(edit scribe, "Jón", :wife, "Helga")
  expect after_merging(edit scribe, husband, wife)
    == ["They would be their own spouse.", "Some mentions are of a man, and some of a woman."]
}

test "and so are dates that can't be one life" {
  var scribe = Scribe {}
  first = add_person(edit scribe, "Jón", 1780, [:aged(30), :died(1780)])
  second = add_person(edit scribe, "Jón", 1800, [:aged(44)])
  expect after_merging(edit scribe, first, second) == [
    "The records put their birth anywhere from 1750 to 1756.",
    "They died in 1780, but are recorded as living in 1800.",
  ]
}

// Whether their merger is doubted beforehand, from each side, and pointed out afterward.
fn objections(edit scribe: Scribe, first: Id, second: Id) -> List<Bool> {
  profiles = build_profiles(scribe.archive)
  [
    not find_doubts(profiles[first], profiles[second], profiles).is_empty(),
    not find_doubts(profiles[second], profiles[first], profiles).is_empty(),
    not after_merging(edit scribe, first, second).is_empty(),
  ]
}

test "a birth and a death are objected to just when they can't be one life's" {
  age = each(-10..120)
  var scribe = Scribe {}
  born = add_person(edit scribe, "Jón", 1900, [:born(1700)])
  died = add_person(edit scribe, "Jón", 1900, [:died(1700 + age)])
  expect objections(edit scribe, born, died) == List.filled(3, age < 0 or age > 105)
}

test "so are a home and a later home or death, with no birth to count from" {
  gap = each(0, 1, 104, 105, 106, 198)
  has_died = each(false, true)
  has_middle_year = each(false, true)
  var scribe = Scribe {}
  home = Detail.lived_at("Hóll")
  first = add_person(edit scribe, "Jón", 1703, [home])
  if has_middle_year {
    scribe.archive.merge(first, add_person(edit scribe, "Jón", 1703 + gap / 2, [home]), hunch)
  }

  // An account that's written long after a death counts as of that death.
  second = if has_died {
    add_person(edit scribe, "Jón", 2000, [:died(1703 + gap)])
  } else {
    add_person(edit scribe, "Jón", 1703 + gap, [home])
  }

  expect objections(edit scribe, first, second) == List.filled(3, gap > 105)
}

test "someone who is only spoken of, however much later, isn't taken to be living" {
  var scribe = Scribe {}
  first = add_person(edit scribe, "Jón", 1703, [:lived_at("Hóll")])
  second = add_person(edit scribe, "Jón", 1901)
  expect objections(edit scribe, first, second) == List.filled(3, false)
}

test "a relative of both is objected to just when she'd be two kinds of close kin" {
  close: List<Kin> = [:mother, :daughter, :sister, :wife]
  fostering: List<Kin> = [:foster_parent, :foster_child, :foster_sibling]
  first = each(close + fostering)
  second = each(close + fostering)

  // That would make him his own grandfather, which is refused.
  if (first, second) is (:mother, :daughter) | (:daughter, :mother) { return }

  var scribe = Scribe {}
  one = add_family(edit scribe, "Jón", first, "Helga")
  other = add_family(edit scribe, "Jón", second, "Helga")
  scribe.archive.merge(one.1, other.1, hunch)
  expect objections(edit scribe, one.0, other.0)
    == List.filled(3, close.has(first) and close.has(second) and first != second)
}

test "a parent who died over a year before the birth is objected to, whichever is merged" {
  kin = each(Kin.father, Kin.mother)
  is_child_merged = each(false, true)
  is_exact = each(false, true)
  died = each(1790..1802)

  var scribe = Scribe {}
  (child, parent) = add_family(edit scribe, "Ari", kin, "Kolur")
  birth: Detail = if is_exact { :born(1800) } else { :aged(0) }
  (first, second) = if is_child_merged {
    scribe.archive.add_fact(parent, :died(died))
    (child, add_person(edit scribe, "Ari", 1800, [birth]))
  } else {
    scribe.archive.add_fact(child, birth)
    (parent, add_person(edit scribe, "Kolur", 1810, [:died(died)]))
  }

  // An age can be five years out.
  expect objections(edit scribe, first, second)
    == List.filled(3, died < if is_exact { 1799 } else { 1794 })
}
