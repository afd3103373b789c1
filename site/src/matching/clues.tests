import ../rules/fixtures { hunch }
import ../rules/records { Detail, Sex }
import ../sample/people_fixtures { add_family, add_person }
import ../sample/scribe { Scribe }
import ./profile { build_profiles }

fn clues(scribe: Scribe, one: Id, other: Id) -> List<Text> {
  profiles = build_profiles(scribe.archive)
  find_clues(profiles[one], profiles[other], profiles).map(clue => clue.ground(profiles).text)
}

test "a father whom the surname already names is no clue, until his own surname agrees too" {
  var scribe = Scribe {}
  (first, _) = add_family(edit scribe, "Jón Einarsson", :father, "Einar")
  (second, father) = add_family(edit scribe, "Jón Einarsson", :father, "Einar Pálsson")
  (third, same_father) = add_family(edit scribe, "Jón", :father, "Einar Pálsson")
  expect clues(scribe, first, second).is_empty() and clues(scribe, third, first).is_empty()
  expect clues(scribe, second, third) == ["Each has a father called Einar Pálsson."]
  scribe.archive.merge(father, same_father, hunch)
  expect clues(scribe, second, third) == ["Both have the same father, Einar Pálsson."]
}

test "wives are a clue only if their names fit" {
  var scribe = Scribe {}
  (first, _) = add_family(edit scribe, "Jón", :wife, "Guðrún Ólafsdóttir")
  (second, _) = add_family(edit scribe, "Jón", :wife, "Gudrun")
  (third, _) = add_family(edit scribe, "Jón", :wife, "Guðrún Pálsdóttir")
  (fourth, _) = add_family(edit scribe, "Jón", :sister, "Guðrún Ólafsdóttir")
  expect clues(scribe, first, second) == ["Each has a wife called Guðrún."]
  expect clues(scribe, first, third).is_empty() and clues(scribe, first, fourth).is_empty()
}

test "a foster sister is a clue as a sister is, but the two aren't each other's" {
  var scribe = Scribe {}
  (first, helga) = add_family(edit scribe, "Jón", :foster_sibling, "Helga")
  (second, same_helga) = add_family(edit scribe, "Jón", :foster_sibling, "Helga")
  (third, _) = add_family(edit scribe, "Jón", :sister, "Helga")
  expect clues(scribe, first, second) == ["Each has a foster or step sister called Helga."]
  expect clues(scribe, first, third).is_empty()
  scribe.archive.merge(helga, same_helga, hunch)
  expect clues(scribe, first, second) == ["Both have the same foster or step sister, Helga."]
}

test "births agree to within two years, and homes to within twenty-five" {
  var scribe = Scribe {}
  first = add_person(edit scribe, "Jón", 1780, [:aged(30), :lived_at("Hóll")])
  near = add_person(edit scribe, "Jón", 1805, [:born(1752), :lived_at("Holl")])
  far = add_person(edit scribe, "Jón", 1806, [:born(1753), :lived_at("Hóll")])
  expect clues(scribe, first, near)
    == ["Their years of birth agree: c. 1750 and 1752.", "Both lived at Hóll, within a generation."]
  expect clues(scribe, first, far).is_empty()
}

test "the numbered parts of a farm are different homes" {
  var scribe = Scribe {}
  jons = ["Hóll I", "Hóll II", "Holl II.", "Nes 1", "Nes 2"].map(
    farm => add_person(edit scribe, "Jón", 1800, [:lived_at(farm)])
  )
  expect clues(scribe, jons[1], jons[2]) == ["Both lived at Hóll II, within a generation."]
  expect clues(scribe, jons[0], jons[1]).is_empty() and clues(scribe, jons[3], jons[4]).is_empty()
}

test "someone of whom only a name is known has no clue, whichever side they're on" {
  var scribe = Scribe {}
  (known, _) = add_family(edit scribe, "Jón Einarsson", :father, "Einar")
  for detail in [Detail.aged(30), :lived_at("Hóll"), :died(1800)] {
    scribe.archive.add_fact(known, detail)
  }

  bare = add_person(edit scribe, "Jón Einarsson", 1800, [:noted("Signed the deed")])
  expect clues(scribe, known, bare).is_empty() and clues(scribe, bare, known).is_empty()
}

table Later | written: Str {
  no_later  | ""
  maria     | " María"
  sigridur  | " Sigríður"
}

table Home   | written: Str {
  no_home    | ""
  holl       | " á Hóli"
  upper_holl | " á Efra Hóli"
  nes        | " á Nesi"
}

data Child { sex: Sex, later: Later, has_surname: Bool, is_younger: Bool, home: Home }

fn Child.name(self) -> Text {
  surname = if @has_surname { " Briem" } else { "" }
  "Anna{@later.written}{surname}{if @is_younger { " yngri" } else { "" }}{@home.written}"
}

fn add_parent_of(edit scribe: Scribe, child: Child) -> Id {
  (own, parent) = add_family(edit scribe, child.name(), :father, "Jón")
  scribe.archive.relabel(own, :name, child.name(), child.sex)
  parent
}

test "a clue about two children says just what they have in common, either way round" (
  one: Child,
  other: Child,
) {
  var scribe = Scribe {}
  (first, second) = (add_parent_of(edit scribe, one), add_parent_of(edit scribe, other))
  shared = Child {
    sex: if one.sex == other.sex { one.sex } else { :unknown },
    later: if one.later == other.later { one.later } else { :no_later },
    has_surname: one.has_surname and other.has_surname,
    is_younger: one.is_younger and other.is_younger,
    home: if one.home == other.home { one.home } else { :no_home },
  }

  wanted: List<Text> = if (one.sex, other.sex) is (:male, :female) | (:female, :male) {
    []
  } else {
    ["Each has a {Relation.child.word(shared.sex)} called {shared.name()}."]
  }

  expect clues(scribe, first, second) == wanted and clues(scribe, second, first) == wanted
}

test "a relative with several names is called by one that the other has too" {
  fullest = each("Jón á Efra Hóli", "Jónas Páll Oddsson", "Jón Páll Oddsson")
  var scribe = Scribe {}
  (first, husband) = add_family(edit scribe, "Una", :husband, "Jón Einarsson")
  scribe.archive.merge(husband, add_person(edit scribe, fullest, 1800), hunch)
  (second, _) = add_family(edit scribe, "Una", :husband, "Jón Einarsson")
  expect clues(scribe, first, second) == ["Each has a husband called Jón Einarsson."]
}
