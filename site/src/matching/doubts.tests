import ../rules/fixtures { hunch }
import ../rules/records { Detail }
import ../sample/people_fixtures { add_family, add_person }
import ../sample/scribe { Scribe }
import ./profile { build_profiles }

fn doubts(scribe: Scribe, one: Id, other: Id) -> List<Text> {
  profiles = build_profiles(scribe.archive)
  expect find_doubts(profiles[one], profiles[other], profiles).size
    == find_doubts(profiles[other], profiles[one], profiles).size
  find_doubts(profiles[one], profiles[other], profiles).map(doubt => doubt.text(profiles))
}

// Compares a Jón of 1780 with one of 1800.
fn of_two_jons(earlier: [Detail], later: [Detail]) -> List<Text> {
  var scribe = Scribe {}
  first = add_person(edit scribe, "Jón", 1780, earlier)
  second = add_person(edit scribe, "Jón", 1800, later)
  doubts(scribe, first, second)
}

expect of_two_jons([:aged(30)], [:aged(45)]).is_empty()

expect of_two_jons([:aged(30)], [:aged(44)])
  == ["They were born 6 years apart: c. 1750 and c. 1756."]

expect of_two_jons([:died(1780)], [:died(1800)]) == ["One died in 1780, and the other in 1800."]

expect of_two_jons([:died(1780)], [:aged(50)])
  == ["One died in 1780, and the other was living in 1800."]

expect of_two_jons([], [:born(1781)])
  == ["One is mentioned in 1780, before the other's birth (1781)."]

expect of_two_jons([:aged(90)], [:lived_at("Hóll")])
  == ["They would have been 110 years old in 1800."]

// The Jón of 1800 was at Hóll in 1770, when he died.
expect of_two_jons([:born(1775)], [:lived_at("Hóll"), :died(1770)])
  == ["One is mentioned in 1770, before the other's birth (1775)."]

// The Jón of 1800 is only said to have died, in a year that the other's life can't take in.
expect of_two_jons([:born(1780)], [:died(1770)])
  == ["One died in 1770, before the other's birth (1780)."]

expect of_two_jons([:born(1660)], [:died(1800)]) == ["They would have been 140 years old in 1800."]

expect of_two_jons([:lived_at("Hóll")], [:died(1886)])
  == ["One was living in 1780, and the other died in 1886, 106 years later."]

// The dead are still spoken of.
expect of_two_jons([:died(1780)], []).is_empty()

test "brothers with one name are doubted, and so are sons of different fathers" {
  var scribe = Scribe {}
  (elder, younger) = add_family(edit scribe, "Jón", :brother, "Jón")
  expect doubts(scribe, elder, younger) == ["One is the other's sibling."]
  (first, _) = add_family(edit scribe, "Jón", :father, "Einar")
  (second, _) = add_family(edit scribe, "Jón", :father, "Páll")
  expect doubts(scribe, first, second) == ["They have different fathers: Einar and Páll."]
}

test "a surname has to fit the other's father" {
  var scribe = Scribe {}
  (son, _) = add_family(edit scribe, "Jón", :father, "Bjarni")
  fits = add_person(edit scribe, "Jón Bjarnason", 1800)
  misfit = add_person(edit scribe, "Jón Björnsson", 1800)
  expect doubts(scribe, son, fits).is_empty()
  expect doubts(scribe, son, misfit)
    == ["One's father is Bjarni, but the other's surname names someone else."]
  expect doubts(scribe, fits, misfit) == ["Their surnames differ."]
}

test "a mother has to be of an age to bear her child" {
  var scribe = Scribe {}
  (child, mother) = add_family(edit scribe, "Jón", :mother, "Helga")
  scribe.archive.add_fact(child, :born(1800))
  old = add_person(edit scribe, "Helga", 1800, [:aged(56)])
  young = add_person(edit scribe, "Helga", 1800, [:aged(55)])
  expect doubts(scribe, mother, old) == ["They would have been 56 at the birth of their child Jón."]
  expect doubts(scribe, mother, young).is_empty()
}

test "a wife isn't the child who shares her name" {
  var scribe = Scribe {}
  (_, wife) = add_family(edit scribe, "Jón", :wife, "Helga")
  girl = add_person(edit scribe, "Helga", 1810, [:aged(15)])
  expect doubts(scribe, wife, girl) == ["One was married by 1800, when the other was 5."]
}

test "a woman's husband isn't her son" {
  var scribe = Scribe {}
  (husband, wife) = add_family(edit scribe, "Jón", :wife, "Helga")
  (son, mother) = add_family(edit scribe, "Jón", :mother, "Helga")
  scribe.archive.merge(wife, mother, hunch)
  expect doubts(scribe, husband, son) == ["Helga is one's wife and the other's mother."]
}

test "a mother isn't the namesake who was buried before her child was born" {
  var scribe = Scribe {}
  (child, mother) = add_family(edit scribe, "Ari", :mother, "Una")
  scribe.archive.add_fact(child, :born(1800))
  buried = add_person(edit scribe, "Una", 1780, [:died(1780)])
  expect doubts(scribe, mother, buried)
    == ["Una (d. 1780) would have died before the birth of Ari (b. 1800)."]
}

// `stands_for` is the same for the forms of one surname, and blank for none.
table Surname      | written: Str          | stands_for: Str {
  no_surname       | ""                    | ""
  einarsson        | "Einarsson"           | "Einar"
  shortened        | "Einarss."            | "Einar"
  undotted         | "Einarss"             | "Einar"
  with_grandfather | "Einarsson Oddssonar" | "Einar"
  with_family      | "Einarsson Vídalín"   | "Einar"
  with_comma       | "Oddsson,"            | "Oddur"
  unknown_father   | "Kolsson"             | "Kolur"
  family           | "Vídalín"             | "Vídalín"
}

// Selfoss ends as a shortened patronymic does, and Bergi is a form of a given name.
table Byname    | written: Str   | seniority: Str {
  no_byname     | ""             | ""
  younger       | "yngri"        | "younger"
  bracketed     | "(Yngri)"      | "younger"
  elder         | "eldri"        | "elder"
  elder_at_farm | "eldri á Hóli" | "elder"
  english       | "the elder"    | "elder"
  farm          | "á Bergi"      | ""
  falls         | "frá Selfoss"  | ""
}

pub data Drawn { is_also_pall: Bool, surname: Surname, byname: Byname, has_byname_first: Bool }

pub fn Drawn.written(self) -> Text {
  // A family name after a byname would be part of it.
  ending = if @has_byname_first and @surname != :family {
    "{@byname.written} {@surname.written}"
  } else {
    "{@surname.written} {@byname.written}"
  }

  "Jón {if @is_also_pall { "Páll" } else { "" }} {ending}".words().list().join(" ")
}

fn are_at_odds(one: Str, other: Str) -> Bool { one != "" and other != "" and one != other }

test "whatever else two names have, they differ just by their surnames, or as elder and younger" (
  one: Drawn,
  other: Drawn,
) {
  var scribe = Scribe {}, wanted = List<Text>()
  first = add_person(edit scribe, one.written(), 1800)
  second = add_person(edit scribe, other.written(), 1800)
  if are_at_odds(one.surname.stands_for, other.surname.stands_for) {
    wanted.push("Their surnames differ.")
  }

  if are_at_odds(one.byname.seniority, other.byname.seniority) {
    wanted.push("One is called eldri (the elder), and the other yngri (the younger).")
  }

  profiles = build_profiles(scribe.archive)
  expect doubts(scribe, first, second) == wanted
  expect could_be_one(profiles[first], profiles[second]) == wanted.is_empty()
}

test "a child can be named for each of a father's given names, and for no other word of his" (
  father: Drawn,
) {
  var scribe = Scribe {}
  (son, _) = add_family(edit scribe, "Ari", :father, father.written())
  for stem in ["Jóns", "Páls", "Einars", "Vídalíns", "Bergs", "Berga"] {
    other = add_person(edit scribe, "Ari {stem}son", 1800)
    fits = stem == "Jóns" or (stem == "Páls" and father.is_also_pall)
    expect (stem, doubts(scribe, son, other).is_empty()) == (stem, fits)
  }
}
