// The signs that two people are different. Records can be wrong, so none of these forbids a merger.
import ../rules/records { Id }
import ./namesakes {
  are_elder_and_younger, are_namesakes, have_different_surnames, is_named_for, shares_given_name,
}
import ./profile { Birth, Profile, Profiles, Relation }

// An age in an old census can be this many years out, and still be the same person's.
pub const age_error = 5
pub const longest_life = 105

// A record can still show someone, or give them a child, in the year after their death.
const years_of_grace = 1

// Two accounts of one death can be this many years apart.
const death_error = 1

const youngest_parent = 13
const oldest_mother = 55
const oldest_father = 80

// A year in which someone is living, and one of living or dying that's more than a lifetime later.
pub data LongGap { first: Int, last: Int, is_death: Bool }

pub type Doubt =
  | other_given_name
  | other_surname
  | elder_and_younger
  | other_sex
  | born_apart(Birth, Birth)
  | died_apart(Int, Int)
  | alive_after_death(alive: Int, died: Int)
  | seen_before_birth(seen: Int, born: Birth)
  | died_before_birth(died: Int, born: Birth)
  | too_old(alive: Int, born: Birth)
  | lived_apart(LongGap)
  | married_young(year: Int, born: Birth)
  | own_relative(Relation)
  | two_relations(relative: Id, Relation, Relation)
  | two_fathers(Id, Id)
  | surname_misfits(father: Id)
  | parent_at(age: Int, child: Id)
  | child_at(age: Int, parent: Id)
  | dead_parent(parent: Id, child: Id)

// The first is recorded as living more than 105 years before the other is living or dying.
pub spec fn is_long_before(one: Profile, other: Profile) -> Bool {
  any first in one.years_alive {
    (any last in other.years_alive { last - first > 105 })
      or (any last in other.deaths { last - first > 105 })
  }
}

// `profiles` need only have these two and their relatives.
pub fn find_doubts(one: Profile, other: Profile, profiles: Profiles) -> List<Doubt> {
  claim if is_long_before(one, other) or is_long_before(other, one) { result.size > 0 }

  var doubts = List<Doubt>()
  doubt_particulars(one, other, edit doubts)
  doubt_ties(one, other, profiles, edit doubts)
  doubt_lives(one, other, profiles, edit doubts)
  doubts
}

// Their names, their sexes and their deaths are set side by side.
fn doubt_particulars(one: Profile, other: Profile, edit doubts: List<Doubt>) {
  if not one.names.is_empty() and not other.names.is_empty() and not shares_given_name(one, other) {
    doubts.push(:other_given_name)
  }

  if have_different_surnames(one, other) { doubts.push(:other_surname) }
  if are_elder_and_younger(one, other) { doubts.push(:elder_and_younger) }
  if one.sexes.any(sex => other.sexes.any(it => it != sex)) { doubts.push(:other_sex) }
  if one.death() is some(first)
      and other.death() is some(second)
      and (first - second).abs() > death_error {
    doubts.push(:died_apart(first, second))
  }
}

// The ties that one person would have, if they had both of these two's.
fn doubt_ties(one: Profile, other: Profile, profiles: Profiles, edit doubts: List<Doubt>) {
  if one.relatives.first_where(it => it.person == other.id) is some(relative) {
    doubts.push(:own_relative(relative.relation))
  }

  if related_twice(one, other) is some((relative, first, second)) {
    doubts.push(:two_relations(relative, first, second))
  }

  for first in one.kin(:father) {
    for second in other.kin(:father) {
      if first != second and not could_be_one(profiles[first], profiles[second]) {
        doubts.push(:two_fathers(first, second))
      }
    }
  }
}

// Tries each one's life against the other's records and family. A gap between their births
// silences the rest, which would mostly repeat it.
fn doubt_lives(one: Profile, other: Profile, profiles: Profiles, edit doubts: List<Doubt>) {
  if births_apart(one, other) is some((first, second)) {
    doubts.push(:born_apart(first, second))
  } else {
    doubt_dates(one, other, edit doubts)
    doubt_family(one, other, profiles, edit doubts)
    doubt_family(other, one, profiles, edit doubts)
  }
}

// A long gap needs no birth or death to count from. A doubt that has one says more, and silences
// it.
fn doubt_dates(one: Profile, other: Profile, edit doubts: List<Doubt>) {
  var from_lifetimes = List<Doubt>()
  doubt_lifetime(one, other, edit from_lifetimes)
  doubt_lifetime(other, one, edit from_lifetimes)
  if not from_lifetimes.is_empty() {
    doubts.append(from_lifetimes)
  } else if (long_gap(one, other) else long_gap(other, one)) is some(gap) {
    doubts.push(:lived_apart(gap))
  }
}

// Tries the first one's birth and death against the years in which the other is seen.
fn doubt_lifetime(one: Profile, other: Profile, edit doubts: List<Doubt>) {
  if living_after_death(one, other) is some((alive, died)) {
    doubts.push(:alive_after_death(alive, died))
  }

  born = one.birth() else return
  slack = slack_of(born)

  // A later account can show someone living before the first extract that mentions them.
  first_seen = (other.years_mentioned + other.years_alive).min()
  if first_seen is some(seen) and seen < born.year - slack {
    doubts.push(:seen_before_birth(seen, born))
  } else if other.death() is some(died) and died < born.year - slack {
    doubts.push(:died_before_birth(died, born))
  }

  if other.years_married.min() is some(year) and year - born.year < youngest_parent {
    doubts.push(:married_young(year, born))
  }

  if (other.years_alive + other.deaths).max() is some(alive) and alive > born.year + longest_life {
    doubts.push(:too_old(alive, born))
  }
}

// Tries the first one's name and age against the other's parents and children.
fn doubt_family(one: Profile, other: Profile, profiles: Profiles, edit doubts: List<Doubt>) {
  for relative in other.relatives {
    if relative.person == one.id { continue }
    kin = profiles[relative.person]
    if relative.relation == :father
        and misfits(one, kin, profiles)
        and not misfits(other, kin, profiles) {
      doubts.push(:surname_misfits(kin.id))
    }

    if dead_parent(one, relative.relation, kin) is some(doubt) { doubts.push(doubt) }

    years = (kin.birth()?.year else continue) - (one.birth()?.year else continue)
    match relative.relation {
      :child if not can_be_parent(one, years) => doubts.push(:parent_at(years, kin.id))
      :father | :mother if not can_be_parent(kin, -years) => doubts.push(:child_at(-years, kin.id))
      else => {}
    }
  }
}

// Someone who is close kin to both, but in different ways. Fostering goes with any other tie.
pub fn related_twice(one: Profile, other: Profile) -> (Id, Relation, Relation)? {
  for first in one.relatives {
    if first.relation.is_fostering() { continue }
    for second in other.relatives {
      if second.relation.is_fostering() { continue }
      if first.person == second.person and first.relation != second.relation {
        return (first.person, first.relation, second.relation)
      }
    }
  }

  none
}

// Their births, if those are too far apart to be one.
pub fn births_apart(one: Profile, other: Profile) -> (Birth, Birth)? {
  (first, second) = (try one.birth(), try other.birth())
  if (first.year - second.year).abs() > age_error { (first, second) } else { none }
}

pub fn long_gap(one: Profile, other: Profile) -> LongGap? {
  claim (result is not none) == is_long_before(one, other)

  first = try one.years_alive.min()
  last = try (other.years_alive + other.deaths).max()
  if last - first <= longest_life { return none }
  LongGap { first, last, is_death: other.deaths.has(last) }
}

// Nothing in their names tells them apart, and nor has the historian.
pub fn could_be_one(one: Profile, other: Profile) -> Bool {
  if one.is_kept_from(other) { return false }
  one.names.is_empty() or other.names.is_empty() or are_namesakes(one, other)
}

// The child has a surname that names a parent, and it names neither this father nor their mother.
fn misfits(child: Profile, father: Profile, profiles: Profiles) -> Bool {
  child.names.any(name => name.parent is not none)
    and not father.names.is_empty()
    and not is_named_for(child, father)
    and not child.kin(:mother).any(mother => is_named_for(child, profiles[mother]))
}

// The last year in which the other is living, and the first one's death, if that's too long before.
pub fn living_after_death(one: Profile, other: Profile) -> (Int, Int)? {
  (died, alive) = (try one.death(), try other.years_alive.max())
  if is_past_grace(alive, died) { (alive, died) } else { none }
}

// The doubt that arises if `kin` is this person's child or parent, and the parent died too soon.
pub fn dead_parent(person: Profile, relation: Relation, kin: Profile) -> Doubt? {
  match relation {
    :child if died_too_soon(person, kin) => :dead_parent(person.id, kin.id)
    :father | :mother if died_too_soon(kin, person) => :dead_parent(kin.id, person.id)
    else => none
  }
}

fn died_too_soon(parent: Profile, child: Profile) -> Bool {
  died = parent.death() else return false
  born = child.birth() else return false
  is_past_grace(born.year - slack_of(born), died)
}

fn is_past_grace(year: Int, died: Int) -> Bool { year > died + years_of_grace }

fn slack_of(born: Birth) -> Int {
  if born.is_exact { 0 } else { age_error }
}

fn can_be_parent(parent: Profile, age: Int) -> Bool {
  youngest_parent <= age <= if parent.sex() == :female { oldest_mother } else { oldest_father }
}

pub fn Doubt.text(self, profiles: Profiles) -> Text {
  match self {
    :other_given_name => "Their given names differ."
    :other_surname => "Their surnames differ."
    :elder_and_younger => "One is called eldri (the elder), and the other yngri (the younger)."
    :other_sex => "One is a man and the other a woman."
    :born_apart(first, second) => "They were born {(first.year - second.year).abs()} years apart: {first.text()} and {second.text()}."
    :died_apart(first, second) => "One died in {first}, and the other in {second}."
    :alive_after_death(alive, died) => "One died in {died}, and the other was living in {alive}."
    :seen_before_birth(seen, born) =>
      "One is mentioned in {seen}, before the other's birth ({born.text()})."
    :died_before_birth(died, born) =>
      "One died in {died}, before the other's birth ({born.text()})."
    :too_old(alive, born) => "They would have been {alive - born.year} years old in {alive}."
    :lived_apart(gap) => {
      "One was living in {gap.first}, and the other {if gap.is_death { "died" } else { "was living" }} in {gap.last}, {gap.last - gap.first} years later."
    }
    :married_young(year, born) =>
      "One was married by {year}, when the other was {age_text(year - born.year)}."
    :own_relative(relation) => "One is the other's {relation.either}."
    :two_relations(id, first, second) => {
      sex = profiles[id].sex()
      "{profiles[id].name()} is one's {first.word(sex)} and the other's {second.word(sex)}."
    }
    :two_fathers(first, second) =>
      "They have different fathers: {profiles[first].name()} and {profiles[second].name()}."
    :surname_misfits(father) =>
      "One's father is {profiles[father].name()}, but the other's surname names someone else."
    :parent_at(age, child) =>
      "They would have been {age_text(age)} at the birth of their child {profiles[child].name()}."
    :child_at(age, parent) =>
      "Their parent {profiles[parent].name()} would have been {age_text(age)} at their birth."
    :dead_parent(parent, child) =>
      "{profiles[parent].title()} would have died before the birth of {profiles[child].title()}."
  }
}

fn age_text(age: Int) -> Text {
  if age < 0 { "unborn" } else { "{age}" }
}
