// The signs, other than a name, that two people are one.
import ../reading/names { shared_name }
import ../rules/records { Basis, Ground, Id }
import ./namesakes { are_namesakes, has_surname, is_named_for }
import ./profile { Birth, Profile, Profiles, Relation }

// Ages in a census are often a year or two out.
pub const birth_tolerance = 2

// People moved, and names came round again, so a farm says little after a generation.
const home_tolerance = 25

pub type Clue =
  | same_relative(Relation, Id)
  | namesake_relatives(Relation, Id, Id, is_full_name: Bool)
  | born_together(Birth, Birth)
  | died_together(Int)
  | same_home(Text)

// Nothing is known of them but what they're called.
pub spec fn is_unknown(person: Profile) -> Bool {
  person.relatives.is_empty()
    and person.births.is_empty()
    and person.deaths.is_empty()
    and person.homes.is_empty()
}

pub fn find_clues(one: Profile, other: Profile, profiles: Profiles) -> List<Clue> {
  // Someone who's known only by a name matches nobody.
  claim if is_unknown(one) or is_unknown(other) { result.is_empty() }

  // A death is a clue just when it's in one and the same year.
  claim every year: Int {
    result.has(:died_together(year)) == (one.death() == year and other.death() == year)
  }

  var clues = family_clues(one, other, profiles)
  if one.birth() is some(first)
      and other.birth() is some(second)
      and (first.year - second.year).abs() <= birth_tolerance {
    clues.push(:born_together(first, second))
  }

  if one.death() is some(year) and other.death() == year { clues.push(:died_together(year)) }
  if shared_home(one, other) is some(place) { clues.push(:same_home(place)) }
  clues
}

fn family_clues(one: Profile, other: Profile, profiles: Profiles) -> List<Clue> {
  claim if one.relatives.is_empty() or other.relatives.is_empty() { result.is_empty() }
  claim every clue in result {
    clue is :same_relative(_, _) | :namesake_relatives(_, _, _, _)
  }

  // Each of the other's relatives is paired off only once, so that no clue counts twice.
  var clues = List<Clue>()
  var unpaired = other.relatives.filter(it => not one.relatives.has(it) and it.person != one.id)
  for relative in one.relatives {
    own = profiles[relative.person]
    if other.relatives.has(relative) {
      clues.push(:same_relative(relative.relation, own.id))
    } else if own.id != other.id {
      at = unpaired.find_where(it => {
        it.relation == relative.relation
          and are_namesakes(own, profiles[it.person])
          and not are_man_and_woman(own, profiles[it.person])
          and not own.is_kept_from(profiles[it.person])
      }) else continue

      namesake = profiles[unpaired.remove(at).person]
      is_full_name = has_surname(own) and has_surname(namesake)
      if is_full_name or not is_in_surname(relative.relation, own, one, other) {
        clues.push(:namesake_relatives(relative.relation, own.id, namesake.id, is_full_name))
      }
    }
  }

  clues
}

// Kristín and Kristinn are spelled alike enough to be namesakes.
fn are_man_and_woman(one: Profile, other: Profile) -> Bool {
  (one.sex(), other.sex()) is (:male, :female) | (:female, :male)
}

// Any two Jón Einarssons have fathers called Einar, so that's only their name over again.
fn is_in_surname(relation: Relation, relative: Profile, one: Profile, other: Profile) -> Bool {
  relation == :father
    or (relation == :mother and (is_named_for(one, relative) or is_named_for(other, relative)))
}

fn shared_home(one: Profile, other: Profile) -> Text? {
  home = try one.homes.first_where(first => {
    other.homes.any(second => {
      first.place_key == second.place_key
        and first.year is some(from)
        and second.year is some(to)
        and (from - to).abs() <= home_tolerance
    })
  })

  home.place
}

pub fn Clue.weight(self) -> Int {
  match self {
    :same_relative(_, _) => 4
    :born_together(_, _) | :died_together(_) => 3
    :namesake_relatives(:father | :mother | :spouse, _, _, is_full_name) if is_full_name => 2
    :namesake_relatives(_, _, _, _) | :same_home(_) => 1
  }
}

pub fn Clue.ground(self, profiles: Profiles) -> Ground {
  (basis, text): (Basis, Text) = match self {
    :same_relative(relation, id) => {
      (:family, "Both have the same {relation.word(profiles[id].sex())}, {profiles[id].name()}.")
    }
    :namesake_relatives(relation, first, second, _) => {
      (one, other) = (profiles[first], profiles[second])
      word = if one.sex() == other.sex() { relation.word(one.sex()) } else { relation.either }
      (:family, "Each has a {word} called {shared_name(one.labels(), other.labels())}.")
    }
    :born_together(first, second) => {
      (:dates, "Their years of birth agree: {first.text()} and {second.text()}.")
    }
    :died_together(year) => (:dates, "Both died in {year}.")
    :same_home(place) => (:place, "Both lived at {place}, within a generation.")
  }

  Ground { basis, text }
}
