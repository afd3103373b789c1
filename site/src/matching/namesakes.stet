// Compares two people by their names, of which each can have several.
import ../reading/names { Name }
import ./profile { Profile }

// They have one given name, and nothing else in their names disagrees.
pub fn are_namesakes(one: Profile, other: Profile) -> Bool {
  shares_given_name(one, other)
    and not have_different_surnames(one, other)
    and not are_elder_and_younger(one, other)
}

pub fn shares_given_name(one: Profile, other: Profile) -> Bool {
  one.names.any(first => other.names.any(second => first.given == second.given))
}

pub fn have_different_surnames(one: Profile, other: Profile) -> Bool {
  are_at_odds(
    one,
    other,
    name => name.surname is not none,
    (own, theirs) => own.surname == theirs.surname,
  )
}

pub fn are_elder_and_younger(one: Profile, other: Profile) -> Bool {
  are_at_odds(
    one,
    other,
    name => name.seniority is not none,
    (own, theirs) => own.seniority == theirs.seniority,
  )
}

// Each has a name with some part, and no two such names agree in it. So someone who was both the
// elder and the younger in his time is at odds with neither.
fn are_at_odds(
  one: Profile,
  other: Profile,
  has_part: fn(Name) -> Bool,
  agree: fn(Name, Name) -> Bool,
) -> Bool {
  one.names.any(has_part)
    and other.names.any(has_part)
    and not one.names.any(first => has_part(first) and other.names.any(it => agree(first, it)))
}

pub fn has_surname(profile: Profile) -> Bool { profile.names.any(name => name.surname is not none) }

// The child's surname is made from one of this parent's given names.
pub fn is_named_for(child: Profile, parent: Profile) -> Bool {
  child.names.any(name => name.is_made_from(parent.stems))
}
