// Small pieces that several screens share.
import ../matching/profile { Profile }
import ../rules/records { Id }
import ../state/desk

pub fn profile_of(mention: Id) -> Profile? { desk.profiles.get(desk.archive.people.of(mention)) }

// Each person keeps one color everywhere. The golden angle sets neighbors far apart.
pub fn hue_of(person: Id) -> Int { person * 137 % 360 }
