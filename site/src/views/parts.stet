// Small pieces that several screens share.
import ../matching/profile { Profile }
import ../rules/records { Id }
import ../state/desk

pub fn profile_of(mention: Id) -> Profile? { desk.profiles.get(desk.archive.people.of(mention)) }

live named = desk.profiles.keys().filter(id => not desk.profiles[id].names.is_empty())

// A person has one color everywhere. The golden angle sets neighbors' colors far apart.
pub fn hue_of(person: Id) -> Int { (@named.partition_point(id => id < person) * 137 + 70) % 360 }
