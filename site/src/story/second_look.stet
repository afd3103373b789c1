// Things about one person that no rule forbids, but that often mean a mistaken merger. A tie or a
// date that's marked after the merger can bring them to light.
import ../matching/doubts {
  age_error, could_be_one, dead_parent, is_long_before, living_after_death, long_gap, longest_life,
  related_twice,
}
import ../matching/profile { Profile, Profiles }

pub fn second_looks(person: Profile, profiles: Profiles) -> List<Text> {
  claim if is_long_before(person, person) { result.size > 0 }

  var found = family_warnings(person, profiles)
  if person.sexes.size > 1 {
    found.push("Some mentions are of a man, and some of a woman.")
  }

  found + date_warnings(person)
}

fn family_warnings(person: Profile, profiles: Profiles) -> List<Text> {
  var found = List<Text>()
  fathers = person.kin(:father).map(id => profiles[id])
  if fathers.any(one => fathers.any(other => not could_be_one(one, other))) {
    found.push("The records give different fathers: {fathers.map(it => it.name()).join(" and ")}.")
  }

  if person.relatives.first_where(it => it.person == person.id) is some(own) {
    found.push("They would be their own {own.relation.either}.")
  }

  if related_twice(person, person) is some((id, first, second)) {
    sex = profiles[id].sex()
    found.push(
      "{profiles[id].name()} would be both their {first.word(sex)} and their {second.word(sex)}."
    )
  }

  for it in person.relatives {
    if dead_parent(person, it.relation, profiles[it.person]) is some(doubt) {
      found.push(doubt.text(profiles))
    }
  }

  found
}

fn date_warnings(person: Profile) -> List<Text> {
  var found = List<Text>()
  births = person.births.map(it => it.year)
  if births.min() is some(first) and births.max() is some(last) and last - first > age_error {
    found.push("The records put their birth anywhere from {first} to {last}.")
  }

  if death_warning(person) is some(warning) { found.push(warning) }
  if long_gap(person, person) is some(gap) {
    state = if gap.is_death { "dying" } else { "living" }
    found.push(
      "They are recorded as living in {gap.first}, and as {state} in {gap.last}, {gap.last - gap.first} years later."
    )
  }

  found
}

// A death gets one warning at most.
fn death_warning(person: Profile) -> Text? {
  if living_after_death(person, person) is some((alive, died)) {
    return "They died in {died}, but are recorded as living in {alive}."
  }

  (born, died) = (try person.birth(), try person.death())
  if 0 <= died - born.year <= longest_life { return none }
  "One life can't run from {born.text()} to {died}."
}
