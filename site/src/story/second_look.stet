// Things about one person that no rule forbids, but that often mean a mistaken merger. A tie or a
// date that's marked after the merger can bring them to light.
import ../matching/doubts {
  Doubt, age_error, could_be_one, died_too_soon, is_long_before, long_gap, longest_life,
  related_twice,
}
import ../matching/profile { Profile, Profiles }

pub fn second_looks(person: Profile, profiles: Profiles) -> List<Text> {
  claim if is_long_before(person, person) { result.size > 0 }

  var found = List<Text>()
  fathers = person.kin(:father).map(id => profiles[id])
  if fathers.any(one => fathers.any(other => not could_be_one(one, other))) {
    found.push("The records give different fathers: {fathers.map(it => it.name()).join(" and ")}.")
  }

  if person.relatives.first_where(it => it.person == person.id) is some(own) {
    found.push("They would be their own {own.relation.either}.")
  }

  if related_twice(person, person) is some((id, first, second)) {
    sex = profiles[id].sex()
    found.push(
      "{profiles[id].name()} would be both their {first.word(sex)} and their {second.word(sex)}."
    )
  }

  for it in person.relatives {
    (parent, child) = match it.relation {
      :child => (person.id, it.person)
      :father | :mother => (it.person, person.id)
      else => continue
    }

    if died_too_soon(profiles[parent], profiles[child]) {
      found.push(Doubt.dead_parent(parent, child).text(profiles))
    }
  }

  if person.sexes.size > 1 {
    found.push("Some mentions are of a man, and some of a woman.")
  }

  births = person.births.map(it => it.year)
  if births.min() is some(first) and births.max() is some(last) and last - first > age_error {
    found.push("The records put their birth anywhere from {first} to {last}.")
  }

  if person.death() is some(died) and person.years_alive.max() is some(alive) and alive > died + 1 {
    found.push("They died in {died}, but are recorded as living in {alive}.")
  } else if person.death() is some(died)
      and person.birth() is some(born)
      and not (0 <= died - born.year <= longest_life) {
    found.push("One life can't run from {born.text()} to {died}.")
  }

  if long_gap(person, person) is some(gap) {
    state = if gap.is_death { "dying" } else { "living" }
    found.push(
      "They are recorded as living in {gap.first}, and as {state} in {gap.last}, {gap.last - gap.first} years later."
    )
  }

  found
}
