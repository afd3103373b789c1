// The stretch of time that a person is known to cover, for drawing on a common scale.
import ./profile { Profile }

pub data Years { first: Int, last: Int }

fn years_between(years: [Int]) -> Years? { Years { first: try years.min(), last: try years.max() } }

// From birth or first mention to death or last mention. The dead can be mentioned long after.
pub fn lifespan(profile: Profile) -> Years? {
  died = profile.death()
  var years = profile.years_mentioned.filter(year => year <= (died else year))
  if profile.birth() is some(birth) { years.push(birth.year) }
  if died is some(year) { years.push(year) }
  years_between(years)
}

// Whole decades that take in all of these people and every mention of them.
pub fn scale_for(people: [Profile]) -> Years? {
  var years = people.flat_map(it => it.years_mentioned)
  for person in people {
    if lifespan(person) is some(span) { years.extend([span.first, span.last]) }
  }

  all = try years_between(years)
  Years { first: all.first / 10 * 10, last: all.last / 10 * 10 + 10 }
}

// How far along the scale a year is, as a percentage.
pub fn Years.place(self, year: Int) -> F64 { F64(year - @first) * 100.0 / F64(@last - @first) }
