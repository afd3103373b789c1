// Tries every pair of namesakes, to find what's worth suggesting and what's still unresolved.
import text_search
import ../rules/archive { Archive }
import ../rules/records { Id }
import ./comparison { Comparison, are_in_one_line, compare }
import ./doubts { births_apart }
import ./namesakes { are_namesakes, shares_given_name }
import ./profile { Profile, Profiles, build_profiles }

pub data Survey {
  profiles: Profiles,
  // Pairs that have clues and no doubts, the likeliest first.
  matches: List<Comparison> = [],
  // Pairs that have clues, but that the family ties don't allow.
  blocked: List<Comparison> = [],
  // How many namesakes each person could still turn out to be.
  candidates: Map<Id, Int> = Map(),
}

pub fn survey_of(archive: Archive) -> Survey {
  var survey = Survey { profiles: build_profiles(archive) }
  var by_given_name = Map<Text, List<Id>>()
  for id, profile in copy survey.profiles {
    var earlier = Set<Id>()
    for name in profile.names {
      edit namesakes = by_given_name.get_or_insert(name.given, [])
      for other in namesakes { earlier.add(other) }
      namesakes.push(id)
    }

    for other in earlier {
      if other != id and is_worth_comparing(survey.profiles[other], profile, survey.profiles) {
        survey.note(compare(survey.profiles[other], profile, survey.profiles))
      }
    }
  }

  survey.matches.sort_by(it => it.rank())
  survey.blocked.sort_by(it => it.rank())
  survey
}

// Most namesakes were born far apart, and passing over those keeps a large archive quick. One who
// was named for an ancestor is still worth showing.
fn is_worth_comparing(one: Profile, other: Profile, profiles: Profiles) -> Bool {
  are_namesakes(one, other)
    and (births_apart(one, other) is none or are_in_one_line(one, other, profiles))
}

fn Survey.note(edit self, take comparison: Comparison) {
  if comparison.verdict.is_open {
    @candidates.get_or_insert(comparison.one, 0) += 1
    @candidates.get_or_insert(comparison.other, 0) += 1
  }

  if comparison.verdict.is_match() {
    @matches.push(comparison)
  } else if comparison.verdict.is_refused()
      and comparison.verdict != :listed_separately
      and not comparison.clues.is_empty()
      and comparison.distinction is none {
    @blocked.push(comparison)
  }
}

// Everyone who has this person's given name, the likeliest first.
pub fn Survey.namesakes_of(self, person: Profile) -> List<Comparison> {
  var found = List<Comparison>()
  for id, other in @profiles {
    if id != person.id and shares_given_name(person, other) {
      found.push(compare(person, other, @profiles))
    }
  }

  found.sorted_by(it => it.rank())
}

// Someone is unresolved while they have no name, or are named only once and could be a namesake.
// The historian can also settle it by saying that they're a person of their own.
pub fn Survey.is_unresolved(self, person: Profile) -> Bool {
  if person.mentions.any(mention => mention.stands_alone) { return false }
  times_named = person.mentions.count(mention => mention.form == :name)
  times_named == 0 or (times_named == 1 and @candidates.has(person.id))
}

pub fn Survey.unresolved(self) -> List<Id> {
  @profiles.keys().filter(id => @is_unresolved(@profiles[id]))
}

// The people who are resolved, with namesakes together and the eldest of them first.
pub fn Survey.individuals(self) -> List<Id> {
  @profiles.keys().filter(id => not @is_unresolved(@profiles[id])).sorted_by(id => {
    profile = @profiles[id]
    (
      text_search.fold(profile.name()),
      profile.birth()?.year else profile.years_mentioned.min() else 0,
    )
  })
}
