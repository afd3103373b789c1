// Finds the strong matches between which only the historian can choose.
import ../rules/people { TwoPeople }
import ../rules/records { Id }
import ./comparison { Comparison, Verdict, compare }
import ./survey { Survey }

// Another strong match shares a person with this one, and weighs as much or more, and the other two
// are refused, kept apart or doubtful.
pub spec fn has_rival(pair: Comparison, survey: Survey) -> Bool {
  opaque
  any rival in survey.matches {
    rival.verdict == :strong
      and rival.weight() >= pair.weight()
      and ((pair.one == rival.one and are_ruled_out(pair.other, rival.other, survey))
        or (pair.one == rival.other and are_ruled_out(pair.other, rival.one, survey))
        or (pair.other == rival.one and are_ruled_out(pair.one, rival.other, survey))
        or (pair.other == rival.other and are_ruled_out(pair.one, rival.one, survey)))
  }
}

// The same, for a match that's known only by its two people.
pub spec fn match_has_rival(two: TwoPeople, survey: Survey) -> Bool {
  any pair in survey.matches {
    (two.one, two.other) == (pair.one, pair.other) and has_rival(pair, survey)
  }
}

spec fn are_ruled_out(one: Id, other: Id, survey: Survey) -> Bool {
  verdict_between(one, other, survey) is some(verdict) and not verdict.is_open
}

// There's none for a person and themself.
fn verdict_between(one: Id, other: Id, survey: Survey) -> Verdict? {
  if one == other { return none }
  profiles = survey.profiles
  compare(profiles[min(one, other)], profiles[max(one, other)], profiles).verdict
}

// The other person in one of someone's strong matches.
data Partner { id: Id, weight: Int }

// The two people of each strong match that has a rival which weighs as much or more.
pub fn find_matches_with_rivals(survey: Survey) -> Set<TwoPeople> {
  claim every pair in survey.matches {
    if pair.verdict == :strong and has_rival(pair, survey) {
      result.has(TwoPeople { one: pair.one, other: pair.other })
    }
  }

  claim every two in result { match_has_rival(two, survey) }

  partners = partners_by_person(survey.matches)
  var found = Set<TwoPeople>(), cache = VerdictCache()
  for at, pair in survey.matches {
    invariant is_right(cache, survey)
    invariant every done in survey.matches[..at] {
      if done.verdict == :strong and has_rival(done, survey) { found.has(done.people()) }
    }

    invariant every two in found { match_has_rival(two, survey) }

    if pair.verdict != :strong { continue }
    weight = pair.weight()
    if has_rival_among(Partner { id: pair.other, weight }, partners[pair.one], survey, edit cache)
        or has_rival_among(
          Partner { id: pair.one, weight },
          partners[pair.other],
          survey,
          edit cache,
        ) {
      prove has_rival(pair, survey)
      found.add(pair.people())
    } else {
      prove not has_rival(pair, survey)
    }
  }

  found
}

fn partners_by_person(matches: [Comparison]) -> Map<Id, List<Partner>> {
  claim every pair in matches { is_filed(pair, result) }
  claim are_all_from(result, matches)

  var partners = Map<Id, List<Partner>>()
  for at, pair in matches {
    invariant every done in matches[..at] { is_filed(done, partners) }

    if pair.verdict != :strong { continue }
    partners.get_or_insert(pair.one, []).push(Partner { id: pair.other, weight: pair.weight() })
    partners.get_or_insert(pair.other, []).push(Partner { id: pair.one, weight: pair.weight() })
  }

  partners
}

spec fn is_filed(pair: Comparison, partners: Map<Id, List<Partner>>) -> Bool {
  pair.verdict != :strong
    or (partners.get(pair.one) is some(ones)
      and ones.has(Partner { id: pair.other, weight: pair.weight() })
      and partners.get(pair.other) is some(others)
      and others.has(Partner { id: pair.one, weight: pair.weight() }))
}

spec fn are_all_from(partners: Map<Id, List<Partner>>, matches: [Comparison]) -> Bool {
  every id, list in partners {
    every it in list {
      any pair in matches {
        pair.verdict == :strong
          and pair.weight() == it.weight
          and ((pair.one == id and pair.other == it.id) or (pair.other == id and pair.one == it.id))
      }
    }
  }
}

// Remembers whether the verdict on two people rules them out, since the same two meet as partners
// of many others.
type VerdictCache = Map<TwoPeople, Bool>

spec fn is_right(cache: VerdictCache, survey: Survey) -> Bool {
  every two, answer in cache { answer == are_ruled_out(two.one, two.other, survey) }
}

// Whether someone's match with `own` has a rival among their matches with `others`.
fn has_rival_among(
  own: Partner,
  others: [Partner],
  survey: Survey,
  edit cache: VerdictCache,
) -> Bool {
  proved require is_right(cache, survey)
  claim is_right(cache, survey)
  claim result == any other in others {
    other.weight >= own.weight and are_ruled_out(own.id, other.id, survey)
  }

  for other in others {
    invariant is_right(cache, survey)

    if other.weight < own.weight { continue }
    two = TwoPeople { one: own.id, other: other.id }
    if not cache.has(two) {
      cache[two] = verdict_between(own.id, other.id, survey) is some(it) and not it.is_open
    }

    if cache[two] { return true }
  }

  false
}
