// Finds the strong matches between which only the historian can choose.
import ../rules/records { Id }
import ./comparison { Comparison, compare }
import ./survey { Survey }

// Another strong match shares a person with this one, and weighs as much or more, and the other two
// are refused, kept apart or doubtful.
pub spec fn has_rival(pair: Comparison, survey: Survey) -> Bool {
  any rival in survey.matches {
    rival.verdict == :strong
      and rival.weight() >= pair.weight()
      and ((pair.one == rival.one and are_ruled_out(pair.other, rival.other, survey))
        or (pair.one == rival.other and are_ruled_out(pair.other, rival.one, survey))
        or (pair.other == rival.one and are_ruled_out(pair.one, rival.other, survey))
        or (pair.other == rival.other and are_ruled_out(pair.one, rival.one, survey)))
  }
}

fn are_ruled_out(one: Id, other: Id, survey: Survey) -> Bool {
  profiles = survey.profiles
  one != other
    and not compare(profiles[min(one, other)], profiles[max(one, other)], profiles).verdict.is_open
}
