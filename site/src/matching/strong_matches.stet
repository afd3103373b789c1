// Merges all of the strong matches in one go.
import ../rules/archive { Archive, are_statements_equal }
import ../rules/records { Id, Merger }
import ./comparison { Comparison, compare }
import ./doubts { find_doubts }
import ./profile { Profiles, profiles_around }
import ./rivals { find_contested, has_rival, is_contested }
import ./survey { Survey }

// The matches that the button counts and merges.
pub fn strong_matches(survey: Survey, contested: Set<(Id, Id)>) -> List<Comparison> {
  survey.matches.filter(it => it.verdict == :strong and not contested.has((it.one, it.other)))
}

// `survey` is of the archive as it was, so the pairs and their clues are those that were on show.
// Returns a mention from each side of the pairs that had to be left unmerged.
pub fn merge_strong_matches(edit archive: Archive, survey: Survey) -> List<(Id, Id)> {
  spec was = old archive

  // It merges no pair that wasn't a strong match, and on no grounds but that pair's clues.
  claim every merger in archive.records.mergers {
    was.records.mergers.has(merger) or is_of_strong_match(merger, survey)
  }

  // Every strong match that has no rival ends as one person, or is reported.
  claim every pair in survey.matches {
    if pair.verdict == :strong and not is_contested((pair.one, pair.other), survey) {
      is_dealt_with(pair, survey, archive, result)
    }
  }

  // It never settles a match that has a rival, even by way of a third.
  claim every pair in survey.matches {
    if pair.verdict == :strong and has_rival(pair, survey) {
      archive.people.are_one(pair.one, pair.other) == was.people.are_one(pair.one, pair.other)
    }
  }

  // Two people whom the historian has kept apart stay apart, even by way of a third.
  claim are_still_apart(archive, was)

  claim every merger in was.records.mergers { archive.records.mergers.has(merger) }
  claim are_statements_equal(archive.records, was.records)

  var left = List<(Id, Id)>()
  contested = find_contested(survey)
  pairs = strong_matches(survey, contested)
  for at, pair in pairs {
    invariant every merger in archive.records.mergers {
      was.records.mergers.has(merger) or is_of_strong_match(merger, survey)
    }

    invariant every done in pairs[..at] { is_dealt_with(done, survey, archive, left) }
    invariant are_still_apart(archive, was)
    invariant every ends in contested {
      archive.people.are_one(ends.0, ends.1) == was.people.are_one(ends.0, ends.1)
    }

    (first, second) = (survey.profiles[pair.one].main.id, survey.profiles[pair.other].main.id)
    if archive.people.are_one(first, second) { continue }

    // Each pair was sound by itself, but an earlier merger can have changed who one of them is.
    if are_kept_apart(archive, first, second)
        or settles_any(contested, archive, first, second)
        or is_doubted(archive, first, second) {
      left.push((first, second))
      continue
    }

    archive.merge(first, second, pair.clues.map(clue => clue.ground(survey.profiles))) catch _ {
      left.push((first, second))
    }
  }

  left
}

spec fn is_of_strong_match(merger: Merger, survey: Survey) -> Bool {
  any pair in survey.matches {
    pair.verdict == :strong
      and survey.profiles.get(pair.one)?.main.id == merger.first
      and survey.profiles.get(pair.other)?.main.id == merger.second
      and merger.grounds == pair.clues.map(clue => clue.ground(survey.profiles))
  }
}

spec fn is_dealt_with(
  pair: Comparison,
  survey: Survey,
  archive: Archive,
  left: [(Id, Id)],
) -> Bool {
  survey.profiles.get(pair.one) is some(one)
    and survey.profiles.get(pair.other) is some(other)
    and (archive.people.are_one(one.main.id, other.main.id)
      or left.has((one.main.id, other.main.id)))
}

spec fn are_still_apart(now: Archive, was: Archive) -> Bool {
  every pair in was.records.distinctions {
    if not was.people.are_one(pair.first, pair.second) {
      now.records.distinctions.has(pair) and not now.people.are_one(pair.first, pair.second)
    }
  }
}

// How the pairs that were left compare now, with each two people once. It passes over any that have
// since been merged or unmarked, or are a match again.
pub fn still_left(left: [(Id, Id)], archive: Archive, profiles: Profiles) -> List<Comparison> {
  var pairs = Set<(Id, Id)>()
  for (first, second) in left {
    (one, other) = (archive.people.of(first), archive.people.of(second))
    if one != other { pairs.add((min(one, other), max(one, other))) }
  }

  var found = List<Comparison>()
  for (one, other) in pairs {
    pair = compare(profiles.get(one) else continue, profiles.get(other) else continue, profiles)
    if not pair.verdict.is_match() { found.push(pair) }
  }

  found
}

fn are_kept_apart(archive: Archive, first: Id, second: Id) -> Bool {
  (one, other) = (archive.people.of(first), archive.people.of(second))
  archive.records.distinctions.any(it => {
    ends = (archive.people.of(it.first), archive.people.of(it.second))
    ends == (one, other) or ends == (other, one)
  })
}

// Whether this merger would join the two people of a match that has a rival.
fn settles_any(contested: Set<(Id, Id)>, archive: Archive, first: Id, second: Id) -> Bool {
  claim result or every ends in contested {
    archive.people.supposing(first, second).are_one(ends.0, ends.1)
      == archive.people.are_one(ends.0, ends.1)
  }

  (one, other) = (archive.people.of(first), archive.people.of(second))
  contested.any(ends => {
    end = archive.people.of(ends.0)
    (end == one and archive.people.of(ends.1) == other)
      or (end == other and archive.people.of(ends.1) == one)
  })
}

fn is_doubted(archive: Archive, first: Id, second: Id) -> Bool {
  (one, other) = (archive.people.of(first), archive.people.of(second))
  profiles = profiles_around(archive, one, other)
  not find_doubts(profiles[one], profiles[other], profiles).is_empty()
}
