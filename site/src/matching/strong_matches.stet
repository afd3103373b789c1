// Merges all of the strong matches in one go.
import ../rules/archive { Archive }
import ../rules/records { Id }
import ./comparison { Comparison, compare }
import ./doubts { find_doubts }
import ./profile { Profiles, profiles_around }
import ./survey { Survey }

pub fn strong_matches(survey: Survey) -> List<Comparison> {
  survey.matches.filter(pair => pair.verdict == :strong)
}

// `survey` is of the archive as it was, so the pairs and their clues are those that were on show.
// Returns a mention from each side of the pairs that had to be left unmerged.
pub fn merge_strong_matches(edit archive: Archive, survey: Survey) -> List<(Id, Id)> {
  var left = List<(Id, Id)>()
  for pair in strong_matches(survey) {
    (first, second) = (survey.profiles[pair.one].main.id, survey.profiles[pair.other].main.id)
    if archive.people.are_one(first, second) { continue }

    // Each pair was sound by itself, but an earlier merger can have changed who one of them is.
    if are_kept_apart(archive, first, second) or is_doubted(archive, first, second) {
      left.push((first, second))
      continue
    }

    archive.merge(first, second, pair.clues.map(clue => clue.ground(survey.profiles))) catch _ {
      left.push((first, second))
    }
  }

  left
}

// How the pairs that were left compare now, with each two people once. It passes over any that have
// since been merged or unmarked, or are a match again.
pub fn still_left(left: [(Id, Id)], archive: Archive, profiles: Profiles) -> List<Comparison> {
  var pairs = Set<(Id, Id)>()
  for (first, second) in left {
    (one, other) = (archive.people.of(first), archive.people.of(second))
    if one != other { pairs.add((min(one, other), max(one, other))) }
  }

  var found = List<Comparison>()
  for (one, other) in pairs {
    pair = compare(profiles.get(one) else continue, profiles.get(other) else continue, profiles)
    if not pair.verdict.is_match() { found.push(pair) }
  }

  found
}

fn are_kept_apart(archive: Archive, first: Id, second: Id) -> Bool {
  (one, other) = (archive.people.of(first), archive.people.of(second))
  archive.records.distinctions.any(it => {
    ends = (archive.people.of(it.first), archive.people.of(it.second))
    ends == (one, other) or ends == (other, one)
  })
}

fn is_doubted(archive: Archive, first: Id, second: Id) -> Bool {
  (one, other) = (archive.people.of(first), archive.people.of(second))
  profiles = profiles_around(archive, one, other)
  not find_doubts(profiles[one], profiles[other], profiles).is_empty()
}
