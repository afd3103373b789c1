// Merges all of the strong matches in one go.
import ../rules/archive { Archive, are_statements_equal }
import ../rules/people { People, TwoMentions, TwoPeople }
import ../rules/records { Id, Merger }
import ./comparison { Comparison, compare }
import ./doubts { find_doubts }
import ./profile { Profiles, profiles_around }
import ./rivals { find_matches_with_rivals, has_rival, match_has_rival }
import ./survey { Survey }

// The matches that the button counts and merges.
pub fn strong_matches(survey: Survey, with_rivals: Set<TwoPeople>) -> List<Comparison> {
  survey.matches.filter(it => it.verdict == :strong and not with_rivals.has(it.people()))
}

// `survey` is of the archive as it was, so the pairs and their clues are those that were on show.
// Returns the pairs that had to be left unmerged.
pub fn merge_strong_matches(edit archive: Archive, survey: Survey) -> List<TwoMentions> {
  spec was = old archive

  // It merges no pair that wasn't a strong match, and on no grounds but that pair's clues.
  claim every merger in archive.records.mergers {
    was.records.mergers.has(merger) or is_of_strong_match(merger, survey)
  }

  // Every strong match that has no rival ends as one person, or is reported.
  claim every pair in survey.matches {
    if pair.verdict == :strong
        and not match_has_rival(TwoPeople { one: pair.one, other: pair.other }, survey) {
      is_dealt_with(pair, survey, archive, result)
    }
  }

  // It never settles a match that has a rival, even by way of a third.
  claim every pair in survey.matches {
    if pair.verdict == :strong and has_rival(pair, survey) {
      archive.people.are_one(pair.one, pair.other) == was.people.are_one(pair.one, pair.other)
    }
  }

  // Two people whom the historian has kept apart stay apart, even by way of a third.
  claim are_still_apart(archive, was)

  claim every merger in was.records.mergers { archive.records.mergers.has(merger) }
  claim are_statements_equal(archive.records, was.records)

  var left = List<TwoMentions>()
  with_rivals = find_matches_with_rivals(survey)
  pairs = strong_matches(survey, with_rivals)
  for at, pair in pairs {
    invariant every merger in archive.records.mergers {
      was.records.mergers.has(merger) or is_of_strong_match(merger, survey)
    }

    invariant every done in pairs[..at] { is_dealt_with(done, survey, archive, left) }
    invariant are_still_apart(archive, was)
    invariant every two in with_rivals {
      archive.people.are_one(two.one, two.other) == was.people.are_one(two.one, two.other)
    }

    (first, second) = (survey.profiles[pair.one].main.id, survey.profiles[pair.other].main.id)
    if archive.people.are_one(first, second) { continue }

    // Each pair was sound by itself, but an earlier merger can have changed who one of them is.
    mentions = TwoMentions { first, second }
    if are_kept_apart(mentions, archive)
        or settles_any(mentions, with_rivals, archive.people)
        or is_doubted(mentions, archive) {
      left.push(mentions)
      continue
    }

    archive.merge(first, second, pair.clues.map(clue => clue.ground(survey.profiles))) catch _ {
      left.push(mentions)
    }
  }

  left
}

spec fn is_of_strong_match(merger: Merger, survey: Survey) -> Bool {
  any pair in survey.matches {
    pair.verdict == :strong
      and survey.profiles.get(pair.one)?.main.id == merger.first
      and survey.profiles.get(pair.other)?.main.id == merger.second
      and merger.grounds == pair.clues.map(clue => clue.ground(survey.profiles))
  }
}

spec fn is_dealt_with(
  pair: Comparison,
  survey: Survey,
  archive: Archive,
  left: [TwoMentions],
) -> Bool {
  survey.profiles.get(pair.one) is some(one)
    and survey.profiles.get(pair.other) is some(other)
    and (archive.people.are_one(one.main.id, other.main.id)
      or left.has(TwoMentions { first: one.main.id, second: other.main.id }))
}

spec fn are_still_apart(now: Archive, was: Archive) -> Bool {
  every pair in was.records.distinctions {
    if not was.people.are_one(pair.first, pair.second) {
      now.records.distinctions.has(pair) and not now.people.are_one(pair.first, pair.second)
    }
  }
}

// How the pairs that were left compare now, with each two people once. It passes over any that have
// since been merged or unmarked, or are a match again.
pub fn still_left(left: [TwoMentions], archive: Archive, profiles: Profiles) -> List<Comparison> {
  var pairs = Set<TwoPeople>()
  for mentions in left {
    TwoPeople { one, other } = archive.people.of_both(mentions)
    if one != other {
      pairs.add(TwoPeople { one: min(one, other), other: max(one, other) })
    }
  }

  var found = List<Comparison>()
  for two in pairs {
    (one, other) = (profiles.get(two.one) else continue, profiles.get(two.other) else continue)
    pair = compare(one, other, profiles)
    if not pair.verdict.is_match() { found.push(pair) }
  }

  found
}

fn are_kept_apart(mentions: TwoMentions, archive: Archive) -> Bool {
  merging = archive.people.of_both(mentions)
  archive.records.distinctions.any(it => would_join(merging, it.first, it.second, archive.people))
}

// Whether this merger would join the two people of a match that has a rival.
fn settles_any(mentions: TwoMentions, with_rivals: Set<TwoPeople>, people: People) -> Bool {
  claim result or every two in with_rivals {
    people.supposing(mentions.first, mentions.second).are_one(two.one, two.other)
      == people.are_one(two.one, two.other)
  }

  merging = people.of_both(mentions)
  with_rivals.any(two => would_join(merging, two.one, two.other, people))
}

// Whether one of the two who are merging has the first mention, and the other the second. There can
// be thousands of pairs to try, so the second is only looked up if the first fits.
fn would_join(merging: TwoPeople, first: Id, second: Id, people: People) -> Bool {
  person = people.of(first)
  (person == merging.one and people.of(second) == merging.other)
    or (person == merging.other and people.of(second) == merging.one)
}

fn is_doubted(mentions: TwoMentions, archive: Archive) -> Bool {
  TwoPeople { one, other } = archive.people.of_both(mentions)
  profiles = profiles_around(archive, one, other)
  not find_doubts(profiles[one], profiles[other], profiles).is_empty()
}
