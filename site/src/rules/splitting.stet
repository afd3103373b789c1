// The changes that take people apart.
//
// Splitting a woman in two can leave her son with two mothers, if he was merged on the strength of
// her being one. The split goes ahead, and the son's merger is undone with it.
part of archive

// These mergers all stay if they can stand together, and otherwise none goes that could have
// stayed.
spec fn keeps_others(archive: Archive, others: [Merger]) -> Bool {
  (if is_possible(archive.records.ties, gather(others)) { archive.records.mergers == others })
    and (every merger in others { stays_if_it_can(merger, archive) })
}

// The merger is still there, or else it would now make an own ancestor or a second birth mother.
spec fn stays_if_it_can(merger: Merger, archive: Archive) -> Bool {
  archive.records.mergers.has(merger)
    or not is_possible(archive.records.ties, archive.people.supposing(merger.first, merger.second))
}

// Makes each of a person's mentions a person by itself.
pub fn Archive.split(edit self, person: Id) {
  claim are_statements_equal(@records, old @records)

  // Each mention is left with its own statements, and no others.
  claim every mention: Id {
    if (old @people).of(mention) == person {
      is_alone(@people, mention)
        and (every fact in @records.facts {
          @facts_of(mention).has(fact) == (fact.mention == mention)
        })
        and (every tie in @records.ties {
          @ties_of(mention).has(tie) == (tie.subject == mention or tie.relative == mention)
        })
    }
  }

  // Everyone else's mergers stay, where no rule would be broken.
  claim keeps_others(
    self,
    (old @records.mergers).filter(merger => (old @people).of(merger.first) != person),
  )

  @keep_mergers(@records.mergers.filter(merger => @people.of(merger.first) != person))
}

pub fn Archive.unmerge(edit self, merger: Id) {
  claim are_statements_equal(@records, old @records)
  claim every kept in @records.mergers { kept.id != merger }
  claim keeps_others(self, (old @records.mergers).filter(it => it.id != merger))

  @keep_mergers(@records.mergers.filter(it => it.id != merger))
}

// Takes one mention out of its person. A name takes along the words that refer back to it.
pub fn Archive.detach(edit self, mention: Id) {
  claim are_statements_equal(@records, old @records)
  claim every merger in @records.mergers { not is_cut(merger, mention, old @records) }
  claim keeps_others(
    self,
    (old @records.mergers).filter(merger => not is_cut(merger, mention, old @records)),
  )

  kept = @records.mergers.filter(merger => {
    not merger.touches(mention) or refers_back(merger, mention, @records)
  })

  @keep_mergers(kept)
}

// The merger joins this mention to another, and not to a word in its extract that stands for it.
spec fn is_cut(merger: Merger, mention: Id, records: Records) -> Bool {
  (merger.first == mention and not stands_for(merger.second, mention, records))
    or (merger.second == mention and not stands_for(merger.first, mention, records))
}

spec fn stands_for(word: Id, name: Id, records: Records) -> Bool {
  are_in_one_extract(records, word, name)
    and records.mention(name)?.form == Form.name
    and records.mention(word)?.form != Form.name
}

pub fn Archive.can_detach(self, mention: Id) -> Bool {
  claim result == any merger in @records.mergers { is_cut(merger, mention, @records) }

  @records.mergers.any(
    merger => merger.touches(mention) and not refers_back(merger, mention, @records)
  )
}

fn refers_back(merger: Merger, mention: Id, records: Records) -> Bool {
  name = records.mention(mention) else return false
  other = records.mention(if merger.first == mention { merger.second } else { merger.first })
    else return false
  name.form == :name and other.form != :name and other.extract == name.extract
}

// Undoes all the other mergers, and then any of these that can't stand without them.
fn Archive.keep_mergers(edit self, wanted: [Merger]) {
  proved require every merger in wanted { @records.mergers.has(merger) }
  claim are_statements_equal(@records, old @records)
  claim every merger in @records.mergers { wanted.has(merger) }
  claim every mention: Id {
    is_alone(@people, mention) or any merger in wanted { merger.touches(mention) }
  }

  // Nothing more is undone unless a rule would be broken.
  claim if is_possible(@records.ties, gather(wanted)) { @records.mergers == wanted }
  claim every merger in wanted { stays_if_it_can(merger, self) }

  var kept: List<Merger> = wanted, undone = List<Merger>(), people = gather(wanted)
  while find_conflict(@records.ties, people) is some(conflict) {
    invariant is_permutation(kept + undone, wanted)
    invariant identical(people, gather(kept))

    proof parting_makes_no_loop(conflict, @records.ties, people, @people)
    :two_mothers(one, other) = conflict else panic("taking people apart can't make a loop")
    proof child_was_merged(one, other, @records.ties, kept, people)
    undone.push(kept.remove(weakest_link(one, other, kept, people, @records)))
    people = gather(kept)
  }

  prove is_within(people, @people) and joins_all(@people, undone)
  restore(undone, @records.ties, edit kept, edit people)
  proof parting_lists_nobody_twice(@records.listings, people, @people)
  @records.mergers = kept
  @people = people
}

// A merger may have clashed only with one that was undone after it, and then it can come back.
fn restore(undone: [Merger], ties: [Tie], edit kept: List<Merger>, edit people: People) {
  proved require follows_from(people, kept) and is_possible(ties, people)
  claim follows_from(people, kept) and is_possible(ties, people)
  claim if undone.is_empty() { kept == old kept }
  claim every merger in old kept { kept.has(merger) }
  claim every merger in kept { (old kept).has(merger) or undone.has(merger) }
  claim every merger in undone {
    kept.has(merger) or not is_possible(ties, people.supposing(merger.first, merger.second))
  }

  claim every mention: Id {
    if is_alone(old people, mention) {
      is_alone(people, mention) or any merger in undone { merger.touches(mention) }
    }
  }

  // It joins no more than any other grouping that has these mergers.
  claim every other: People {
    if is_within(old people, other) and joins_all(other, undone) { is_within(people, other) }
  }

  var left: List<Merger> = undone
  while left.find_where(it => can_stand(it, ties, people)) is some(at) {
    invariant every merger in left { undone.has(merger) }
    invariant every merger in undone { kept.has(merger) or left.has(merger) }

    spared = left.remove(at)
    people.unite(spared.first, spared.second)
    kept.insert(kept.partition_point(it => it.id < spared.id), spared)
  }
}

spec fn joins_all(people: People, mergers: [Merger]) -> Bool {
  every merger in mergers { people.are_one(merger.first, merger.second) }
}

fn can_stand(merger: Merger, ties: [Tie], people: People) -> Bool {
  find_conflict(ties, people.supposing(merger.first, merger.second)) is none
}

// Finds the merger to undo: the newest one that holds the two mothers' child together. One between
// extracts goes first, since what a pronoun stands for is seldom the mistake.
fn weakest_link(one: Tie, other: Tie, mergers: [Merger], people: People, records: Records) -> Size {
  proved require any merger in mergers { people.are_one(merger.first, one.subject) }

  own = mergers.filter(merger => people.are_one(merger.first, one.subject))
  weakest = own.max_by(merger => {
    is_needed = not gather(own.filter(it => it != merger)).are_one(one.subject, other.subject)
    is_across = records.extract_id_of(merger.first) != records.extract_id_of(merger.second)
    (is_needed, is_across, merger.id)
  }) else panic("a mention has only one mother, so the child was merged")

  mergers.find(weakest) else panic("it's one of them")
}

// No mention has two mothers by itself, so a child who has two is held together by a merger.
proof fn child_was_merged(one: Tie, other: Tie, ties: [Tie], mergers: [Merger], people: People) {
  require is_possible(ties, People()) and is_shown(:two_mothers(one, other), ties, people)
  require follows_from(people, mergers)
  require every mention: Id {
    is_alone(people, mention) or any merger in mergers { merger.touches(mention) }
  }

  claim any merger in mergers { people.are_one(merger.first, one.subject) }
}

// Unmarks some mentions, and removes all that was said of them.
pub fn Archive.remove_mentions(edit self, gone: [Id]) {
  claim is_unmarked(self, old @records, gone) and @records.extracts == old @records.extracts

  @records.ties.retain(tie => not gone.has(tie.subject) and not gone.has(tie.relative))
  @records.facts.retain(fact => not gone.has(fact.mention))
  @records.distinctions.retain(pair => not gone.has(pair.first) and not gone.has(pair.second))
  @records.listings.retain(listing => not gone.has(listing.mention))
  @records.mentions.retain(mention => not gone.has(mention.id))
  @keep_mergers(@records.mergers.filter(it => not gone.has(it.first) and not gone.has(it.second)))
}

pub fn Archive.remove_extract(edit self, extract: Id) {
  spec gone = (old @records.mentions).filter(it => it.extract == extract).map(it => it.id)
  claim is_unmarked(self, old @records, gone)
  claim @records.extracts == (old @records.extracts).filter(it => it.id != extract)

  @remove_mentions(@records.mentions.filter(it => it.extract == extract).map(it => it.id))
  @records.extracts.retain(it => it.id != extract)
}

// These mentions have gone with their own statements and mergers, and everyone else keeps theirs.
spec fn is_unmarked(archive: Archive, was: Records, gone: [Id]) -> Bool {
  now = archive.records
  now.mentions == was.mentions.filter(it => not gone.has(it.id))
    and now.facts == was.facts.filter(it => not gone.has(it.mention))
    and now.listings == was.listings.filter(it => not gone.has(it.mention))
    and now.ties == was.ties.filter(it => not gone.has(it.subject) and not gone.has(it.relative))
    and (every it in now.mergers { not gone.has(it.first) and not gone.has(it.second) })
    and keeps_others(
      archive,
      was.mergers.filter(it => not gone.has(it.first) and not gone.has(it.second)),
    )
}
