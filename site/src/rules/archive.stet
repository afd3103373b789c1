// The records, together with who is who. No handler can have an archive that breaks the rules
// below.
//
// Most changes are its methods. But `correct_extract`, an opened file, Undo and Redo give whole new
// records, which come in by `Archive.open`. The claims on "every method" don't cover those.
import ./clash { Clash }
import ./correcting { is_correction, is_justified, settle_ties }
import ./kinship { Conflict, find_conflict, is_possible, is_shown, parting_makes_no_loop }
import ./listings {
  TwoRows, are_rows_shown, find_listed_twice, is_each_listed_once, is_listed_twice,
  parting_lists_nobody_twice,
}
import ./people { People, follows_from, gather, is_alone, is_within }
import ./records {
  Detail, Distinction, Extract, Fact, Form, Ground, Id, Listing, Mention, Merger, Records, Role,
  Sex, Span, Tie, Year,
}

part marking
part splitting

pub type Refusal =
  | impossible(Conflict)
  | clash(Clash)
  | listed_separately(TwoRows)
  | name_alone
  | already_one
  | already_marked
  | missing

pub type Archive { pub readonly records: Records, pub readonly people: People }
  // Nobody is their own ancestor, and nobody has two birth mothers.
  claim is_possible(@records.ties, @people)
  // That would still be so with every merger undone, which is why a split is always allowed.
  claim is_possible(@records.ties, People())
  // Two people who are listed in one household are never one person.
  claim is_each_listed_once(@records.listings, @people)
  // Only mergers make two mentions one person, and each has grounds other than a name.
  claim follows_from(@people, @records.mergers)
  claim every merger in @records.mergers { merger.grounds.size > 0 }
  // Marking a name never merges it, and nor does any other change.
  claim every method except [merge] {
    every merger in @records.mergers { (old @records.mergers).has(merger) }
  }
  // A merger is only undone, and a statement only lost or altered, by a change that's meant for it.
  claim every method except [
    split,
    unmerge,
    detach,
    remove_mentions,
    remove_extract,
    keep_mergers,
  ] {
    every merger in old @records.mergers { @records.mergers.has(merger) }
  }
  claim every method except [remove_fact, remove_mentions, remove_extract] {
    every fact in old @records.facts { @records.facts.has(fact) }
  }
  claim every method except [remove_tie, relabel, remove_mentions, remove_extract] {
    every tie in old @records.ties { @records.ties.has(tie) }
  }
  claim every method except [merge, reconsider, remove_mentions, remove_extract] {
    every pair in old @records.distinctions { @records.distinctions.has(pair) }
  }
  // A household's list changes only when it's given anew, or a name on it is unmarked.
  claim every method except [list_household, remove_mentions, remove_extract] {
    @records.listings == old @records.listings
  }
  // No method changes a mention's sex but `relabel`, where the ties follow it.
  claim every method except [mark, relabel] {
    every mention in @records.mentions {
      any was in old @records.mentions { was.id == mention.id and was.sex == mention.sex }
    }
  }

pub fn Archive.new() -> Archive { Archive { records: Records {}, people: People() } }

// Takes in records that were saved, if they keep the rules.
pub fn Archive.open(take records: Records) -> Archive? {
  claim if result is some(archive) { archive.records == records }
  claim (result is not none)
    == (is_possible(records.ties, gather(records.mergers))
      and is_possible(records.ties, People())
      and is_each_listed_once(records.listings, gather(records.mergers))
      and (every merger in records.mergers { merger.grounds.size > 0 }))

  people = gather(records.mergers)
  if records.mergers.any(merger => merger.grounds.is_empty()) { return none }
  if find_conflict(records.ties, people) is not none { return none }
  if find_conflict(records.ties, People()) is not none { return none }
  if find_listed_twice(records.listings, people) is not none { return none }
  Archive { records, people }
}

// What the records say of a person, which is whatever they say of that person's mentions.
pub fn Archive.facts_of(self, person: Id) -> List<Fact> {
  @records.facts.filter(fact => @people.of(fact.mention) == person)
}

// What one extract says of a mention's person, whether on a name or on a pronoun.
pub fn Archive.facts_in(self, extract: Id, mention: Id) -> List<Fact> {
  @facts_of(@people.of(mention)).filter(it => @records.extract_id_of(it.mention) == extract)
}

pub fn Archive.ties_of(self, person: Id) -> List<Tie> {
  @records.ties.filter(
    tie => @people.of(tie.subject) == person or @people.of(tie.relative) == person
  )
}

pub fn Archive.mergers_of(self, person: Id) -> List<Merger> {
  @records.mergers.filter(merger => @people.of(merger.first) == person)
}

// What would go wrong if these two mentions were of one person.
pub fn Archive.test_merger(self, first: Id, second: Id) -> Conflict? {
  // The page draws its refusal from this answer, and not from `merge`'s.
  spec supposed = @people.supposing(first, second)
  claim (result is none) == is_possible(@records.ties, supposed)
  claim if result is some(conflict) { is_shown(conflict, @records.ties, supposed) }

  find_conflict(@records.ties, @people.supposing(first, second))
}

// The rows of a household that would be one person, if these two mentions were.
pub fn Archive.test_households(self, first: Id, second: Id) -> TwoRows? {
  spec supposed = @people.supposing(first, second)
  claim (result is none) == is_each_listed_once(@records.listings, supposed)
  claim if result is some(rows) { are_rows_shown(rows, @records.listings, supposed) }

  find_listed_twice(@records.listings, @people.supposing(first, second))
}

pub fn Archive.merge(edit self, first: Id, second: Id, take grounds: List<Ground>) {
  spec supposed = (old @people).supposing(first, second)
  spec are_two = (old @records).mention(first) is not none
    and (old @records).mention(second) is not none
    and not (old @people).are_one(first, second)
  claim succeeds
    == (are_two
      and grounds.size > 0
      and is_possible(old @records.ties, supposed)
      and is_each_listed_once(old @records.listings, supposed))
  claim if fails { identical(self, old self) } else { identical(@people, supposed) }
  claim if fails Refusal.impossible(conflict) { is_shown(conflict, @records.ties, supposed) }
  claim if are_two and not is_possible(old @records.ties, supposed) { fails Refusal.impossible(_) }
  claim if fails Refusal.listed_separately(rows) {
    are_rows_shown(rows, @records.listings, supposed)
  }

  claim are_statements_equal(@records, old @records)

  // It's saved with the grounds that were given, and every earlier merger stays.
  spec merger = Merger { id: old @records.next_id, first, second, grounds: old grounds }
  claim if succeeds { @records.mergers == old @records.mergers + [merger] }

  // It overrules no decision to keep people apart, except between those whom it joins.
  claim every pair in old @records.distinctions {
    @records.distinctions.has(pair) or @people.are_one(pair.first, pair.second)
  }

  if @records.mention(first) is none or @records.mention(second) is none { fail Refusal.missing }
  if @people.are_one(first, second) { fail Refusal.already_one }
  if @test_merger(first, second) is some(conflict) { fail Refusal.impossible(conflict) }
  if @test_households(first, second) is some(rows) { fail Refusal.listed_separately(rows) }
  if grounds.is_empty() { fail Refusal.name_alone }

  people = @people.supposing(first, second)
  @records.mergers.push(Merger { id: next_id(edit @records), first, second, grounds })
  @records.distinctions.retain(pair => not people.are_one(pair.first, pair.second))
  @people = people
}

// Notes that two mentions are of different people, so that they aren't suggested again.
pub fn Archive.keep_apart(edit self, first: Id, second: Id) {
  spec given = Distinction { id: old @records.next_id, first, second }
  claim if succeeds { @records.distinctions == old @records.distinctions + [given] }

  if @records.mention(first) is none or @records.mention(second) is none { fail Refusal.missing }
  if @people.are_one(first, second) { fail Refusal.already_one }
  @records.distinctions.push(Distinction { id: next_id(edit @records), first, second })
}

pub fn Archive.reconsider(edit self, distinction: Id) {
  claim @records.distinctions == (old @records.distinctions).filter(it => it.id != distinction)

  @records.distinctions.retain(pair => pair.id != distinction)
}

// Makes these mentions the extract's household, in place of any that it listed before.
pub fn Archive.list_household(edit self, extract: Id, members: [Id]) {
  spec was = old @records
  claim identical(@people, old @people)
    and @records == Records { ..was, listings: @records.listings }
  claim if fails { identical(self, old self) }
  claim if succeeds {
    every it: Listing {
      @records.listings.has(it)
        == if it.extract == extract { members.has(it.mention) } else { was.listings.has(it) }
    }
  }

  // It's refused just when two of them are already one person, and those two are shown.
  claim fails == any one in members {
    any other in members { one != other and @people.are_one(one, other) }
  }

  claim succeeds or fails Refusal.listed_separately(_)
  claim if fails Refusal.listed_separately(rows) {
    members.has(rows.one.mention)
      and members.has(rows.other.mention)
      and is_listed_twice(rows.one, rows.other, @people)
  }

  own = members.map(mention => Listing { mention, extract })
  if find_listed_twice(own, @people) is some(rows) { fail Refusal.listed_separately(rows) }
  others = @records.listings.filter(it => it.extract != extract)
  @records.listings = (others + own).sorted_by(it => it.mention)
}

// A new tie is tested as a merger is, since it can expose one that was made earlier.
pub fn Archive.test_tie(self, tie: Tie) -> Conflict? {
  claim (result is none) == is_possible(@records.ties + [tie], @people)
  claim if result is some(conflict) { is_shown(conflict, @records.ties + [tie], @people) }

  find_conflict(@records.ties + [tie], @people)
}

pub fn Archive.add_tie(edit self, relative: Id, role: Role, subject: Id, phrase: Span) {
  spec was = old @records
  spec given = Tie { id: was.next_id, relative, role, subject, phrase }
  spec is_new = every other in was.ties {
    other.relative != relative or other.role != role or other.subject != subject
  }

  // A sound tie is accepted, and no other. It also has to stand with every merger undone.
  claim succeeds
    == (are_in_one_extract(was, relative, subject)
      and relative != subject
      and is_new
      and is_possible(was.ties + [given], old @people)
      and is_possible(was.ties + [given], People()))

  // It's saved as it was given, and nothing else changes.
  claim identical(@people, old @people)
  claim if fails {
    identical(self, old self)
  } else {
    @records == Records { ..was, ties: was.ties + [given], next_id: was.next_id + 1 }
  }

  // A refusal shows ties that really conflict, and the new one is among them.
  claim if fails Refusal.impossible(conflict) {
    is_shown(conflict, was.ties + [given], @people) and not is_shown(conflict, was.ties, @people)
  }

  // A tie that breaks a rule is never turned away without them.
  claim if are_in_one_extract(was, relative, subject)
      and relative != subject
      and is_new
      and not is_possible(was.ties + [given], @people) {
    fails Refusal.impossible(_)
  }

  extract = @records.extract_id_of(subject) else fail Refusal.missing
  if @records.extract_id_of(relative) != extract { fail Refusal.missing }
  if relative == subject { fail Refusal.already_one }
  if @records.ties.any(tie => (tie.relative, tie.role, tie.subject) == (relative, role, subject)) {
    fail Refusal.already_marked
  }

  tie = Tie { id: @records.next_id, relative, role, subject, phrase }
  if @test_tie(tie) is some(conflict) { fail Refusal.impossible(conflict) }
  ties = @records.ties + [tie]
  if find_conflict(ties, People()) is not none { fail Refusal.already_marked }
  @records.ties = ties
  @records.next_id += 1
}

spec fn are_in_one_extract(records: Records, first: Id, second: Id) -> Bool {
  records.mention(first) is some(one)
    and records.mention(second) is some(other)
    and one.extract == other.extract
}

// Every extract, mention, tie and fact is the same in both, and so is where each one belongs.
pub spec fn are_statements_equal(now: Records, was: Records) -> Bool {
  now.extracts == was.extracts
    and now.mentions == was.mentions
    and now.ties == was.ties
    and now.facts == was.facts
}

fn next_id(edit records: Records) -> Id {
  records.next_id += 1
  records.next_id - 1
}
