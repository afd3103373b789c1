// Saves a household's table, by the same steps as marking it by hand.
import ./archive { Archive, Refusal }
import ./clash { Clash }
import ./kinship { is_shown }
import ./listings { is_listed_twice }
import ./people { People }
import ./records { Age, Detail, Fact, Id, Listing, Mention, Records, Role, Sex, Span, Tie }

part household_promises

// A row that isn't left out. If its name is already marked, that keeps its own label and sex.
pub data Member { name: Span, label: Text, sex: Sex, age: Age? }

// A tie between two members, who go by their places in the list since they may have no ids yet.
pub data Bond { relative: Size, role: Role, subject: Size, phrase: Span }

pub data Household { extract: Id, farm: Text?, members: List<Member>, bonds: List<Bond> }

// Returns each member's mention.
pub fn save_household(edit archive: Archive, household: Household) -> ignorable List<Id>
    fails Refusal {
  spec was = old archive.records
  claim if fails { identical(archive, old archive) }
  claim if fails Refusal(refusal) { is_borne_out(refusal, archive.people) }

  // It never makes or undoes a merger, and changes nothing that's marked.
  claim identical(archive.people, old archive.people) and only_adds(was, archive.records)

  // It adds what the table has, and nothing else.
  claim if succeeds {
    are_members_marked(household, result, was.mentions, archive.records.mentions)
  }

  claim if succeeds { are_details_added(household, result, was.facts, archive) }
  claim if succeeds { are_bonds_added(household, result, was.ties, archive) }
  claim if succeeds {
    every it: Listing {
      archive.records.listings.has(it)
        == if it.extract == household.extract {
          result.has(it.mention)
        } else {
          was.listings.has(it)
        }
    }
  }

  // Nobody gets a second age or home in the extract, and no tie is stated there a second time.
  claim gives_no_second(was.facts, household.extract, archive)
  claim repeats_no_tie(was.ties, household.extract, archive)

  var draft = copy archive
  ids = mark_members(edit draft, household)
  draft.list_household(household.extract, ids)
  add_details(edit draft, household, ids)
  add_bonds(edit draft, household, ids)
  archive = draft
  ids
}

fn mark_members(edit archive: Archive, household: Household) -> List<Id> fails Refusal {
  spec was = old archive.records
  claim identical(archive.people, old archive.people)
  claim archive.records
    == Records { ..was, mentions: archive.records.mentions, next_id: archive.records.next_id }
  claim every it in was.mentions { archive.records.mentions.has(it) }
  claim succeeds or fails Refusal.missing or fails Refusal.already_marked
  claim if succeeds {
    are_members_marked(household, result, was.mentions, archive.records.mentions)
  }

  var ids = List<Id>()
  for member in household.members {
    marked = archive.records.mentions.first_where(
      it => it.extract == household.extract and it.span == member.name
    )?.id
    ids.push(
      marked else archive.mark(household.extract, member.name, :name, member.label, member.sex)
    )
  }

  ids
}

fn add_details(edit archive: Archive, household: Household, ids: [Id]) fails Refusal {
  proved require ids.size == household.members.size
  spec was = old archive.records
  claim identical(archive.people, old archive.people)
  claim archive.records
    == Records { ..was, facts: archive.records.facts, next_id: archive.records.next_id }
  claim every it in was.facts { archive.records.facts.has(it) }
  claim succeeds or fails Refusal.missing or fails Refusal.already_marked
  claim if succeeds { are_details_added(household, ids, was.facts, archive) }
  claim gives_no_second(was.facts, household.extract, archive)

  for at, member in household.members {
    invariant every done in 0..at { has_details(household, done, ids[done], archive) }
    invariant are_new_facts_given(household, ids, was.facts, archive.records.facts)
    invariant gives_no_second(was.facts, household.extract, archive)

    if member.age is some(age) {
      add_first(edit archive, household.extract, ids[at], :aged(age))
    }

    if household.farm is some(farm) {
      add_first(edit archive, household.extract, ids[at], :lived_at(farm))
    }
  }
}

// Adds an age or a home, unless the extract already gives that person one.
fn add_first(edit archive: Archive, extract: Id, mention: Id, detail: Detail) fails Refusal {
  if archive.facts_in(extract, mention).any(it => are_both_ages_or_homes(it.detail, detail)) {
    return
  }

  archive.add_fact(mention, detail)
}

fn are_both_ages_or_homes(one: Detail, other: Detail) -> Bool {
  (one, other) is (:aged(_), :aged(_)) | (:lived_at(_), :lived_at(_))
}

// It has no id yet.
fn Bond.tie(self, ids: [Id]) -> Tie {
  Tie { id: 0, relative: ids[@relative], role: @role, subject: ids[@subject], phrase: @phrase }
}

fn add_bonds(edit archive: Archive, household: Household, ids: [Id]) fails Refusal {
  spec was = old archive.records
  claim identical(archive.people, old archive.people)
  claim archive.records
    == Records { ..was, ties: archive.records.ties, next_id: archive.records.next_id }
  claim every it in was.ties { archive.records.ties.has(it) }
  claim if succeeds { are_bonds_added(household, ids, was.ties, archive) }
  claim repeats_no_tie(was.ties, household.extract, archive)
  claim if fails Refusal(refusal) { is_borne_out(refusal, archive.people) }

  for bond in household.bonds { add_new_tie(edit archive, household.extract, bond.tie(ids)) }
}

// Adds a tie, unless the extract already states it.
fn add_new_tie(edit archive: Archive, extract: Id, tie: Tie) fails Refusal {
  if archive.records.ties_in(extract).any(it => say_the_same(it, tie, archive.people)) { return }
  archive.add_tie(tie.relative, tie.role, tie.subject, tie.phrase) catch refusal {
    :impossible(conflict) = refusal else fail refusal

    // The passages may be of names that only this draft has marked.
    records = archive.records
    refused = Records { ..records, ties: records.ties + [Tie { ..tie, id: records.next_id }] }
    fail Refusal.clash(Clash { fault: :impossible(conflict), refused })
  }
}

// They relate the same two people in the same way. Spouses and siblings are so in either order.
pub fn say_the_same(one: Tie, other: Tie, people: People) -> Bool {
  spec is_alike =
    people.are_one(one.relative, other.relative) and people.are_one(one.subject, other.subject)
  spec is_turned =
    people.are_one(one.relative, other.subject) and people.are_one(one.subject, other.relative)
  spec is_of_parent = one.role == :mother or one.role == :father or one.role == :foster_parent
  claim result == (one.role == other.role and (is_alike or (is_turned and not is_of_parent)))

  ends = (people.of(one.relative), people.of(one.subject))
  (relative, subject) = (people.of(other.relative), people.of(other.subject))
  is_mutual = one.role is :spouse | :sibling | :foster_sibling
  one.role == other.role
    and (ends == (relative, subject) or (is_mutual and ends == (subject, relative)))
}
