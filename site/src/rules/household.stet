// Saves a household's table, by the same steps as marking it by hand.
import ./archive { Archive, Refusal }
import ./correcting { Clash }
import ./people { People }
import ./records { Age, Detail, Fact, Id, Role, Sex, Span, Tie }

// A row that isn't left out. If its name is already marked, that keeps its own label and sex.
pub data Member { name: Span, label: Text, sex: Sex, age: Age? }

// A tie between two members, who go by their places in the list since they may have no ids yet.
pub data Bond { relative: Size, role: Role, subject: Size, phrase: Span }

pub data Household { extract: Id, farm: Text?, members: List<Member>, bonds: List<Bond> }

// Returns each member's mention.
pub fn save_household(edit archive: Archive, household: Household) -> ignorable List<Id>
    fails Refusal {
  var draft = copy archive
  ids = mark_members(edit draft, household)
  draft.list_household(household.extract, ids)
  for at, member in household.members {
    if member.age is some(age) {
      add_first(edit draft, household.extract, ids[at], :aged(age))
    }

    if household.farm is some(farm) {
      add_first(edit draft, household.extract, ids[at], :lived_at(farm))
    }
  }

  for bond in household.bonds { add_new_tie(edit draft, household.extract, bond.tie(ids)) }
  archive = draft
  ids
}

fn mark_members(edit archive: Archive, household: Household) -> List<Id> fails Refusal {
  var ids = List<Id>()
  for member in household.members {
    marked = archive.records.mentions.first_where(
      it => it.extract == household.extract and it.span == member.name
    )?.id
    ids.push(
      marked else archive.mark(household.extract, member.name, :name, member.label, member.sex)
    )
  }

  ids
}

// What an extract says of a mention's person, whether on a name or on a pronoun.
pub fn facts_in(archive: Archive, extract: Id, mention: Id) -> List<Fact> {
  archive.facts_of(archive.people.of(mention))
    .filter(it => archive.records.mention(it.mention)?.extract == extract)
}

// Adds an age or a home, unless the extract already gives that person one.
fn add_first(edit archive: Archive, extract: Id, mention: Id, detail: Detail) fails Refusal {
  if facts_in(archive, extract, mention).any(it => are_rivals(it.detail, detail)) { return }
  archive.add_fact(mention, detail)
}

fn are_rivals(one: Detail, other: Detail) -> Bool {
  (one, other) is (:aged(_), :aged(_)) | (:lived_at(_), :lived_at(_))
}

// It has no id yet.
fn Bond.tie(self, ids: [Id]) -> Tie {
  Tie { id: 0, relative: ids[@relative], role: @role, subject: ids[@subject], phrase: @phrase }
}

// Adds a tie, unless the extract already states it.
fn add_new_tie(edit archive: Archive, extract: Id, tie: Tie) fails Refusal {
  if archive.records.ties_in(extract).any(it => say_the_same(it, tie, archive.people)) { return }
  archive.add_tie(tie.relative, tie.role, tie.subject, tie.phrase) catch refusal {
    :impossible(conflict) = refusal else fail refusal

    // The passages may be of names that only this draft has marked.
    fail Refusal.clash(Clash { fault: :impossible(conflict), corrected: archive.records })
  }
}

// They relate the same two people in the same way. Spouses and siblings are so in either order.
pub fn say_the_same(one: Tie, other: Tie, people: People) -> Bool {
  ends = (people.of(one.relative), people.of(one.subject))
  (relative, subject) = (people.of(other.relative), people.of(other.subject))
  is_mutual = one.role is :spouse | :sibling | :foster_sibling
  one.role == other.role
    and (ends == (relative, subject) or (is_mutual and ends == (subject, relative)))
}
