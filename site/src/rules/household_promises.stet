// What saving a household promises, in the words of its claims. None of this is ever run.
part of household

spec fn only_adds(was: Records, now: Records) -> Bool {
  now.extracts == was.extracts
    and now.mergers == was.mergers
    and now.distinctions == was.distinctions
    and (every it in was.mentions { now.mentions.has(it) })
    and (every it in was.facts { now.facts.has(it) })
    and (every it in was.ties { now.ties.has(it) })
}

// Each id is of a mention on that member's name, and each new mention is a member as they're shown.
spec fn are_members_marked(
  household: Household,
  ids: [Id],
  was: [Mention],
  now: [Mention],
) -> Bool {
  ids.size == household.members.size
    and (every at in 0..ids.size {
      any it in now {
        it.id == ids[at]
          and it.extract == household.extract
          and it.span == household.members[at].name
      }
    })
    and (every it in now {
      was.has(it) or any at in 0..ids.size {
        it == household.members[at].mention(ids[at], household.extract)
      }
    })
}

spec fn Member.mention(self, id: Id, extract: Id) -> Mention {
  Mention { id, extract, span: @name, form: :name, label: @label, sex: @sex }
}

// The table gives this member that age or that home.
spec fn Household.gives(self, at: Int, detail: Detail) -> Bool {
  match detail {
    :aged(age) => @members[at].age == age
    :lived_at(farm) => @farm == farm
    else => false
  }
}

// The fact gives this mention's person an age or a home in the extract, as `detail` would.
spec fn is_of_same_kind(
  fact: Fact,
  mention: Id,
  detail: Detail,
  extract: Id,
  archive: Archive,
) -> Bool {
  archive.people.are_one(fact.mention, mention)
    and archive.records.mention(fact.mention)?.extract == extract
    and ((fact.detail is :aged(_) and detail is :aged(_))
      or (fact.detail is :lived_at(_) and detail is :lived_at(_)))
}

// Each age and home is saved, unless the extract gives that person another, and nothing else is.
spec fn are_details_added(household: Household, ids: [Id], was: [Fact], archive: Archive) -> Bool {
  ids.size == household.members.size
    and (every at in 0..ids.size { has_details(household, at, ids[at], archive) })
    and are_new_facts_given(household, ids, was, archive.records.facts)
}

spec fn has_details(household: Household, at: Int, id: Id, archive: Archive) -> Bool {
  (if household.members[at].age is some(age) {
    has_such(id, :aged(age), household.extract, archive)
  })
    and (if household.farm is some(farm) {
      has_such(id, :lived_at(farm), household.extract, archive)
    })
}

spec fn has_such(mention: Id, detail: Detail, extract: Id, archive: Archive) -> Bool {
  any fact in archive.records.facts {
    (fact.mention == mention and fact.detail == detail)
      or is_of_same_kind(fact, mention, detail, extract, archive)
  }
}

spec fn are_new_facts_given(household: Household, ids: [Id], was: [Fact], now: [Fact]) -> Bool {
  every fact in now {
    was.has(fact)
      or any at in 0..ids.size { fact.mention == ids[at] and household.gives(at, fact.detail) }
  }
}

// Whoever has two ages or two homes in the extract had both of them before.
spec fn gives_no_second(was: [Fact], extract: Id, archive: Archive) -> Bool {
  every one in archive.records.facts {
    every other in archive.records.facts {
      if one != other
          and is_of_same_kind(one, other.mention, other.detail, extract, archive)
          and is_of_same_kind(other, one.mention, one.detail, extract, archive) {
        was.has(one) and was.has(other)
      }
    }
  }
}

// Each bond is saved, unless the extract states it already, and no other tie is.
spec fn are_bonds_added(household: Household, ids: [Id], was: [Tie], archive: Archive) -> Bool {
  (every bond in household.bonds { bond.relative < ids.size and bond.subject < ids.size })
    and (every bond in household.bonds {
      any tie in archive.records.ties {
        tie == as_tie(bond, ids, tie.id)
          or states(tie, as_tie(bond, ids, tie.id), household.extract, archive)
      }
    })
    and (every tie in archive.records.ties {
      was.has(tie) or any bond in household.bonds { tie == as_tie(bond, ids, tie.id) }
    })
}

spec fn as_tie(bond: Bond, ids: [Id], id: Id) -> Tie {
  Tie {
    id,
    relative: ids[bond.relative],
    role: bond.role,
    subject: ids[bond.subject],
    phrase: bond.phrase,
  }
}

// The first tie is in the extract, and says what the second does.
spec fn states(one: Tie, other: Tie, extract: Id, archive: Archive) -> Bool {
  archive.records.mention(one.subject)?.extract == extract
    and say_the_same(one, other, archive.people)
}

spec fn repeats_no_tie(was: [Tie], extract: Id, archive: Archive) -> Bool {
  every one in archive.records.ties {
    every other in archive.records.ties {
      if one != other
          and states(one, other, extract, archive)
          and states(other, one, extract, archive) {
        was.has(one) and was.has(other)
      }
    }
  }
}

// The passages that come with a refusal really show what's wrong.
spec fn is_borne_out(refusal: Refusal, people: People) -> Bool {
  match refusal {
    :clash(clash) =>
      clash.fault is :impossible(conflict) and is_shown(conflict, clash.refused.ties, people)
    :listed_separately(rows) => is_listed_twice(rows.one, rows.other, people)
    :impossible(_) => false
    else => true
  }
}
