// Works out who is who from the mergers, and from nothing else.
import ./records { Id, Merger }

// A person goes by the lowest id among their mentions. Only their other mentions have entries.
pub type People { leaders: Map<Id, Id> = Map() }
  claim every _, leader in @leaders { not @leaders.has(leader) }

// Everyone apart.
pub fn People.new() -> People { People {} }

// The person whom a mention is of.
pub fn People.of(self, mention: Id) -> Id { @leaders.get(mention) else mention }

pub fn People.are_one(self, first: Id, second: Id) -> Bool { @of(first) == @of(second) }

// Two people, by the ids that they go by. A merger can change those.
pub data TwoPeople { one: Id, other: Id }

// A mention of each of two people, by which to find them again after any merger.
pub data TwoMentions { first: Id, second: Id }

pub fn People.of_both(self, mentions: TwoMentions) -> TwoPeople {
  TwoPeople { one: @of(mentions.first), other: @of(mentions.second) }
}

// Makes two people one, and leaves everyone else as they were.
pub fn People.unite(edit self, first: Id, second: Id) {
  spec pair = (old @of(first), old @of(second))
  claim every mention: Id {
    was = (old self).of(mention)
    @of(mention) == if was == pair.0 or was == pair.1 { min(pair.0, pair.1) } else { was }
  }

  kept = min(@of(first), @of(second))
  lost = max(@of(first), @of(second))
  if kept == lost { return }
  for _, edit leader in @leaders {
    if leader == lost { leader = kept }
  }

  @leaders[lost] = kept
}

// Who would be who if two people were one.
pub fn People.supposing(self, first: Id, second: Id) -> People {
  var people = self
  people.unite(first, second)
  people
}

// No merger joins a mention inside this group to one outside it.
pub spec fn is_closed(group: Set<Id>, mergers: [Merger]) -> Bool {
  every merger in mergers { group.has(merger.first) == group.has(merger.second) }
}

// Two mentions are one person just when a chain of mergers leads from one to the other.
pub spec fn follows_from(people: People, mergers: [Merger]) -> Bool {
  (every merger in mergers { people.are_one(merger.first, merger.second) })
    and (every group: Set<Id> {
      if is_closed(group, mergers) {
        every mention: Id { group.has(mention) == group.has(people.of(mention)) }
      }
    })
}

// This mention is a person by itself.
pub spec fn is_alone(people: People, mention: Id) -> Bool {
  every other: Id { (people.of(other) == mention) == (other == mention) }
}

// Any two mentions that are one person in `people` are so in `other` too.
pub spec fn is_within(people: People, other: People) -> Bool {
  every mention: Id { other.are_one(mention, people.of(mention)) }
}

pub fn gather(mergers: [Merger]) -> People {
  claim follows_from(result, mergers)
  claim every mention: Id {
    is_alone(result, mention) or any merger in mergers { merger.touches(mention) }
  }

  // It joins no more than any other grouping that has these mergers.
  claim every other: People {
    if every merger in mergers { other.are_one(merger.first, merger.second) } {
      every mention: Id { other.are_one(mention, result.of(mention)) }
    }
  }

  var people = People()
  for merger in mergers { people.unite(merger.first, merger.second) }
  people
}
