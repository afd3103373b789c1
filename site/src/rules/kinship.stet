// Tests who is who against the family ties, and finds the statements that can't all be true.
import ./people { People }
import ./records { Id, Role, Tie }

pub type Conflict =
  // Each tie's parent is the next one's child, and the last one's parent is the first one's child.
  | own_ancestor(List<Tie>)
  | two_mothers(Tie, Tie)

pub fn is_birth(role: Role) -> Bool {
  claim result == (role == :mother or role == :father)

  role is :mother | :father
}

// The ties lead from a child to a parent, from that parent to one of theirs, and so on.
pub spec fn is_line(line: [Tie], ties: [Tie], people: People) -> Bool {
  (every tie in line { ties.has(tie) and is_birth(tie.role) })
    and (every i in 1..line.size { people.are_one(line[i - 1].relative, line[i].subject) })
}

// A line of descent that ends with the person it began with.
pub spec fn is_loop(line: [Tie], ties: [Tie], people: People) -> Bool {
  line.size > 0
    and is_line(line, ties, people)
    and people.are_one(line[line.size - 1].relative, line[0].subject)
}

pub spec fn are_two_mothers(first: Tie, second: Tie, people: People) -> Bool {
  first.role == :mother
    and second.role == :mother
    and people.are_one(first.subject, second.subject)
    and not people.are_one(first.relative, second.relative)
}

// Nobody is their own ancestor, and nobody has two birth mothers.
pub spec fn is_possible(ties: [Tie], people: People) -> Bool {
  (every line: List<Tie> { not is_loop(line, ties, people) })
    and (every first in ties {
      every second in ties { not are_two_mothers(first, second, people) }
    })
}

// The conflict is made of ties that were really marked, and they really do conflict.
pub spec fn is_shown(conflict: Conflict, ties: [Tie], people: People) -> Bool {
  match conflict {
    :own_ancestor(line) => is_loop(line, ties, people)
    :two_mothers(first, second) =>
      ties.has(first) and ties.has(second) and are_two_mothers(first, second, people)
  }
}

// Taking people apart can't make anyone their own ancestor.
pub proof fn parting_makes_no_loop(conflict: Conflict, ties: [Tie], apart: People, people: People) {
  require is_possible(ties, people) and is_shown(conflict, ties, apart)
  require every mention: Id { people.are_one(mention, apart.of(mention)) }
  claim conflict is :two_mothers(_, _)
}

pub fn find_conflict(ties: [Tie], people: People) -> Conflict? {
  claim (result is none) == is_possible(ties, people)
  claim if result is some(conflict) { is_shown(conflict, ties, people) }

  suspects = ties_near_loops(ties, people)
  if not suspects.is_empty() { return :own_ancestor(follow_to_loop(suspects, people)) }
  (first, second) = try find_two_mothers(ties, people)
  :two_mothers(first, second)
}

fn find_two_mothers(ties: [Tie], people: People) -> (Tie, Tie)? {
  claim if result is some((first, second)) {
    ties.has(first) and ties.has(second) and are_two_mothers(first, second, people)
  } else {
    every first in ties {
      every second in ties { not are_two_mothers(first, second, people) }
    }
  }

  var mothers = Map<Id, Tie>()
  for at, tie in ties {
    invariant every child, known in mothers {
      ties.has(known) and known.role == :mother and people.of(known.subject) == child
    }

    invariant every seen in ties[..at] {
      if seen.role == :mother {
        mothers.get(people.of(seen.subject)) is some(known)
          and people.are_one(known.relative, seen.relative)
      }
    }

    if tie.role != :mother { continue }
    known = mothers.get_or_insert(people.of(tie.subject), tie)
    if not people.are_one(known.relative, tie.relative) { return (known, tie) }
  }

  none
}

// Every parent in these ties is also a child in them, so a line through them never has to stop.
spec fn is_endless(ties: [Tie], people: People) -> Bool {
  every tie in ties {
    any next in ties { people.are_one(tie.relative, next.subject) }
  }
}

// Drops the oldest generation again and again. That can't drop any part of a loop, and it drops
// everything if there's none.
fn ties_near_loops(ties: [Tie], people: People) -> List<Tie> {
  claim every tie in result { ties.has(tie) and is_birth(tie.role) }
  claim is_endless(result, people)
  claim every line: List<Tie> {
    if is_loop(line, ties, people) {
      every tie in line { result.has(tie) }
    }
  }

  var left = ties.filter(tie => is_birth(tie.role))
  loop {
    children = Set.of(left.map(tie => people.of(tie.subject)))
    kept = left.filter(tie => children.has(people.of(tie.relative)))
    if kept.size == left.size { return left }
    left = kept
  }
}

// Walks from child to parent until it meets someone for the second time.
fn follow_to_loop(ties: [Tie], people: People) -> List<Tie> {
  proved require ties.size > 0 and is_endless(ties, people)
  proved require every tie in ties { is_birth(tie.role) }
  claim is_loop(result, ties, people)

  var line: List<Tie> = [ties[0]]
  loop {
    invariant line.size > 0 and is_line(line, ties, people)
    decreases ties.count(tie => not line.has(tie))

    parent = line[line.size - 1].relative
    if line.find_where(tie => people.are_one(parent, tie.subject)) is some(start) {
      return line[start..]
    }

    next = ties.first_where(tie => people.are_one(parent, tie.subject))
      else panic("every parent here is also a child")
    line.push(next)
  }
}
