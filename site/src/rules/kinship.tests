import ./people { gather }
import ./records { Merger, Span }

type Few = Int where 1 <= it <= 6

fn tie(relative: Id, role: Role, subject: Id) -> Tie {
  Tie { id: 0, relative, role, subject, phrase: Span { start: 0, end: 1 } }
}

fn merged(pairs: [(Id, Id)]) -> People {
  gather(pairs.map(((first, second)) => Merger { id: 0, first, second, grounds: [] }))
}

test "a man can't be his own grandfather, and only the ties in the loop are shown" {
  ties = [tie(3, :father, 9), tie(2, :father, 3), tie(1, :father, 4), tie(8, :mother, 4)]
  expect find_conflict(ties, merged([(2, 4)])) is none
  expect find_conflict(ties, merged([(2, 4), (1, 3)])) == Conflict.own_ancestor([ties[1], ties[2]])
}

test "two mothers conflict until they're known to be one woman" {
  ties = [tie(1, :mother, 2), tie(3, :mother, 4)]
  expect find_conflict(ties, merged([(2, 4)])) == Conflict.two_mothers(ties[0], ties[1])
  expect find_conflict(ties, merged([(2, 4), (1, 3)])) is none
}

test "a foster parent is neither an ancestor nor a birth mother" {
  ties = [tie(1, :mother, 2), tie(3, :foster_parent, 2), tie(2, :foster_parent, 1)]
  expect find_conflict(ties, merged([])) is none
}

test "cousins who marry give their child one ancestor twice, which is no loop" {
  ties = [tie(2, :mother, 1), tie(3, :father, 1), tie(4, :father, 2), tie(4, :father, 3)]
  expect find_conflict(ties, merged([])) is none
}

test "it agrees with a table of everyone's ancestors" (
  stated: List<(Few, Role, Few)>,
  pairs: List<(Few, Few)>,
) {
  people = merged(pairs.map(((first, second)) => (Int(first), Int(second))))
  var above = Set<(Id, Id)>(), mothers = Set<(Id, Id)>()
  for (relative, role, subject) in stated {
    pair = (people.of(subject), people.of(relative))
    if role == :mother { mothers.add(pair) }
    if role == :mother or role == :father { above.add(pair) }
  }

  for via in 1..=6 {
    for child in 1..=6 {
      for elder in 1..=6 {
        if above.has((child, via)) and above.has((via, elder)) { above.add((child, elder)) }
      }
    }
  }

  all = [1, 2, 3, 4, 5, 6]
  is_wrong =
    all.any(one => above.has((one, one)) or all.count(other => mothers.has((one, other))) > 1)
  ties = stated.map(((relative, role, subject)) => tie(relative, role, subject))
  expect (find_conflict(ties, people) is not none) == is_wrong
}
