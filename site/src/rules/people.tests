type Few = Int where 1 <= it <= 7

fn mergers_of(pairs: [(Few, Few)]) -> List<Merger> {
  pairs.map(((first, second)) => Merger { id: 0, first, second, grounds: [] })
}

test "a chain of mergers makes one person, who goes by the lowest id" {
  people = gather(mergers_of([(5, 6), (2, 3), (6, 3)]))
  expect [1, 2, 3, 4, 5, 6].map(mention => people.of(mention)) == [1, 2, 2, 4, 2, 2]
}

test "a person is all that can be reached along mergers" (pairs: List<(Few, Few)>, start: Few) {
  var reached = Set<Int>()
  reached.add(start)
  for _ in 0..7 {
    for (first, second) in pairs {
      if reached.has(first) { reached.add(second) }
      if reached.has(second) { reached.add(first) }
    }
  }

  people = gather(mergers_of(pairs))
  for other in 1..=7 { expect people.are_one(start, other) == reached.has(other) }
}
