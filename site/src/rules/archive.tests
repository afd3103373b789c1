import ./fixtures { add_names, add_pair, hunch }

const phrase = Span { start: 0, end: 1 }

test "namesakes stay apart until they're merged on some other ground" {
  var archive = Archive()
  jons = add_names(edit archive, ["Jón Jónsson", "Jón Jónsson"])
  expect archive.merge(jons[0], jons[1], []) fails Refusal.name_alone
  expect not archive.people.are_one(jons[0], jons[1])
  archive.merge(jons[0], jons[1], hunch)
  expect archive.people.are_one(jons[0], jons[1])
  expect archive.merge(jons[1], jons[0], hunch) fails Refusal.already_one
}

test "a grandson can't be merged with his grandfather" {
  var archive = Archive()
  (old_jon, young_einar) = add_pair(edit archive, "Jón", :father, "Einar")
  (grown_einar, young_jon) = add_pair(edit archive, "Einar", :father, "Jón")
  archive.merge(young_einar, grown_einar, hunch)
  expect archive.merge(old_jon, young_jon, hunch) fails Refusal.impossible(:own_ancestor(_))
  expect archive.records.mergers.size == 1
}

test "two sons can be merged only once their mothers have been" {
  var archive = Archive()
  (mother, son) = add_pair(edit archive, "Guðrún", :mother, "Jón")
  (other_mother, other_son) = add_pair(edit archive, "Guðrún", :mother, "Jón")
  expect archive.merge(son, other_son, hunch) fails Refusal.impossible(:two_mothers(_, _))
  archive.merge(mother, other_mother, hunch)
  archive.merge(son, other_son, hunch)
}

test "a tie that exposes an earlier merger is refused" {
  var archive = Archive()
  (_, son) = add_pair(edit archive, "Guðrún", :mother, "Jón")
  later = add_names(edit archive, ["Þóra", "Jón"])
  archive.merge(son, later[1], hunch)
  expect archive.add_tie(later[0], :mother, later[1], phrase) fails Refusal.impossible(_)
  archive.add_tie(later[0], :foster_parent, later[1], phrase)
  expect archive.add_tie(later[0], :foster_parent, later[1], phrase) fails Refusal.already_marked
}

test "one mention can't be given a mother twice, even the same one" {
  var archive = Archive()
  ids = add_names(edit archive, ["Guðrún", "Guðrún", "Jón"])
  archive.merge(ids[0], ids[1], hunch)
  archive.add_tie(ids[0], :mother, ids[2], phrase)
  expect archive.add_tie(ids[1], :mother, ids[2], phrase) fails Refusal.already_marked
}

test "a merger overrules a decision to keep two people apart" {
  var archive = Archive()
  jons = add_names(edit archive, ["Jón", "Jón", "Jón"])
  archive.keep_apart(jons[0], jons[1])
  archive.keep_apart(jons[0], jons[2])
  archive.merge(jons[0], jons[1], hunch)
  expect archive.records.distinctions.map(pair => pair.second) == [jons[2]]
}

test "saved records that break a rule aren't opened" {
  var archive = Archive()
  (father, son) = add_pair(edit archive, "Jón", :father, "Jón")
  expect Archive.open(archive.records) is not none
  looped = Merger { id: 9, first: father, second: son, grounds: hunch }
  expect Archive.open(Records { ..archive.records, mergers: [looped] }) is none
  expect Archive.open(Records { mergers: [Merger { ..looped, grounds: [] }] }) is none
}
