import ./fixtures { add_names, add_pair, hunch }
import ./loading { is_whole }

const phrase = Span { start: 0, end: 1 }

test "namesakes stay apart until they're merged on some other ground" {
  var archive = Archive()
  jons = add_names(edit archive, ["Jón Jónsson", "Jón Jónsson"])
  expect archive.merge(jons[0], jons[1], []) fails Refusal.name_alone
  expect not archive.people.are_one(jons[0], jons[1])
  archive.merge(jons[0], jons[1], hunch)
  expect archive.people.are_one(jons[0], jons[1])
  expect archive.merge(jons[1], jons[0], hunch) fails Refusal.already_one
}

test "a grandson can't be merged with his grandfather" {
  var archive = Archive()
  (old_jon, young_einar) = add_pair(edit archive, "Jón", :father, "Einar")
  (grown_einar, young_jon) = add_pair(edit archive, "Einar", :father, "Jón")
  archive.merge(young_einar, grown_einar, hunch)
  expect archive.merge(old_jon, young_jon, hunch) fails Refusal.impossible(:own_ancestor(_))
  expect archive.records.mergers.size == 1
}

test "two sons can be merged only once their mothers have been" {
  var archive = Archive()
  (mother, son) = add_pair(edit archive, "Guðrún", :mother, "Jón")
  (other_mother, other_son) = add_pair(edit archive, "Guðrún", :mother, "Jón")
  expect archive.merge(son, other_son, hunch) fails Refusal.impossible(:two_mothers(_, _))
  archive.merge(mother, other_mother, hunch)
  archive.merge(son, other_son, hunch)
}

test "a tie that exposes an earlier merger is refused" {
  var archive = Archive()
  (_, son) = add_pair(edit archive, "Guðrún", :mother, "Jón")
  later = add_names(edit archive, ["Þóra", "Jón"])
  archive.merge(son, later[1], hunch)
  expect archive.add_tie(later[0], :mother, later[1], phrase) fails Refusal.impossible(_)
  archive.add_tie(later[0], :foster_parent, later[1], phrase)
  expect archive.add_tie(later[0], :foster_parent, later[1], phrase) fails Refusal.already_marked
}

test "a tie joins two mentions of one extract, and is saved as it was given" {
  var archive = Archive()
  ids = add_names(edit archive, ["Þóra", "Jón"])
  elsewhere = add_names(edit archive, ["Ari"])[0]
  expect archive.add_tie(elsewhere, :father, ids[1], phrase) fails Refusal.missing
  expect archive.add_tie(ids[1], :spouse, ids[1], phrase) fails Refusal.already_one
  archive.add_tie(ids[0], :mother, ids[1], phrase)
  expect archive.records.ties
    == [Tie { id: 6, relative: ids[0], role: :mother, subject: ids[1], phrase }]
}

test "one mention can't be given a mother twice, even the same one" {
  var archive = Archive()
  ids = add_names(edit archive, ["Guðrún", "Guðrún", "Jón"])
  archive.merge(ids[0], ids[1], hunch)
  archive.add_tie(ids[0], :mother, ids[2], phrase)
  expect archive.add_tie(ids[1], :mother, ids[2], phrase) fails Refusal.already_marked
}

test "a merger overrules a decision to keep two people apart" {
  var archive = Archive()
  jons = add_names(edit archive, ["Jón", "Jón", "Jón"])
  archive.keep_apart(jons[0], jons[1])
  archive.keep_apart(jons[0], jons[2])
  archive.merge(jons[0], jons[1], hunch)
  expect archive.records.distinctions.map(pair => pair.second) == [jons[2]]
}

test "no words are marked twice, and no statement is made twice or of nobody" {
  var archive = Archive()
  jon = add_names(edit archive, ["Jón"])[0]
  expect archive.mark(1, phrase, :name, "J", :male) fails Refusal.already_marked
  expect archive.mark(9, phrase, :name, "J", :male) fails Refusal.missing
  archive.add_fact(jon, :aged(40))
  expect archive.add_fact(jon, :aged(40)) fails Refusal.already_marked
  expect archive.add_fact(9, :aged(40)) fails Refusal.missing
}

test "saved records that break a rule aren't opened" {
  var archive = Archive()
  (father, son) = add_pair(edit archive, "Jón", :father, "Jón")
  expect Archive.open(archive.records) is not none
  looped = Merger { id: 9, first: father, second: son, grounds: hunch }
  expect Archive.open(Records { ..archive.records, mergers: [looped] }) is none
  expect Archive.open(Records { mergers: [Merger { ..looped, grounds: [] }] }) is none
}

test "a split returns each statement to its own mention" {
  var archive = Archive()
  (father, _) = add_pair(edit archive, "Jón", :father, "Einar")
  buried = add_names(edit archive, ["Jón"])[0]
  archive.add_fact(father, :aged(40))
  archive.add_fact(buried, :died(1784))
  archive.merge(father, buried, hunch)
  expect archive.facts_of(father).size == 2

  archive.split(father)
  expect archive.facts_of(father).map(fact => fact.detail) == [Detail.aged(40)]
  expect archive.facts_of(buried).map(fact => fact.detail) == [Detail.died(1784)]
  expect archive.ties_of(father).size == 1 and archive.ties_of(buried).is_empty()
}

test "splitting a mother also undoes the merger of her son that rested on it, and no other" {
  var archive = Archive()
  (mother, son) = add_pair(edit archive, "Guðrún", :mother, "Jón")
  (other_mother, other_son) = add_pair(edit archive, "Guðrún", :mother, "Jón")
  buried = add_names(edit archive, ["Jón"])[0]
  archive.merge(mother, other_mother, hunch)
  archive.merge(son, other_son, hunch)
  archive.merge(other_son, buried, hunch)

  archive.split(mother)
  expect not archive.people.are_one(son, other_son)
  expect archive.people.are_one(other_son, buried)
}

test "a split leaves a merger that only clashed with one that it had to undo" {
  var archive = Archive()
  buried = add_names(edit archive, ["Jón"])[0]
  (mother, son) = add_pair(edit archive, "Guðrún", :mother, "Jón")
  (same_mother, same_son) = add_pair(edit archive, "Guðrún", :mother, "Jón")
  (wrong_mother, wrong_son) = add_pair(edit archive, "Guðrún", :mother, "Jón")
  archive.merge(mother, same_mother, hunch)
  archive.merge(mother, wrong_mother, hunch)
  for jon in [same_son, wrong_son, son] { archive.merge(buried, jon, hunch) }

  archive.detach(wrong_mother)
  expect not archive.people.are_one(buried, wrong_son)
  expect archive.people.are_one(buried, son) and archive.people.are_one(buried, same_son)
  expect is_whole(archive.records)
}

test "a name that's taken out keeps its pronoun, and no longer holds others together" {
  var archive = Archive()
  ids = add_names(edit archive, ["Jón", "his"])
  archive.relabel(ids[1], :pronoun, "his", :male)
  others = add_names(edit archive, ["Jón", "Jón"])
  for other in [ids[1], others[0], others[1]] { archive.merge(ids[0], other, hunch) }

  archive.detach(ids[0])
  expect archive.records.mergers.map(merger => merger.second) == [ids[1]]
  archive.detach(ids[1])
  expect archive.records.mergers.is_empty()
}

test "two rows of a household aren't merged, directly or through another mention" {
  var archive = Archive()
  jons = add_names(edit archive, ["Jón", "Jón", "Jón"])
  buried = add_names(edit archive, ["Jón"])[0]
  archive.list_household(1, jons[..2])
  rows = TwoRows {
    one: Listing { mention: jons[0], extract: 1 },
    other: Listing { mention: jons[1], extract: 1 },
  }

  expect archive.merge(jons[0], jons[1], hunch) fails Refusal.listed_separately(_)
  archive.merge(buried, jons[0], hunch)
  expect archive.test_households(buried, jons[1]) == rows
  expect archive.merge(buried, jons[1], hunch) fails Refusal.listed_separately(_)

  // The third is in the extract, but not on the list.
  archive.merge(jons[2], jons[1], hunch)
  expect archive.list_household(1, jons) fails Refusal.listed_separately(_)
  archive.split(jons[0])
  expect archive.records.listed_in(1) == jons[..2]
}

test "someone can be in two households, and unmarking or deleting takes them off a list" {
  var archive = Archive()
  (first, second) =
    (add_names(edit archive, ["Jón", "Ari"]), add_names(edit archive, ["Jón", "Una"]))
  archive.list_household(4, second)
  archive.list_household(1, first)
  archive.merge(first[0], second[0], hunch)
  archive.remove_mentions([first[0]])
  expect archive.records.listed_in(1) == [first[1]] and archive.records.listed_in(4) == second
  archive.remove_extract(4)
  expect archive.records.listings.size == 1 and is_whole(archive.records)
}

type Few = Int where 0 <= it < 8

type Step =
  | merge(Few, Few)
  | tie(Few, Role, Few)
  | mother(Few, Few)
  | split(Few)
  | detach(Few)
  | unmark(Few)
  | unmerge(Few)
  | untie(Few)
  | keep_apart(Few, Few)
  | state(Few)
  | list(Few, Few, Few)

fn take_step(edit archive: Archive, step: Step, ids: [Id]) {
  match step {
    :merge(first, second) => archive.merge(ids[first], ids[second], hunch)
    :tie(relative, role, subject) => archive.add_tie(ids[relative], role, ids[subject], phrase)
    :mother(relative, subject) => archive.add_tie(ids[relative], :mother, ids[subject], phrase)
    :split(one) => archive.split(archive.people.of(ids[one]))
    :detach(one) => archive.detach(ids[one])
    :unmark(one) => archive.remove_mentions([ids[one]])
    :unmerge(at) => archive.unmerge(archive.records.mergers.get(at)?.id else 0)
    :untie(at) => archive.remove_tie(archive.records.ties.get(at)?.id else 0)
    :keep_apart(first, second) => archive.keep_apart(ids[first], ids[second])
    :state(one) => archive.add_fact(ids[one], :aged(40))
    :list(one, two, three) => archive.list_household(
      1,
      archive.records.mentions
        .map(it => it.id)
        .filter(id => [ids[one], ids[two], ids[three]].has(id)),
    )
  }
}

test "whatever is done, a split goes through and the records can be opened again" (
  steps: List<Step>,
) {
  // It starts with a mother and son who are each merged, since random steps seldom get there.
  var archive = Archive()
  ids = add_names(edit archive, ["a", "b", "c", "d", "e", "f", "g", "h"])
  start: List<Step> = [:mother(0, 1), :mother(2, 3), :merge(0, 2), :merge(1, 3)]
  for step in start + steps {
    take_step(edit archive, step, ids) catch _ {}
    expect is_whole(archive.records)
    expect archive.records.distinctions.all(it => not archive.people.are_one(it.first, it.second))
    listed = archive.records.listed_in(1)
    expect Set.of(listed.map(id => archive.people.of(id))).size == listed.size
    reopened = Archive.open(archive.records) else panic("the records broke a rule")
    expect ids.all(id => reopened.people.of(id) == archive.people.of(id))
  }
}
