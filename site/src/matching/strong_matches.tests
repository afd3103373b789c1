import ../rules/records { Detail, Span, Year }
import ../sample/people_fixtures { add_person }
import ../sample/scribe { Scribe }
import ./comparison { Verdict, compare }
import ./profile { build_profiles }
import ./survey { survey_of }

// Any two namesakes who have these are a strong match.
const lifetime: List<Detail> = [:born(1780), :died(1840)]

fn add_dated(edit scribe: Scribe, name: Str) -> Id { add_person(edit scribe, name, 1840, lifetime) }

fn press(edit scribe: Scribe) -> List<TwoMentions> {
  survey = survey_of(scribe.archive)
  merge_strong_matches(edit scribe.archive, survey)
}

fn with_rivals(survey: Survey) -> List<(Id, Id)> {
  find_matches_with_rivals(survey).keys().map(it => (it.one, it.other))
}

fn merged(scribe: Scribe) -> List<(Id, Id)> {
  scribe.archive.records.mergers.map(it => (it.first, it.second))
}

fn verdict_on(archive: Archive, first: Id, second: Id) -> Verdict {
  profiles = build_profiles(archive)
  compare(profiles[archive.people.of(first)], profiles[archive.people.of(second)], profiles).verdict
}

test "three strong matches of one man need two mergers, and a weaker match gets none" {
  var scribe = Scribe {}
  jons = [1, 2, 3].map(_ => add_dated(edit scribe, "Jón"))
  _ = add_person(edit scribe, "Jón", 1800, [:born(1780)])
  survey = survey_of(scribe.archive)
  expect strong_matches(survey, find_matches_with_rivals(survey)).size == 3
  expect press(edit scribe).is_empty()
  expect merged(scribe) == [(jons[0], jons[1]), (jons[0], jons[2])]
}

test "a pair that's weaker by its turn is still merged, on the clues that it had" {
  var scribe = Scribe {}
  years: List<Year> = [1780, 1782, 1784]
  jons = years.map(year => add_person(edit scribe, "Jón", 1840, [:born(year), :died(1840)]))
  expect press(edit scribe).is_empty()
  expect merged(scribe) == [(jons[0], jons[1]), (jons[1], jons[2])]
  expect scribe.archive.records.mergers[1].grounds.map(it => it.text)
    == ["Their years of birth agree: 1782 and 1784.", "Both died in 1840."]
}

fn born_in(year: Year) -> List<Detail> { [:born(year), :died(1840)] }

// Adds two Jóns, born in 1780 and this year, who compare with this verdict.
fn add_ruled_out(edit scribe: Scribe, verdict: Verdict, born: Year) -> (Id, Id) {
  second = if verdict == :doubtful { "Jón Einarsson" } else { "Jón Pálsson" }
  scribe.paste("Census", 1840, "Jón Pálsson, {second}, Una, Helga, Páll")
  (one, other) = (scribe.mark("Jón Pálsson", lifetime), scribe.mark(second, born_in(born)))
  (una, helga, pall) = (scribe.mark("Una"), scribe.mark("Helga"), scribe.mark("Páll"))
  match verdict {
    :listed_separately => scribe.archive.list_household(scribe.extract, [one, other])
    :kept_apart => scribe.archive.keep_apart(other, one)
    :two_mothers => {
      scribe.link("Una", una, :mother, one)
      scribe.link("Helga", helga, :mother, other)
    }
    :own_ancestor => {
      scribe.link("Páll", pall, :father, other)
      scribe.link("Páll", pall, :son, one)
    }
    else => {}
  }

  (one, other)
}

const ruling_out: List<Verdict> = [
  :listed_separately, :kept_apart, :doubtful, :two_mothers, :own_ancestor,
]

test "two matches are rivals if the other two are refused, kept apart or doubtful" {
  verdict = each(ruling_out)
  var scribe = Scribe {}
  plain = add_dated(edit scribe, "Jón")
  (one, other) = add_ruled_out(edit scribe, verdict, 1780)
  expect verdict_on(scribe.archive, one, other) == verdict
  expect with_rivals(survey_of(scribe.archive)).sorted() == [(plain, one), (plain, other)]
  expect press(edit scribe).is_empty() and merged(scribe).is_empty()
}

test "a merger is left if it would settle a match that has a rival" {
  var scribe = Scribe {}
  (one, _) = add_ruled_out(edit scribe, :listed_separately, 1782)

  // The first of these matches both brothers, and the second just him and the elder.
  between = add_person(edit scribe, "Jón", 1840, born_in(1781))
  third = add_person(edit scribe, "Jón", 1840, born_in(1779))
  expect press(edit scribe) == [TwoMentions { first: between, second: third }]
    and merged(scribe) == [(one, third)]
}

test "a pair is left if an earlier merger has ruled it out, and later pairs are still merged" {
  verdict = each(ruling_out)
  var scribe = Scribe {}
  (one, other) = add_ruled_out(edit scribe, verdict, 1785)

  // Each of these matches the other, and just one of those two, so no match has a rival.
  earlier = add_person(edit scribe, "Jón", 1840, born_in(1782))
  later = add_person(edit scribe, "Jón", 1840, born_in(1783))
  aris = [1, 2].map(_ => add_dated(edit scribe, "Ari"))
  decisions = copy scribe.archive.records.distinctions
  expect press(edit scribe) == [TwoMentions { first: earlier, second: later }]
  expect merged(scribe) == [(one, earlier), (other, later), (aris[0], aris[1])]
  expect verdict_on(scribe.archive, earlier, later) == verdict
  expect scribe.archive.records.distinctions == decisions
}

test "a pair that waited on its mothers is a match again once they're merged" {
  var scribe = Scribe {}
  plain = add_dated(edit scribe, "Jón")
  sons = [1, 2].map(_ => {
    scribe.paste("Census", 1840, "Jón, Una")
    son = scribe.mark("Jón", lifetime)

    // The mothers have weaker clues than the sons, so their turn comes later.
    mother = scribe.mark("Una", [:born(1750), :lived_at("Hóll")])
    scribe.link("Una", mother, :mother, son)
    son
  })

  left = press(edit scribe)
  expect left == [TwoMentions { first: plain, second: sons[1] }]
    and verdict_on(scribe.archive, plain, sons[1]) == :strong
  expect still_left(left, scribe.archive, build_profiles(scribe.archive)).is_empty()
}

table Called | words: Str {
  jon        | "Jón"
  palsson    | "Jón Pálsson"
  einarsson  | "Jón Einarsson"
  una        | "Una"
}

type Few = Int where 0 <= it < 8
type Listed = List<(Called, Few)> where 4 <= it.size <= 8
type Decision = keep_apart | list | father | mother | spouse
type Decisions = List<(Decision, Few, Few)> where it.size <= 5

// Most of these namesakes are strong matches, until the decisions set them against each other.
fn crowded_farm(listed: Listed, decisions: Decisions) -> Scribe {
  var scribe = Scribe {}, ids = List<Id>()
  scribe.paste("Census", 1840, listed.map(it => it.0.words).join(", "))
  for (called, years) in listed {
    born: Year = years + (if called == :una { 1760 } else { 1780 })
    ids.push(scribe.mark(called.words, [:born(born), :died(1840)]))
  }

  for (decision, one, other) in decisions {
    (first, second) = (ids[one % ids.size], ids[other % ids.size])
    match decision {
      :keep_apart => scribe.archive.keep_apart(first, second)
      :list =>
        scribe.archive.list_household(scribe.extract, ids.filter(it => it == first or it == second))
      :father => scribe.archive.add_tie(first, :father, second, Span { start: 0, end: 1 })
      :mother => scribe.archive.add_tie(first, :mother, second, Span { start: 0, end: 1 })
      :spouse => scribe.archive.add_tie(first, :spouse, second, Span { start: 0, end: 1 })
    } catch _ {}
  }

  scribe
}

// The cards that share a person with this one, where the other two are refused, kept apart or
// doubtful.
fn rivals_of(card: Comparison, cards: [Comparison], archive: Archive) -> List<Comparison> {
  cards.filter(rival => {
    people = [card.one, card.other, rival.one, rival.other]
    [own, theirs] = people.filter(id => people.count(it => it == id) == 1) else return false
    verdict_on(archive, own, theirs) is :listed_separately | :own_ancestor | :two_mothers
      | :kept_apart | :doubtful
  })
}

test "a press does what comparing each strong match with no rival in turn would allow" (
  listed: Listed,
  decisions: Decisions,
) {
  var scribe = crowded_farm(listed, decisions)
  var by_hand = copy scribe.archive, left = List<TwoMentions>()
  shown = survey_of(by_hand)
  cards = shown.matches.filter(it => it.verdict == :strong)
  held = cards.filter(card => {
    rivals_of(card, cards, scribe.archive).any(it => it.rank() <= card.rank())
  })

  expect with_rivals(shown) == held.map(it => (it.one, it.other))
  for card in cards {
    if held.has(card) or by_hand.people.are_one(card.one, card.other) { continue }
    joined = by_hand.people.supposing(card.one, card.other)
    if verdict_on(by_hand, card.one, card.other) is :strong | :fair | :weak | :name_only
        and not held.any(it => joined.are_one(it.one, it.other)) {
      by_hand.merge(card.one, card.other, card.grounds("", shown.profiles))
    } else {
      left.push(TwoMentions { first: card.one, second: card.other })
    }
  }

  expect press(edit scribe) == left
  expect scribe.archive.records == by_hand.records
}

test "whatever the order of the records, a press picks neither of two equal rivals" (
  listed: Listed,
  decisions: Decisions,
) {
  var scribe = crowded_farm(listed, decisions)
  before = copy scribe.archive
  cards = survey_of(before).matches.filter(it => it.verdict == :strong)
  _ = press(edit scribe)
  for card in cards {
    if rivals_of(card, cards, before).any(it => it.rank() == card.rank()) {
      expect not scribe.archive.people.are_one(card.one, card.other)
    }
  }
}

test "the profiles around a pair are whole, and give the same doubts as everyone's do" (
  listed: Listed,
  decisions: Decisions,
) {
  var scribe = crowded_farm(listed, decisions)
  _ = press(edit scribe)
  everyone = build_profiles(scribe.archive)
  for _, one in everyone {
    for _, other in everyone {
      around = profiles_around(scribe.archive, one.id, other.id)
      expect around.all((id, profile) => profile == everyone[id])
      expect find_doubts(one, other, around) == find_doubts(one, other, everyone)
    }
  }
}
