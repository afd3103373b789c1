// Weighs the clues and the doubts about two people, and says what a merger of them could rest on.
import ../reading/spellings { spelling_key }
import ../reading/words { find_words, words_at }
import ../rules/people { TwoPeople }
import ../rules/records { Ground, Id }
import ./clues { Clue, find_clues }
import ./doubts { Doubt, could_be_one, find_doubts, is_long_before }
import ./profile { Profile, Profiles }

// From the likeliest to the least. Those that are open could still turn out to be one person.
pub table Verdict   | label: Str                   | is_open: Bool {
  strong            | "Strong match"               | true
  fair              | "Fair match"                 | true
  weak              | "Weak match"                 | true
  mothers_first     | "Settle the mothers first"   | true
  name_only         | "No evidence yet"            | true
  doubtful          | "Doubtful"                   | false
  kept_apart        | "Kept apart"                 | false
  listed_separately | "Refused: listed separately" | false
  own_ancestor      | "Refused: own ancestor"      | false
  two_mothers       | "Refused: two mothers"       | false
}

pub fn Verdict.is_match(self) -> Bool { self is :strong | :fair | :weak }

pub fn Verdict.is_refused(self) -> Bool {
  self is :mothers_first | :listed_separately | :own_ancestor | :two_mothers
}

pub data Comparison {
  one: Id,
  other: Id,
  clues: List<Clue>,
  doubts: List<Doubt>,
  // The historian's decision that they're different people.
  distinction: Id?,
  verdict: Verdict,
}

pub fn compare(one: Profile, other: Profile, profiles: Profiles) -> Comparison {
  // A match is never suggested without a clue, and a name isn't one.
  claim if result.verdict.is_match() { result.clues.size > 0 and result.doubts.is_empty() }

  // Two people who are recorded more than a lifetime apart are doubtful at best.
  claim if is_long_before(one, other) or is_long_before(other, one) { not result.verdict.is_open }

  // Two rows of one household get that verdict ahead of any other.
  claim (result.verdict == :listed_separately)
    == (one.id != other.id and any extract in one.households { other.households.has(extract) })

  clues = find_clues(one, other, profiles)
  doubts = find_doubts(one, other, profiles)
  distinction = one.kept_from.first_where(it => it.person == other.id)?.distinction
  mothers = different_mothers(one, other)

  verdict: Verdict = if one.is_listed_with(other) {
    :listed_separately
  } else if are_in_one_line(one, other, profiles) {
    :own_ancestor
  } else if mothers is some((first, second))
      and not could_be_one(profiles[first], profiles[second]) {
    :two_mothers
  } else if distinction is not none {
    :kept_apart
  } else if not doubts.is_empty() {
    if mothers is none { :doubtful } else { :two_mothers }
  } else if mothers is not none {
    :mothers_first
  } else {
    strength(clues)
  }

  Comparison { one: one.id, other: other.id, clues, doubts, distinction, verdict }
}

pub fn Comparison.people(self) -> TwoPeople { TwoPeople { one: @one, other: @other } }

pub fn Comparison.weight(self) -> Int { @clues.sum(clue => clue.weight()) }

// A key that sorts the likeliest first.
pub fn Comparison.rank(self) -> (Int, Int) { (Int(@verdict), -@weight()) }

fn strength(clues: [Clue]) -> Verdict {
  if clues.is_empty() { return :name_only }
  weight = clues.sum(clue => clue.weight())
  if weight >= 5 { :strong } else if weight >= 3 { :fair } else { :weak }
}

// The archive has the last word on a merger. This and `different_mothers` only foresee its answer,
// quickly enough to try every pair of namesakes.
pub fn are_in_one_line(one: Profile, other: Profile, profiles: Profiles) -> Bool {
  descends_from(one, other, profiles) or descends_from(other, one, profiles)
}

fn descends_from(one: Profile, elder: Profile, profiles: Profiles) -> Bool {
  var line: List<Id> = [one.id], at = 0
  while line.get(at) is some(id) {
    for relative in profiles[id].relatives {
      if relative.relation is not :father | :mother { continue }
      if relative.person == elder.id { return true }
      if not line.has(relative.person) { line.push(relative.person) }
    }

    at += 1
  }

  false
}

fn different_mothers(one: Profile, other: Profile) -> (Id, Id)? {
  first = try one.relatives.first_where(it => it.relation == :mother)
  second = try other.relatives.first_where(it => it.relation == :mother)
  if first.person == second.person { none } else { (first.person, second.person) }
}

// Without a clue, or against a doubt, the historian has to give a reason of her own.
pub fn Comparison.needs_reason(self) -> Bool { not @verdict.is_match() }

// The grounds for a merger. There are none if it needs a reason and hasn't been given one.
pub fn Comparison.grounds(self, reason: Str, profiles: Profiles) -> List<Ground> {
  claim if @clues.is_empty() {
    every ground in result { ground.basis == :judgment and ground.text == reason.trim() }
  }

  has_reason = says_more_than_name(reason, profiles[@one], profiles[@other])
  if @needs_reason() and not has_reason { return [] }
  var grounds = @clues.map(clue => clue.ground(profiles))
  if has_reason {
    grounds.push(Ground { basis: :judgment, text: reason.trim() })
  }

  grounds
}

const words_about_names = """
  a alike also and are as because both called equal exactly first full given has have identical is
  it last match matches name named names namesake namesakes patronymic patronymics s same share
  shared surname surnames the their they
  alnafna alnafnar alnafni alnöfnur bæði báðar báðir eins er eru föðurnafn heita heitir nafn nafnar
  nafni nafnið nöfn nöfnur og sama sömu þau þeir þær
  """

fn says_more_than_name(reason: Str, one: Profile, other: Profile) -> Bool {
  idle =
    "{words_about_names} {one.name()} {other.name()}".words().list().map(word => spelling_key(word))
  find_words(reason).map(span => words_at(reason, span)).any(word => {
    not idle.has(spelling_key(word)) and not one.is_called(word) and not other.is_called(word)
  })
}
