import ../rules/household { save_household }
import ../rules/loading { is_whole }
import ../rules/records { Extract, Role }
import ./extract_correction { correct_and_agree }
import ./household_rows { pasted, rows_of }
import ./kin { Kin }
import ./quoting { quote_tie }
import ./words { words_at }

const census = "Oddur Oddsson, prestur / Jón, 40 / Una, kona hans / Þóra / Ari, sonur þeirra, 5"

fn gaps_after(change: fn(edit List<Row>)) -> List<Gap> {
  var rows = rows_of(pasted(census))
  rows[3].sex = :unknown
  change(edit rows)
  gaps = rows.filter(it => it.is_included).filter_map(it => relation_gap(it, rows))
  expect (household_of(1, "", rows) is none) == not gaps.is_empty()
  gaps
}

test "a relation needs rows that aren't left out, and a parent's sex" {
  expect gaps_after(rows => rows[0].is_included = false).is_empty()
  expect gaps_after(rows => rows[4].owners.clear()) == [Gap.nobody]
  expect gaps_after(rows => rows[1].is_included = false) == [Gap.left_out, Gap.left_out]
  expect gaps_after(rows => rows[4].owners = [3]) == [Gap.parent]
  expect gaps_after(rows => rows[2].owners = [3]).is_empty()
}

test "an age is blank or from 0 to 120, and a name isn't blank, unless the row is left out" {
  var rows = rows_of(pasted("Jón"))
  for (age, expected) in [("", none), (" ", none), ("0", some(0)), (" 120 ", some(120))] {
    rows[0].age = age
    expect household_of(1, " ", rows)?.members.map(it => it.age.map(years => Int(years)))
      == [expected]
  }

  for row in ["121", "-1", "3 vikna", "1.5"].map(age => Row { ..rows[0], age })
      + [Row { ..rows[0], label: " " }] {
    expect household_of(1, "", [row]) is none
    expect household_of(1, " ", [Row { ..row, is_included: false }])
      == Household { extract: 1, farm: none, members: [], bonds: [] }
  }
}

test "a tie quotes the whole of its row's line, with or without a kin phrase" {
  long = "who came here from over the heath in the spring after the fires"
  var scribe = pasted("Jón / Una, {long}, his wife, 30 / Ari, {long}, 5")
  var rows = rows_of(scribe)
  (rows[2].kin, rows[2].owners) = (:foster_child, [0])
  save_household(edit scribe.archive, household_of(1, "", rows) else panic("it's complete"))
  records = scribe.archive.records
  expect records.ties.map(it => quote_tie(records, it).text())
    == ["Jón\nUna, {long}, his wife, 30 …", "Jón … Ari, {long}, 5"]
}

test "a household's lines can be corrected, and its list and ties stay" {
  var scribe = pasted("Jón, 40 ára / Una, kona hans, 30 ára / Ari Pálson, 5 ára")
  var rows = rows_of(scribe)
  (rows[2].kin, rows[2].owners) = (:foster_child, [0])
  save_household(edit scribe.archive, household_of(1, "", rows) else panic("it's complete"))

  was = scribe.archive.records
  text = "1. Jón, 40\n2. Una, kona hans, 30, hjá Páli\n3. Ari Pálsson, 5"
  now = correct_and_agree(scribe.archive, Extract { ..was.extracts[0], text })
  expect now.listings == was.listings and is_whole(now)
  expect now.ties.map(it => words_at(text, it.phrase)) == ["kona hans", "Ari Pálsson"]
}

type Few = Int where 0 <= it < 5

data Choice { is_included: Bool, age: Age?, kin: Kin?, owner: Few }

// The tie that a row states, unless an earlier row has stated it from the other side.
fn expected_ties(rows: [Row], at: Size) -> List<(Role, Bool, Size?)> {
  (row, other) = (rows[at], rows[at].owners[0])
  (role, is_subject) =
    role_of(row.kin else return [], rows[other].sex) else panic("they have a sex")
  if other < at and rows[other].owners == [at] and rows[other].kin is some(kin) {
    is_mutual = role is :spouse | :sibling | :foster_sibling
    if role_of(kin, row.sex) == (role, if is_mutual { is_subject } else { not is_subject }) {
      return []
    }
  }

  [(role, is_subject, other)]
}

test "whatever is chosen, the table then shows as marked just what it showed as chosen" (
  choices: [Choice; 5],
) {
  var scribe = pasted(census)
  var rows = rows_of(scribe)
  for at, it in choices {
    is_complete = it.owner != at and choices[it.owner].is_included
    rows[at] = Row {
      ..rows[at],
      is_included: it.is_included,
      age: it.age.map(age => "{age}") else "",
      kin: if is_complete { it.kin } else { none },
      owners: [it.owner],
    }
  }

  household = household_of(1, " Hóll ", rows) else panic("it's complete")
  save_household(edit scribe.archive, household) catch refusal {
    expect refusal is :clash(_)
    return
  }

  expect is_whole(scribe.archive.records)
  saved = rows_of(scribe)
  for at, row in rows {
    expect saved[at].is_listed() == row.is_included
      and (saved[at].marked is none) != row.is_included
    marked = saved[at].marked else continue
    expect (saved[at].label, saved[at].sex) == (row.label, row.sex) and marked.homes == ["Hóll"]
    expect marked.ages == [choices[at].age].filter_map(it => it)
    expect marked.ties.map(it => (it.tie.role, it.is_subject, it.other)) == expected_ties(rows, at)
  }

  expect scribe.archive.records.ties.size == saved.sum(it => it.marked_ties().size)
}
