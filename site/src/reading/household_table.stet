// Checks a household's rows as the historian has left them, and says what saving them would add.
import unicode
import ../rules/household { Bond, Household, Member }
import ../rules/records { Age, Id }
import ./household_rows { Row }
import ./kin { role_of }

// Why a relation is incomplete.
pub table Gap | hint: Str {
  nobody      | "Choose whose relative this is, or clear the relation."
  left_out    | "That row is left out."
  parent      | "Mother or father? Give that person's sex first."
}

pub fn relation_gap(row: Row, rows: [Row]) -> Gap? {
  kin = try row.kin
  if row.owners.is_empty() { return :nobody }
  if row.owners.any(at => not rows[at].is_included) { return :left_out }
  if row.owners.any(at => role_of(kin, rows[at].sex) is none) { return :parent }
  none
}

pub fn has_wrong_age(row: Row) -> Bool { typed(row.age) is not none and age_of(row) is none }

pub fn lacks_name(row: Row) -> Bool { row.marked is none and typed(row.label) is none }

pub fn is_incomplete(row: Row, rows: [Row]) -> Bool {
  row.is_included and (lacks_name(row) or has_wrong_age(row) or relation_gap(row, rows) is not none)
}

fn age_of(row: Row) -> Age? { Age.of(try unicode.trim(row.age).to_int()) }

fn typed(field: Str) -> Text? {
  text = unicode.trim(field)
  if text.is_empty() { none } else { text }
}

// It's none until every row that isn't left out is complete.
pub fn household_of(extract: Id, farm: Str, rows: [Row]) -> Household? {
  if rows.any(it => is_incomplete(it, rows)) { return none }
  included = rows.filter(it => it.is_included)
  members = included.map(row => Member {
    name: row.name,
    label: unicode.words(row.label).join(" "),
    sex: row.sex,
    age: age_of(row),
  })

  var bonds = List<Bond>()
  for own, row in included {
    kin = row.kin else continue
    for at in row.owners {
      (role, is_owners) = role_of(kin, rows[at].sex) else panic("the relation has no gap")
      owner = rows[..at].count(it => it.is_included)
      (relative, subject) = if is_owners { (owner, own) } else { (own, owner) }
      bonds.push(Bond { relative, role, subject, phrase: row.phrase else row.name })
    }
  }

  Household { extract, farm: typed(farm), members, bonds }
}
