// Checks a household's rows as the historian has left them, and says what saving them would add.
import unicode
import ../rules/household { Bond, Household, Member }
import ../rules/records { Age, Id }
import ./household_rows { Row }
import ./kin { role_of }

// Why a relation is incomplete.
pub table Gap | hint: Str {
  nobody      | "Choose whose relative this is, or clear the relation."
  left_out    | "That row is left out."
  parent      | "Mother or father? Give that person's sex first."
}

pub fn relation_gap(row: Row, rows: [Row]) -> Gap? {
  kin = try row.kin
  if row.owners.is_empty() { return :nobody }
  if row.owners.any(at => not rows[at].is_included) { return :left_out }
  if row.owners.any(at => role_of(kin, rows[at].sex) is none) { return :parent }
  none
}

pub fn has_wrong_age(row: Row) -> Bool { typed(row.age) is not none and age_of(row) is none }

pub fn lacks_name(row: Row) -> Bool { row.marked is none and typed(row.label) is none }

pub fn is_incomplete(row: Row, rows: [Row]) -> Bool {
  row.is_included and (lacks_name(row) or has_wrong_age(row) or relation_gap(row, rows) is not none)
}

fn age_of(row: Row) -> Age? { Age.of(try unicode.trim(row.age).to_int()) }

fn typed(field: Str) -> Text? {
  text = unicode.trim(field)
  if text.is_empty() { none } else { text }
}

// It's none until every row that isn't left out is complete.
pub fn household_of(extract: Id, farm: Str, rows: [Row]) -> Household? {
  // The members are just the rows that aren't left out, with the sex and age that they show.
  spec shown = rows.filter(it => it.is_included)
  claim if result is some(it) {
    it.members.map(member => (member.name, member.sex, member.age))
      == shown.map(row => (row.name, row.sex, age_of(row)))
  }

  // The bonds are just the relations that those rows show, one for each row in "of".
  claim if result is some(it) { are_shown(it.bonds, it.members, rows) }
  claim if result is some(it) {
    every row in shown {
      row.kin is none or has_bonds(row, row.owners, it.bonds, it.members, rows)
    }
  }

  claim if result is some(it) {
    it.bonds.size == shown.sum(row => if row.kin is none { 0 } else { row.owners.size })
  }

  if rows.any(it => is_incomplete(it, rows)) { return none }
  included = rows.filter(it => it.is_included)
  members = included.map(row => Member {
    name: row.name,
    label: unicode.words(row.label).join(" "),
    sex: row.sex,
    age: age_of(row),
  })

  var bonds = List<Bond>()
  for own, row in included {
    invariant every done in included[..own] {
      done.kin is none or has_bonds(done, done.owners, bonds, members, rows)
    }

    kin = row.kin else continue
    for turn, at in row.owners {
      invariant has_bonds(row, row.owners[..turn], bonds, members, rows)

      (role, is_owners) = role_of(kin, rows[at].sex) else panic("the relation has no gap")
      owner = included.find_where(it => it.name == rows[at].name) else panic("it isn't left out")
      (relative, subject) = if is_owners { (owner, own) } else { (own, owner) }
      bonds.push(Bond { relative, role, subject, phrase: row.phrase else row.name })
    }
  }

  Household { extract, farm: typed(farm), members, bonds }
}

spec fn are_shown(bonds: [Bond], members: [Member], rows: [Row]) -> Bool {
  every bond in bonds {
    any row in rows {
      row.is_included
        and any at in row.owners { at < rows.size and relates(bond, members, row, rows[at]) }
    }
  }
}

spec fn has_bonds(row: Row, owners: [Size], bonds: [Bond], members: [Member], rows: [Row]) -> Bool {
  every at in owners {
    at < rows.size and any bond in bonds { relates(bond, members, row, rows[at]) }
  }
}

// The bond says that a row's person is the relative that it shows, of this owner.
spec fn relates(bond: Bond, members: [Member], row: Row, owner: Row) -> Bool {
  ends = (members.get(bond.relative)?.name, members.get(bond.subject)?.name)
  row.kin is some(kin)
    and role_of(kin, owner.sex) is some((role, is_owners))
    and bond.role == role
    and ends
      == if is_owners {
        (some(owner.name), some(row.name))
      } else {
        (some(row.name), some(owner.name))
      }
}
