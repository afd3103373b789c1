// Makes the rows of a household's table, as a start for the historian to correct.
import ../rules/archive { Archive }
import ../rules/records { Extract, Id, Sex, Span }
import ./census_line { first_age, whose }
import ./kin { Kin, kin_of_phrase }
import ./layout { mentions_in, unmarked_names }
import ./names { standard_name }
import ./spotting { spot_kin_phrases }
import ./words { whole_lines, words_at }

pub data Row {
  line: Span,
  name: Span,
  // The line's first kin phrase.
  phrase: Span? = none,
  // It's none until the name is marked.
  mention: Id? = none,
  is_included: Bool = true,
  label: Text,
  sex: Sex,
  // As it's typed.
  age: Text = "",
  // This person is the `kin` of the rows at the places in `owners`.
  kin: Kin? = none,
  owners: List<Size> = [],
}

pub fn read_rows(archive: Archive, extract: Extract) -> List<Row> {
  phrases = spot_kin_phrases(extract.text)
  var rows = find_rows(archive, extract)
  for at in 0..rows.size {
    line = rows[at].line
    rows[at].phrase = phrases.first_where(it => line.start < it.end <= line.end)
    rows[at] = guessed(rows, at, extract.text)
  }

  rows
}

// A row for the first name on each line.
fn find_rows(archive: Archive, extract: Extract) -> List<Row> {
  text = extract.text
  marked = mentions_in(archive.records, extract.id).filter(it => it.form == :name).map(it => {
    Row {
      line: whole_lines(text, it.span),
      name: it.span,
      mention: it.id,
      label: it.label,
      sex: it.sex,
    }
  })

  dotted = unmarked_names(archive.records, extract).map(name => {
    (label, sex) = standard_name(words_at(text, name))
    Row { line: whole_lines(text, name), name, label, sex }
  })

  var rows = List<Row>()
  for row in (marked + dotted).sorted_by(it => it.name.start) {
    if rows.last()?.line.start != row.line.start { rows.push(row) }
  }

  rows
}

// The row at `at` with its guesses. Those above it have theirs already.
fn guessed(rows: [Row], at: Size, text: Str) -> Row {
  var row = rows[at]
  if first_age(text[row.name.end..row.line.end]) is some(age) { row.age = "{age}" }

  phrase = row.phrase else return row
  kin = kin_of_phrase(words_at(text, phrase)) else panic("it was spotted by its kin word")

  // The "foster" of a phrase may be on the line before.
  within = Span {
    start: max(phrase.start, row.line.start) - row.line.start,
    end: phrase.end - row.line.start,
  }

  row.kin = kin
  row.owners = match whose(words_at(text, row.line), within) {
    some(:head) => if at > 0 { [0] } else { [] }
    some(:nearest(sex)) => nearest(rows[..at], sex, passes_children: kin is not :wife | :husband)
    some(:couple) => nearest_couple(rows[..at])
    none => []
  }

  row
}

fn nearest(above: [Row], sex: Sex, passes_children: Bool = true) -> List<Size> {
  [
    above.find_last_where(it => it.sex == sex and not (passes_children and it.is_child()))
      else return [],
  ]
}

fn Row.is_child(self) -> Bool { @kin is some(:son | :daughter | :child | :foster_child) }

fn nearest_couple(above: [Row]) -> List<Size> {
  for at, row in reverse above {
    if row.kin is some(:wife | :husband) and row.owners.last() is some(spouse) {
      return [spouse, at]
    }
  }

  []
}
