// Makes the rows of a household's table, as a start for the historian to correct.
import unicode
import ../rules/archive { Archive }
import ../rules/household { say_the_same }
import ../rules/records { Age, Extract, Id, Sex, Span, Tie }
import ./census_line { first_age, whose }
import ./declining { standard_name }
import ./kin { Kin, kin_of_phrase }
import ./layout { mentions_in, unmarked_names }
import ./linking { Link }
import ./spotting { spot_kin_phrases }
import ./words { whole_lines, words_at }

// One of a row's ties. `other` is the place of the other person's row, if they have one.
pub data MarkedTie { tie: Tie, is_subject: Bool, other: Size? }

// What the extract already says of a row's person, which the table can't change.
pub data Marked {
  mention: Id,
  is_listed: Bool,
  ages: List<Age>,
  homes: List<Text>,
  ties: List<MarkedTie> = [],
}

pub data Row {
  line: Span,
  key name: Span,
  // The line's first kin phrase.
  phrase: Span? = none,
  // It's none until the name is marked.
  marked: Marked? = none,
  is_included: Bool,
  label: Text,
  sex: Sex,
  // As it's typed.
  age: Text = "",
  // This person is the `kin` of the rows at the places in `owners`.
  kin: Kin? = none,
  owners: List<Size> = [],
}

pub fn Row.is_listed(self) -> Bool { @marked?.is_listed == true }

pub fn Row.marked_ages(self) -> List<Age> { @marked?.ages else [] }

pub fn Row.marked_ties(self) -> List<MarkedTie> { @marked?.ties else [] }

pub fn read_rows(archive: Archive, extract: Extract) -> List<Row> {
  (phrases, ties) = (spot_kin_phrases(extract.text), archive.records.ties_in(extract.id))
  var rows = find_rows(archive, extract)
  place_ties(edit rows, ties, archive)
  for at in 0..rows.size {
    line = rows[at].line
    rows[at].phrase = phrases.first_where(it => line.start < it.end <= line.end)
    if not rows[at].is_listed() { rows[at] = guessed(rows, at, extract.text) }
    defer_to_link(edit rows, at, ties, archive)
  }

  for at in 0..rows.size { drop_repeats(edit rows, at, ties, archive) }
  rows
}

// A row for the first name on each line. Anyone who is listed keeps their row too, since a
// correction can put another name before theirs.
fn find_rows(archive: Archive, extract: Extract) -> List<Row> {
  (text, listed) = (extract.text, archive.records.listed_in(extract.id))
  mentions =
    mentions_in(archive.records, extract.id).filter(it => it.form == :name or listed.has(it.id))
  marked = mentions.map(it => Row {
    line: whole_lines(text, it.span),
    name: it.span,
    marked: marked_of(it.id, listed.has(it.id), extract.id, archive),
    is_included: listed.is_empty() or listed.has(it.id),
    label: it.label,
    sex: it.sex,
  })

  dotted = unmarked_names(archive.records, extract).map(name => {
    (label, sex) = standard_name(words_at(text, name))
    Row { line: whole_lines(text, name), name, is_included: listed.is_empty(), label, sex }
  })

  var rows = List<Row>()
  for row in (marked + dotted).sorted_by(it => it.name.start) {
    if rows.last()?.line.start != row.line.start or row.is_listed() { rows.push(row) }
  }

  rows
}

// The lines that are part of no row, apart from blank ones.
pub fn lines_without_row(text: Str, rows: [Row]) -> List<Text> {
  var found = List<Text>(), start: Size = 0
  for line in text.split('\n') {
    span = Span { start, end: start + line.size }
    words = unicode.trim(line)
    if not words.is_empty() and not rows.any(it => it.line.covers(span)) { found.push(words) }
    start = span.end + 1
  }

  found
}

fn marked_of(mention: Id, is_listed: Bool, extract: Id, archive: Archive) -> Marked {
  var marked = Marked { mention, is_listed, ages: [], homes: [] }
  for fact in archive.facts_in(extract, mention) {
    match fact.detail {
      :aged(age) => marked.ages.push(age)
      :lived_at(place) => marked.homes.push(place)
      else => {}
    }
  }

  marked
}

// Gives each tie to the row of one of its people: the one whose line states it, or else the first.
fn place_ties(edit rows: List<Row>, ties: [Tie], archive: Archive) {
  people = rows.map(row => row.marked.map(it => archive.people.of(it.mention)))
  for tie in ties {
    (relative, subject) = (archive.people.of(tie.relative), archive.people.of(tie.subject))
    var places = List<Size>()
    for at, person in people {
      if person == relative or person == subject { places.push(at) }
    }

    at = places.first_where(it => rows[it].line.overlaps(tie.phrase))
      else places.first()
      else continue
    other = places.first_where(it => people[it] != people[at])
    if edit rows[at].marked is some(marked) {
      marked.ties.push(MarkedTie { tie, is_subject: people[at] == subject, other })
    }
  }
}

// The row at `at` with its guesses. Those above it have theirs already.
fn guessed(rows: [Row], at: Size, text: Str) -> Row {
  var row = rows[at]
  if row.marked_ages().is_empty() and first_age(text[row.name.end..row.line.end]) is some(age) {
    row.age = "{age}"
  }

  phrase = row.phrase else return row
  kin = kin_of_phrase(words_at(text, phrase)) else panic("it was spotted by its kin word")

  // The "foster" of a phrase may be on the line before.
  within = Span {
    start: max(phrase.start, row.line.start) - row.line.start,
    end: phrase.end - row.line.start,
  }

  row.kin = kin
  row.owners = match whose(words_at(text, row.line), within) {
    some(:head) => if at > 0 { [0] } else { [] }
    some(:nearest(sex)) => nearest(rows[..at], sex, passes_children: kin is not :wife | :husband)
    some(:couple) => nearest_couple(rows[..at])
    none => []
  }

  row
}

fn nearest(above: [Row], sex: Sex, passes_children: Bool = true) -> List<Size> {
  at = above.find_last_where(it => it.sex == sex and not (passes_children and it.is_child()))
    else return []
  [at]
}

fn Row.is_child(self) -> Bool {
  @kin is some(:son | :daughter | :child | :foster_child) or @marked_ties().any(it => {
    it.is_subject
      and it.tie.role is :father | :mother | :foster_parent
      and @line.overlaps(it.tie.phrase)
  })
}

fn nearest_couple(above: [Row]) -> List<Size> {
  var couples = List<(Size, Size)>()
  for at, row in above {
    var spouses = row.marked_ties().filter(it => it.tie.role == :spouse).filter_map(it => it.other)
    if row.kin is some(:wife | :husband) { spouses.extend(row.owners) }
    for spouse in spouses {
      if spouse < above.size { couples.push((max(at, spouse), min(at, spouse))) }
    }
  }

  (later, earlier) = couples.max() else return []
  [earlier, later]
}

// A phrase that's linked says what the historian has linked it to, and gets no guess. But "their
// son" may have been linked to just one of the two.
fn defer_to_link(edit rows: List<Row>, at: Size, ties: [Tie], archive: Archive) {
  phrase = rows[at].phrase else return
  linked = ties.filter(it => it.phrase.overlaps(phrase))
  if linked.is_empty() { return }
  if linked.size == 1 and rows[at].owners.any(it => is_among(rows[at], rows[it], linked, archive)) {
    return
  }

  (rows[at].kin, rows[at].owners) = (none, [])
}

fn drop_repeats(edit rows: List<Row>, at: Size, ties: [Tie], archive: Archive) {
  if rows[at].owners.is_empty() { return }
  rows[at].owners = rows[at].owners.filter(it => not is_among(rows[at], rows[it], ties, archive))
  if rows[at].owners.is_empty() { rows[at].kin = none }
}

// Whether one of these ties already says what's guessed of a row and its owner.
fn is_among(row: Row, owner: Row, ties: [Tie], archive: Archive) -> Bool {
  link = Link { holder: row.marked?.mention, kin: row.kin, owner: owner.marked?.mention }
  guess = link.tie(owner.sex, row.name) else return false
  ties.any(it => say_the_same(it, guess, archive.people))
}
