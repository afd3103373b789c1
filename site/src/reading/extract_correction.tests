import ../rules/archive { Refusal }
import ../rules/fixtures { hunch }
import ../rules/records { Id, Role, Sex, Span, Tie }
import ../sample/scribe { Scribe }

type Place = Int where 0 <= it < 5

type Step =
  | tie(Place, Role, Place)
  | mother(Place, Place)
  | father(Place, Place)
  | merge(Place, Place)

type Sexes = (Sex, Sex, Sex, Sex, Sex)

table name_for(sex: Sex) -> Str {
  :male    => "Helgi"
  :female  => "Helga"
  :unknown => "Kolur"
}

fn listed(sexes: Sexes) -> List<Sex> { [sexes.0, sexes.1, sexes.2, sexes.3, sexes.4] }

fn census(sexes: [Sex]) -> Text {
  List.filled_by(sexes.size, at => "{name_for(sexes[at])}, {at}").join("\n")
}

// A census of five, with whichever of these ties and mergers are allowed.
fn household(sexes: [Sex], steps: [Step]) -> (Archive, List<Id>) {
  var scribe = Scribe {}, ids = List<Id>()
  scribe.paste("Census", 1801, census(sexes))
  for sex in sexes { ids.push(scribe.mark(name_for(sex))) }
  phrase = Span { start: 7, end: 8 }
  for step in steps {
    match step {
      :tie(one, role, other) => scribe.archive.add_tie(ids[one], role, ids[other], phrase)
      :mother(one, other) => scribe.archive.add_tie(ids[one], :mother, ids[other], phrase)
      :father(one, other) => scribe.archive.add_tie(ids[one], :father, ids[other], phrase)
      :merge(one, other) => scribe.archive.merge(ids[one], ids[other], hunch)
    } catch _ {
      continue
    }
  }

  (scribe.archive, ids)
}

// A slow model: every tie is removed, and linked anew in the role that its parent now has. It's
// none if one of them is refused.
fn relinked(archive: Archive, made: Map<Id, Sex>) -> List<Tie>? {
  var fresh = copy archive, ties = List<Tie>()
  for tie in archive.records.ties { fresh.remove_tie(tie.id) }
  for tie in archive.records.ties {
    role: Role = match (tie.role, made.get(tie.relative)) {
      (:father | :mother, some(:female)) => :mother
      (:father | :mother, some(:male)) => :father
      else => tie.role
    }

    fresh.add_tie(tie.relative, role, tie.subject, tie.phrase) catch _ { return none }
    ties.push(Tie { ..tie, role })
  }

  ties
}

pub fn correct_and_agree(archive: Archive, corrected: Extract) -> Records {
  correct_extract(archive, corrected) catch UnsureMarks(marks) {
    correct_extract(archive, corrected, agreed: marks)
  }
}

test "a correction of the text does to the ties what linking them anew would" (
  before: Sexes,
  after: Sexes,
  steps: List<Step>,
) {
  (archive, ids) = household(listed(before), steps)
  var made = Map<Id, Sex>()
  for at, sex in listed(after) {
    if sex != listed(before)[at] { made[ids[at]] = sex }
  }

  // The names are all new, since names that change places are refused for their marks.
  text = census(listed(after)).replace("Helg", "Hall").replace("Kolur", "Kári")
  corrected = Extract { ..archive.records.extracts[0], text }
  if relinked(archive, made) is some(ties) {
    expect correct_and_agree(archive, corrected).ties == ties
  } else {
    expect correct_extract(archive, corrected) fails Clash { .. }
  }
}

test "so does a correction of one mention" (
  before: Sexes,
  place: Place,
  sex: Sex,
  steps: List<Step>,
) {
  (archive, ids) = household(listed(before), steps)
  var made = Map<Id, Sex>(), changed = copy archive
  if sex != listed(before)[place] { made[ids[place]] = sex }
  if relinked(archive, made) is some(ties) {
    changed.relabel(ids[place], :name, "Sturla", sex)
    expect changed.records.ties == ties
  } else {
    expect changed.relabel(ids[place], :name, "Sturla", sex) fails Refusal.clash(_)
  }
}

test "a father and a mother can change places in one correction" {
  (archive, _) = household([:male, :female, :unknown], [Step.father(0, 2), :mother(1, 2)])
  corrected = Extract { ..archive.records.extracts[0], text: "Halla, 0\nHjálmar, 1\nKolur, 2" }
  expect correct_and_agree(archive, corrected).ties.map(it => it.role) == [Role.mother, :father]
}

test "a mention can't be left with two mentions as its mother, even if they're one woman" {
  (archive, ids) =
    household([:male, :female, :unknown], [Step.father(0, 2), :mother(1, 2), :merge(0, 1)])
  var changed = copy archive
  expect changed.relabel(ids[0], :name, "Helga", :female) fails Refusal.clash(Clash {
    fault: :already_marked(_, _),
    ..,
  })
}

table Called    | name: Str {
  jon           | "Jón"
  jon_palsson   | "Jón Pálsson"
  jon_einarsson | "Jón Einarsson"
  ari           | "Ari"
}

// Someone who `differs` is in just one of the two texts. Each is told from the others by their age.
data Entry { called: Called, is_marked: Bool, differs: Bool, ends_line: Bool }
type Entries = List<Entry> where it.size <= 8

test "whoever is added or removed, a correction that's saved unasked leaves each mark on its person" (
  entries: Entries,
  is_adding: Bool,
) {
  var archive = Archive(), before = "", after = "", marks = List<Span>(), wanted = List<Span?>()
  for age, entry in entries {
    name = entry.called.name
    (is_in_old, is_in_new) = (not (entry.differs and is_adding), not entry.differs or is_adding)
    if entry.is_marked and is_in_old {
      marks.push(Span { start: before.size, end: before.size + name.size })
      wanted.push(
        if is_in_new { Span { start: after.size, end: after.size + name.size } } else { none }
      )
    }

    if is_in_old { before.add("{name}, {age}; ") }
    if is_in_new { after.add("{name}, {age}; ") }
    if entry.ends_line { (before, after) = (before + "\n", after + "\n") }
  }

  id = archive.add_extract("Census", 1801, before)
  for span in marks {
    _ = archive.mark(id, span, :name, before[span.start..span.end], :male)
  }

  records = correct_extract(archive, Extract {
    id,
    source: "Census",
    year: 1801,
    text: after,
  }) catch _ {
    return
  }

  expect (after, records.mentions.map(it => some(it.span))) == (after, wanted)
}
