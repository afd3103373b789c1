// Short ways to build an archive in a test.
import ./archive { Archive }
import ./records { Ground, Id, Role, Span }

pub const hunch: List<Ground> = [Ground { basis: :judgment, text: "The hand is the same." }]

// Adds an extract that's just these names, and marks each of them.
pub fn add_names(edit archive: Archive, names: [Str]) -> List<Id> {
  extract = archive.add_extract("A list", 1800, names.join(" "))
  var ids = List<Id>(), start: Size = 0
  for name in names {
    span = Span { start, end: start + name.size }
    ids.push(archive.mark(extract, span, :name, name, :unknown))
    start = span.end + 1
  }

  ids
}

// Adds an extract in which the first name is the `role` of the second.
pub fn add_pair(edit archive: Archive, relative: Str, role: Role, subject: Str) -> (Id, Id) {
  ids = add_names(edit archive, [relative, subject])
  archive.add_tie(ids[0], role, ids[1], Span { start: 0, end: relative.size })
  (ids[0], ids[1])
}
