// The ways of taking people apart, and what else each would undo.
import ./archive { Archive }
import ./records { Id, Merger }

pub type Parting =
  | split(person: Id)
  | unmerge(merger: Id)
  | detach(mention: Id)
  | unmark(mention: Id)
  | discard(extract: Id)

pub fn Parting.apply(self, edit archive: Archive) {
  // Taking people apart always goes through.
  claim never panics
  claim terminates

  match self {
    :split(person) => archive.split(person)
    :unmerge(merger) => archive.unmerge(merger)
    :detach(mention) => archive.detach(mention)
    :unmark(mention) => archive.remove_mentions([mention])
    :discard(extract) => archive.remove_extract(extract)
  }
}

fn Parting.is_aimed_at(self, merger: Merger, archive: Archive) -> Bool {
  match self {
    :split(person) => archive.people.of(merger.first) == person
    :unmerge(id) => merger.id == id
    :detach(mention) | :unmark(mention) => merger.touches(mention)
    :discard(extract) =>
      [merger.first, merger.second].any(id => archive.records.extract_id_of(id) == extract)
  }
}

// The people who'd come apart as well, since they'd otherwise be left with two mothers.
pub fn Parting.also_parts(self, archive: Archive) -> List<Id> {
  var after = copy archive
  @apply(edit after)
  kept = Set.of(after.records.mergers.map(it => it.id))
  var people = List<Id>()
  for merger in archive.records.mergers {
    person = archive.people.of(merger.first)
    if not kept.has(merger.id) and not @is_aimed_at(merger, archive) and not people.has(person) {
      people.push(person)
    }
  }

  people
}
