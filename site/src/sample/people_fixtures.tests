// Short ways to write people into the records in a test, read as the page would read them.
import ../reading/kin { Kin }
import ../rules/records { Detail, Id, Year }
import ./scribe { Scribe }

// Adds an extract that's just this name, and says these things of them.
pub fn add_person(edit scribe: Scribe, name: Str, year: Year, details: [Detail] = []) -> Id {
  scribe.paste("A record", year, name)
  scribe.mark(name, details)
}

// Adds an extract about someone and a relative of theirs, and returns the two.
pub fn add_family(edit scribe: Scribe, name: Str, kin: Kin, relative: Str) -> (Id, Id) {
  scribe.paste("A record", 1800, "{name} / {relative}")
  (one, other) = (scribe.mark(name), scribe.mark(relative))
  scribe.link(relative, other, kin, one)
  (one, other)
}
