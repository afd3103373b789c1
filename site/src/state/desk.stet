// The archive that's open, as it's saved in this browser, and the way back through its changes.
import storage
import extra/undo
import ../matching/survey { survey_of }
import ../matching/warrant { Warrant }
import ../reading/rewording { LostMark, reword }
import ../rules/archive { Archive, Refusal }
import ../rules/loading { is_whole, read_records }
import ../rules/records { Extract, Id, Records }
import ../sample/sample { sample_records }

var history = undo.History<Records>.new(max_steps: 100)

// Undo would erase another tab's work, so that ends the history.
live saved = storage.slot(
  "records",
  sample_records,
  from_text: read_records,
  area: :unsent,
  on.outside_change: @history.clear(),
)

pub live archive = Archive.open(@saved.value) else panic("records are checked as they're read")
pub live records = @archive.records
pub live survey = survey_of(@archive)
pub live profiles = @survey.profiles
pub live is_sample = @records == sample_records
pub live is_unreadable = @saved.is_unreadable
pub live can_undo = @history.can_undo()
pub live can_redo = @history.can_redo()

// Makes a change as one step. If it's refused, nothing has changed. A merger has to go by `merge`.
pub fn change(make_change: fn(edit Archive) fails Refusal) fails Refusal {
  was = copy @archive
  var changed = copy was
  make_change(edit changed)
  amend(was.records, changed.records)
}

pub fn correct(extract: Extract) fails LostMark {
  was = copy @records
  amend(was, reword(was, extract))
}

pub fn merge(first: Id, second: Id, warrant: Warrant) fails Refusal {
  claim before Archive.merge(_, _, _, grounds) { last Warrant.grounds returned grounds }

  one = @profiles.get(@archive.people.of(first)) else fail Refusal.missing
  other = @profiles.get(@archive.people.of(second)) else fail Refusal.missing
  var changed = copy @archive
  changed.merge(first, second, warrant.grounds(one, other, @profiles))
  save(changed.records)
}

// Puts a saved copy, the sample or an empty farm in place of the records.
pub fn replace_all(next: Records) {
  if next != @records { save(next) }
}

// Saves a change that adds no merger.
fn amend(was: Records, next: Records) {
  if next != was { save(next) }
}

fn save(next: Records) {
  if not is_whole(next) or Archive.open(next) is none {
    panic("these records couldn't be read back, so they weren't saved")
  }

  @history.record(@records)
  @saved.set(next)
}

pub fn step_back() {
  var shown = copy @records
  if @history.undo(edit shown) { @saved.set(shown) }
}

pub fn step_forward() {
  var shown = copy @records
  if @history.redo(edit shown) { @saved.set(shown) }
}
