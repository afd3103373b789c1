// The archive that's open, as it's saved in this browser, and the way back through its changes.
import storage
import extra/undo
import ../matching/survey { survey_of }
import ../rules/archive { Archive, Refusal }
import ../rules/loading { is_whole, read_records }
import ../rules/records { Records }
import ../sample/sample { sample_records }

var history = undo.History<Records>.new(max_steps: 100)

// Undo would erase another tab's work, so that ends the history.
live saved = storage.slot(
  "records",
  sample_records,
  from_text: read_records,
  area: :unsent,
  on.outside_change: @history.clear(),
)

pub live archive = Archive.open(@saved.value) else panic("records are checked as they're read")
pub live records = @archive.records
pub live survey = survey_of(@archive)
pub live profiles = @survey.profiles
pub live is_sample = @records == sample_records
pub live is_unreadable = @saved.is_unreadable
pub live can_undo = @history.can_undo()
pub live can_redo = @history.can_redo()

// Makes a change as one step. If it's refused, nothing has changed.
pub fn change(make_change: fn(edit Archive) fails Refusal) fails Refusal {
  var changed = copy @archive
  make_change(edit changed)
  replace_all(changed.records)
}

pub fn replace_all(next: Records) {
  if next == @records { return }
  if not is_whole(next) or Archive.open(next) is none {
    panic("these records couldn't be read back, so they weren't saved")
  }

  @history.record(@records)
  @saved.set(next)
}

pub fn step_back() {
  var shown = copy @records
  if @history.undo(edit shown) { @saved.set(shown) }
}

pub fn step_forward() {
  var shown = copy @records
  if @history.redo(edit shown) { @saved.set(shown) }
}
