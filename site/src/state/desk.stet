// The archive that's open, as it's saved in this browser, and the way back through its changes.
import page
import router
import storage
import extra/undo
import widgets/toasts
import ../matching/strong_matches { merge_strong_matches }
import ../matching/survey { survey_of }
import ../matching/warrant { Warrant }
import ../reading/extract_correction { correct_extract }
import ../reading/rewording { LostMark }
import ../reading/unsure_marks { UnsureMarks }
import ../rules/archive { Archive, Refusal }
import ../rules/clash { Clash }
import ../rules/loading { is_whole, read_records }
import ../rules/people { TwoMentions }
import ../rules/records { Extract, Id, Records }
import ../sample/sample { sample_records }

var history = undo.History<Records>.new(max_steps: 100)

const key = "records"
const area = page.StorageArea.unsent

// Undo would erase another tab's work, so that ends the history.
live saved = storage.slot(
  key,
  sample_records,
  from_text: read_records,
  area: area,
  on.outside_change: @history.clear(),
)

// While the slot holds work that it couldn't save, it takes in nothing from other tabs. So this is
// the text that the failed save would have replaced, by which to tell that one of them has saved.
var left_in_storage: Text? = none

pub live archive = Archive.open(@saved.value) else panic("records are checked as they're read")
pub live records = @archive.records
pub live survey = survey_of(@archive)
pub live profiles = @survey.profiles
pub live is_sample = @records == sample_records
pub live is_unreadable = @saved.is_unreadable
pub live is_unsaved = @saved.has_failed
pub live can_undo = @history.can_undo()
pub live can_redo = @history.can_redo()

task guard_unsaved_work {
  run while @is_unsaved

  await router.ask_before_leaving("Leave without your latest work?")
}

// Makes a change as one step. If it's refused, nothing has changed. A merger has to go by `merge`
// or `merge_strong`. Like the other ways to save, it returns false and saves nothing if the tab was
// out of date.
pub fn change(make_change: fn(edit Archive) fails Refusal) -> Bool fails Refusal {
  was = copy @archive
  var changed = copy was
  make_change(edit changed)
  amend(was.records, changed.records)
}

pub fn correct(extract: Extract, agreed: UnsureMarks?) -> Bool
    fails LostMark | Clash | UnsureMarks {
  was = copy @archive
  amend(was.records, correct_extract(was, extract, agreed: agreed))
}

pub fn merge(first: Id, second: Id, warrant: Warrant) -> Bool fails Refusal {
  save(merged(first, second, warrant))
}

fn merged(first: Id, second: Id, warrant: Warrant) -> Records fails Refusal {
  claim before Archive.merge(_, _, _, grounds) { last Warrant.grounds returned grounds }

  one = @profiles.get(@archive.people.of(first)) else fail Refusal.missing
  other = @profiles.get(@archive.people.of(second)) else fail Refusal.missing
  var changed = copy @archive
  changed.merge(first, second, warrant.grounds(one, other, @profiles))
  changed.records
}

// Merges the strong matches as one step. Returns the pairs that were left, or none if the tab was
// out of date.
pub fn merge_strong() -> List<TwoMentions>? {
  var changed = copy @archive
  left = merge_strong_matches(edit changed, @survey)
  if save(changed.records) { left } else { none }
}

// Puts a saved copy, the sample or an empty farm in place of the records.
pub fn replace_all(next: Records) -> Bool { next == @records or save(next) }

// Saves a change that adds no merger.
fn amend(was: Records, next: Records) -> Bool { next == was or save(next) }

fn save(next: Records) -> Bool {
  if not is_whole(next) or Archive.open(next) is none {
    panic("these records couldn't be read back, so they weren't saved")
  }

  was = copy @records
  if not check_unchanged(was) { return false }
  @history.record(was)
  write(next)
  true
}

fn write(next: Records) {
  stored = Storage.get(area, key)
  @saved.set(next)
  @left_in_storage = if @is_unsaved { stored } else { none }
}

// Whether the records are still those that were seen, here and in storage. If they aren't, the
// historian is told.
pub fn check_unchanged(seen: Records) -> Bool {
  if @is_unsaved and Storage.get(area, key) != @left_in_storage {
    toasts.show(
      "The records changed in another tab, so nothing was done. To keep this tab's work, choose Save a copy in the ⋯ menu. Then reload.",
      kind: :warning,
    )

    return false
  }

  // A tab that was frozen hasn't heard what the others saved meanwhile.
  @saved.read_again()
  if @records == seen { return true }
  toasts.show("The records changed in another tab, so nothing was done.", kind: :warning)
  false
}

pub fn step_back() {
  var shown = copy @records
  if check_unchanged(shown) and @history.undo(edit shown) { write(shown) }
}

pub fn step_forward() {
  var shown = copy @records
  if check_unchanged(shown) and @history.redo(edit shown) { write(shown) }
}
