// Saves the work to files, and replaces it with other work.
import browser
import json
import widgets/dialog
import widgets/toasts
import ../matching/unresolved { open_questions }
import ../rules/loading { read_records }
import ../rules/records { Records }
import ../story/story { story_of }
import ./desk
import ./place

pub fn save_copy() {
  Files.download(File([json.encode(desk.records)], "which-jon.json"))
}

pub fn save_stories() {
  stories = desk.survey.individuals()
    .map(id => story_of(desk.profiles[id], desk.archive, desk.profiles).text())
  questions = open_questions(desk.records, desk.survey).map(it => it.text())
  ending = if questions.is_empty() {
    ""
  } else {
    "\n\nUnresolved mentions\n\n{questions.join("\n")}\n"
  }

  Files.download(File([stories.join("\n\n") + ending], "life-stories.txt"))
}

pub action open_file(file: File) {
  queue if running

  text = await Files.read_text(file) else ""
  records = read_records(text) else return toasts.show(
    "That isn't a copy that this page saved, or it's damaged. Nothing was changed.",
    kind: :error,
  )

  await start_on(records)
}

pub fn start_on(records: Records) {
  has_own_work = not desk.is_sample and not desk.records.extracts.is_empty()
  detail =
    "Undo brings them back until you close this page. To keep them for good, save a copy first."
  if has_own_work
      and not await dialog.confirm(
        "Replace your records?",
        detail: detail,
        accept: "Replace",
        is_destructive: true,
      ) {
    return
  }

  if desk.replace_all(records) { place.start_over() }
}
