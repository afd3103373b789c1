import router
import unicode
import widgets/dialog
import ../reading/rewording { LostMark }
import ../reading/unsure_marks { UnsureMarks }
import ../rules/clash { Clash }
import ../rules/records { Extract, Year }
import ../state/changes
import ../state/desk
import ../state/place
import ./passage { ClashReport, Lines }

// Pastes a new extract, or corrects an `original`, which is as it was when the form opened.
pub view ExtractForm(original: Extract? = none, on.close) {
  var source: Text = original?.source else ""
  var year: Year? = original?.year
  var text: Text = original?.text else ""
  var lost_mark: Text? = none
  var clash: Clash? = none
  var unsure: UnsureMarks? = none

  live draft = Extract {
    id: original?.id else desk.records.next_id,
    source: unicode.trim(@source),
    year: @year,
    text: unicode.trim(@text),
  }

  live has_typing = @text != (original?.text else "")
    or @source != (original?.source else "")
    or @year != original?.year
  live is_outdated = original is some(it) and desk.records.extract(it.id) != it

  fn forget_refusal() { (@lost_mark, @clash) = (none, none) }

  fn save(agreed: UnsureMarks? = none) {
    if @is_outdated { return }
    forget_refusal()
    extract = copy @draft
    is_saved = if original is none {
      changes.attempt(it => _ = it.add_extract(extract.source, extract.year, extract.text))
    } else {
      desk.correct(extract, agreed) catch objection {
        match objection {
          LostMark(lost) => @lost_mark = lost.words
          Clash(found) => @clash = found
          UnsureMarks(marks) => @unsure = marks
        }

        return
      }
    }

    if not is_saved { return }
    if place.extract?.id != extract.id or original is none { place.open_extract(extract.id) }
    on.close()
  }

  task guard_typing {
    run while @has_typing

    await router.ask_before_leaving("Discard what you've typed?")
  }

  // Escape is easily pressed by mistake, and a transcription is slow work.
  action leave() {
    skip if running

    if not @has_typing
        or await dialog.confirm(
          "Discard what you've typed?",
          accept: "Discard",
          decline: "Keep typing",
        ) {
      await on.close()
    }
  }

  <dialog.AlertDialog class="roomy" aria-label="Extract" on.close={leave()}>
    <form on.submit={save()}>
      <h2>
        if original is none { "Paste an extract" } else { "Correct this extract" }
      </h2>
      <div class="fields">
        <label>
          "Source" <input placeholder="Parish book, burials, p. 41" value={edit @source}/>
        </label>
        <label class="short">"Year" <input inputmode="numeric" value={edit @year}/></label>
      </div>
      <label>
        "Text"
        <textarea class="transcript" value={edit @text} on.input={forget_refusal()}></textarea>
      </label>
      if @is_outdated {
        <p class="alert danger" role="alert">
          "This extract was changed or deleted in another tab, so this can't be saved. Copy what you need before you cancel."
        </p>
      } else if @lost_mark is some(words) {
        <p class="alert danger" role="alert">
          "That would lose the mark on “{words}”. Put those words back, or unmark them first."
        </p>
      } else if @clash is some(clash) {
        <ClashReport clash={clash}/>
      }
      <footer>
        <button type="button" on.click={on.close()}>"Cancel"</button>
        <button class="primary" disabled={@draft.source.is_empty() or @draft.text.is_empty()}>
          "Save extract"
        </button>
      </footer>
    </form>
  </dialog.AlertDialog>
  if @unsure is some(marks) {
    <MarksQuestion
      marks={marks}
      on.answer={
        @unsure = none
        if value { save(agreed: marks) }
      }
    />
  }
}

view MarksQuestion(marks: UnsureMarks, on.answer: Bool) {
  <dialog.AlertDialog aria-label="Is each mark on the right person?" on.close={on.answer(false)}>
    <form on.submit={on.answer(true)}>
      <h2>"Is each mark on the right person?"</h2>
      <p>
        "You've changed the words under a mark, or added or removed words just like them, and the page can't always tell who is who. A mark takes its statements, family ties and mergers with it."
      </p>
      <Lines caption="Now" quote={marks.lines_before()}/>
      <Lines caption="After this correction" quote={marks.lines_after()}/>
      <p class="muted">
        "If one is wrong, save the spellings by themselves, and then anyone new on a line of their own."
      </p>
      <footer>
        <button type="button" autofocus on.click={on.answer(false)}>"Keep typing"</button>
        <button class="primary">"Save as shown"</button>
      </footer>
    </form>
  </dialog.AlertDialog>
}
