import unicode
import widgets/dialog
import ../rules/records { Year }
import ../state/desk
import ../state/place

// A click outside doesn't close it, since that would lose a transcription.
pub view ExtractForm(on.close) {
  var source = ""
  var year: Year? = none
  var text = ""

  fn save() {
    id = desk.records.next_id
    desk.change(it => _ = it.add_extract(unicode.trim(@source), @year, unicode.trim(@text)))
    place.open_extract(id)
    on.close()
  }

  <dialog.AlertDialog class="roomy" aria-label="Extract" on.close={on.close()}>
    <form on.submit={save()}>
      <h2>"Paste an extract"</h2>
      <div class="fields">
        <label>
          "Source" <input placeholder="Parish book, burials, p. 41" value={edit @source}/>
        </label>
        <label class="short">"Year" <input inputmode="numeric" value={edit @year}/></label>
      </div>
      <label>"Text" <textarea class="transcript" value={edit @text}></textarea></label>
      <footer>
        <button type="button" on.click={on.close()}>"Cancel"</button>
        <button
          class="primary"
          disabled={unicode.trim(@source).is_empty() or unicode.trim(@text).is_empty()}
        >
          "Save extract"
        </button>
      </footer>
    </form>
  </dialog.AlertDialog>
}
