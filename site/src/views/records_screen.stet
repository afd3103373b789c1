// The extracts, and the one that's being read.
import icons { Icon }
import ../reading/layout { lay_out }
import ../rules/records { Extract }
import ../state/desk
import ../state/place
import ./extract_form { ExtractForm }
import ./sheet { Sheet }

pub view RecordsScreen() {
  var is_pasting = false

  <div class="workbench">
    <nav class="shelf" aria-label="Extracts">
      <button on.click={@is_pasting = true}><Icon name={icons.plus}/>"Paste an extract"</button>
      for extract in place.extracts {
        <button
          class="plain entry"
          aria-label={extract.citation()}
          aria-current={if place.extract?.id == extract.id { "true" }}
          on.click={place.open_extract(extract.id)}
        >
          <span class="year">
            if extract.year is some(year) { "{year}" } else { "n.d." }
          </span>
          <span>{extract.source}</span>
        </button>
      }
    </nav>
    if place.extract is some(extract) {
      <Reading key={extract.id} extract={extract}/>
    } else {
      <div class="empty">
        <h2>"No records yet"</h2>
        <p>"Paste a few lines from a census, a parish book or a court record to begin."</p>
      </div>
    }
    if @is_pasting { <ExtractForm on.close={@is_pasting = false}/> }
  </div>
}

view Reading(extract: Extract) {
  live pieces = lay_out(desk.records, extract)

  <div class="reading">
    <article class="leaf">
      <header>
        <h2>{extract.citation()}</h2>
      </header>
      <Sheet text={extract.text} pieces={@pieces}/>
    </article>
  </div>
}
