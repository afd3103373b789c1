// The extracts, and the one that's being read.
import icons { Icon }
import ../reading/layout { lay_out, unmarked_names }
import ../reading/spotting { read_words }
import ../reading/words { words_at }
import ../rules/records { Extract }
import ../state/changes
import ../state/desk
import ../state/place
import ./extract_form { ExtractForm }
import ./household_form { HouseholdForm }
import ./margin { Margin }
import ./sheet { Sheet }
import ./tie_form { TieList }

pub view RecordsScreen() {
  var is_pasting = false

  // They're kept here, since another tab can take away the extract that's being read.
  var correcting: Extract? = none
  var listing: Extract? = none

  <div class="workbench" on.keydown.escape={leave_selection()}>
    <nav class="shelf" aria-label="Extracts">
      <button class="raised" on.click={@is_pasting = true}>
        <Icon name={icons.plus}/>"Paste an extract"
      </button>
      for extract in place.extracts {
        <button
          class="plain entry"
          aria-label={extract.citation()}
          aria-current={if place.extract?.id == extract.id { "true" }}
          on.click={place.open_extract(extract.id)}
        >
          <span class="year">
            if extract.year is some(year) { "{year}" } else { "n.d." }
          </span>
          <span>{extract.source}</span>
        </button>
      }
    </nav>
    if place.extract is some(extract) {
      <Reading
        key={extract.id}
        extract={extract}
        on.correct={@correcting = extract}
        on.list={@listing = extract}
      />
    } else {
      <div class="empty">
        <h2>"No records yet"</h2>
        <p>"Paste a few lines from a census, a parish book or a court record to begin."</p>
      </div>
    }
    if @is_pasting { <ExtractForm on.close={@is_pasting = false}/> }
    if @correcting is some(original) {
      <ExtractForm key={original.id} original={original} on.close={@correcting = none}/>
    }
    if @listing is some(original) {
      <HouseholdForm key={original.id} extract={original} on.close={@listing = none}/>
    }
  </div>
}

fn leave_selection() {
  place.clear_selection()
  Window.focus("text")
}

view Reading(extract: Extract, on.correct, on.list) {
  live pieces = lay_out(desk.records, extract)
  live ties = desk.records.ties_in(extract.id)
  live listed = desk.records.listed_in(extract.id)
  live names = unmarked_names(desk.records, extract)

  fn mark_names() {
    changes.attempt(
      archive => for span in @names {
        reading = read_words(words_at(extract.text, span))
        _ = archive.mark(extract.id, span, reading.form, reading.label, reading.sex)
      }
    )
  }

  <div class="reading">
    <article class="leaf">
      <header>
        <h2>{extract.citation()}</h2>
        <button
          class="ghost icon small"
          aria-label="Correct this extract"
          title="Correct this extract"
          on.click={on.correct()}
        >
          <Icon name={icons.pencil}/>
        </button>
        <button
          class="ghost icon small"
          aria-label="Delete this extract"
          title="Delete this extract"
          on.click={changes.take_apart(:discard(extract.id))}
        >
          <Icon name={icons.trash_2}/>
        </button>
      </header>
      <Sheet text={extract.text} pieces={@pieces}/>
      <footer>
        <span class="key settled">"one individual"</span>
        <span class="key open">"unresolved"</span>
        <span class="key tied">"family tie"</span>
        <span class="key spotted">"not marked yet"</span>
        if not @names.is_empty() {
          <button class="small" on.click={mark_names()}>
            <Icon name={icons.highlighter}/>"Mark {@names.size.with_noun("name", "names")}"
          </button>
        }
      </footer>
      <div class="row">
        if not @listed.is_empty() { <span class="badge">"A household of {@listed.size}"</span> }
        <button class="small end" on.click={on.list()}>
          <Icon name={icons.house}/>"Read as a household"
        </button>
      </div>
    </article>
    if not @ties.is_empty() {
      <section class="stated">
        <h3>"Family ties in this extract"</h3>
        <TieList ties={@ties}/>
      </section>
    }
  </div>
  <Margin extract={extract} pieces={@pieces}/>
}
