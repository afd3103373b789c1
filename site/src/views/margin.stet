// The panel beside an extract, which is about whatever is selected there.
import icons { Icon }
import ../reading/kin { kin_stated }
import ../reading/layout { Piece, mentions_in, piece_after, piece_before }
import ../reading/spotting { read_words }
import ../reading/words { hull, words_at }
import ../rules/records { Extract, Form, Span }
import ../state/changes
import ../state/desk
import ../state/place
import ./mark_form { MarkForm }
import ./mention_panel { MentionPanel }
import ./tie_form { TiePanel }

pub view Margin(extract: Extract, pieces: [Piece]) {
  <aside
    id="margin"
    class="margin"
    class.open={place.selection is not none}
    tabindex="-1"
    aria-label="Selection"
  >
    if place.selection is some(span) {
      <header>
        <h2 aria-live="polite">"“{words_at(extract.text, span)}”"</h2>
        <Widen span={span} pieces={pieces}/>
        <button
          class="ghost icon small"
          aria-label="Clear the selection"
          on.click={place.clear_selection()}
        >
          <Icon name={icons.x}/>
        </button>
      </header>
      <Selected key={span} extract={extract} span={span}/>
    } else {
      <Guide/>
    }
  </aside>
}

// A finger can't drag across words or hold Shift, so these do the same.
view Widen(span: Span, pieces: [Piece]) {
  live before = piece_before(pieces, span)
  live after = piece_after(pieces, span)

  <button
    class="ghost icon small"
    aria-label="Add the word before"
    title="Add the word before"
    disabled={@before is none}
    on.click={place.select(hull(span, @before else span))}
  >
    <Icon name={icons.arrow_left_from_line}/>
  </button>
  <button
    class="ghost icon small"
    aria-label="Add the word after"
    title="Add the word after"
    disabled={@after is none}
    on.click={place.select(hull(span, @after else span))}
  >
    <Icon name={icons.arrow_right_from_line}/>
  </button>
}

view Selected(extract: Extract, span: Span) {
  var chose_tie: Bool? = none

  live words: Text = words_at(extract.text, span)
  live mentions = mentions_in(desk.records, extract.id)
  live mention = @mentions.first_where(it => it.span == span)
  live can_be_person = @mention is not none or not @mentions.any(it => it.span.overlaps(span))
  live is_linked = desk.records.ties_in(extract.id).any(tie => tie.phrase == span)
  live seems_tie = @mention is none and (@is_linked or kin_stated(extract.text, span) is not none)
  live is_tie = not @can_be_person or (@chose_tie else @seems_tie)

  if @can_be_person and (@mention is none or @mention?.form == Form.description) {
    <div class="segmented" role="group" aria-label="What the words are">
      <button aria-pressed={not @is_tie} on.click={@chose_tie = false}>"A person"</button>
      <button aria-pressed={@is_tie} on.click={@chose_tie = true}>"A family tie"</button>
    </div>
  }
  if @is_tie {
    <TiePanel extract={extract} mentions={@mentions} phrase={span}/>
  } else if @mention is some(mention) {
    <MentionPanel key={mention.id} extract={extract} mention={mention}/>
  } else {
    <MarkForm
      words={@words}
      guess={read_words(@words)}
      accept="Mark as a mention"
      on.save={changes.attempt(
        it => _ = it.mark(extract.id, span, value.form, value.label, value.sex)
      )}
    />
  }
}

view Guide() {
  <h2>"How to read with it"</h2>
  <ol>
    <li>
      <strong>"Mark the people."</strong>
      " Click a name or a pronoun, or drag across several words."
    </li>
    <li>
      <strong>"Link the family."</strong>
      " Click a phrase such as “his daughter”, and say whom it joins."
    </li>
    <li>
      <strong>"Ask who is who."</strong>
      " Click a marked name to see its namesakes, each tested against the family ties."
    </li>
  </ol>
}
