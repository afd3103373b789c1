// What one mention says, and the means to correct it.
import icons { Icon }
import ../matching/wording { detail_text }
import ../reading/details { Topic, likely_entry, read_detail }
import ../reading/spotting { Reading }
import ../reading/words { words_at }
import ../rules/clash { Clash }
import ../rules/records { Extract, Mention }
import ../state/changes
import ../state/desk
import ./identity { Identity }
import ./mark_form { MarkForm }
import ./passage { ClashReport }

pub view MentionPanel(extract: Extract, mention: Mention) {
  var is_correcting = false
  var clash: Clash? = none

  fn correct(reading: Reading) {
    is_saved = changes.relabel(mention.id, reading) catch found {
      @clash = found
      return
    }

    if is_saved { @is_correcting = false }
  }

  // An Undo may have cleared it up.
  task forget_clash {
    restart on desk.records

    @clash = none
  }

  if @is_correcting {
    <MarkForm
      words={words_at(extract.text, mention.span)}
      guess={Reading { form: mention.form, label: mention.label, sex: mention.sex }}
      accept="Done"
      on.save={correct(value)}
      on.input={@clash = none}
    />
    if @clash is some(clash) { <ClashReport clash={clash}/> }
  } else {
    <Identity extract={extract} mention={mention}/>
    <Facts extract={extract} mention={mention}/>
    <div class="row tools">
      <button class="ghost small" on.click={@is_correcting = true}>
        <Icon name={icons.pencil}/>"Correct"
      </button>
      <button class="ghost small" on.click={changes.take_apart(:unmark(mention.id))}>
        <Icon name={icons.eraser}/>"Unmark"
      </button>
      if desk.archive.can_detach(mention.id) {
        <button class="ghost small" on.click={changes.take_apart(:detach(mention.id))}>
          <Icon name={icons.split}/>"Not this person"
        </button>
      }
    </div>
  }
}

view Facts(extract: Extract, mention: Mention) {
  var topic = Topic.age
  var typed = likely_entry(:age, mention, extract, desk.records)
  var is_wrong = false

  live facts = desk.records.facts.filter(fact => fact.mention == mention.id)

  fn choose(next: Topic) {
    @topic = next
    @typed = likely_entry(next, mention, extract, desk.records)
    @is_wrong = false
  }

  fn add() {
    detail = read_detail(@topic, @typed) else {
      @is_wrong = true
      return
    }

    if changes.attempt(it => it.add_fact(mention.id, detail)) { @typed = "" }
  }

  <section class="part">
    <h3>"What this record says"</h3>
    if not @facts.is_empty() {
      <ul class="statements facts">
        for fact in @facts {
          text = detail_text(fact.detail)
          <li>
            <span>{text}</span>
            <button
              class="ghost icon small"
              aria-label="Remove: {text}"
              title="Remove this"
              on.click={changes.attempt(it => it.remove_fact(fact.id))}
            >
              <Icon name={icons.x}/>
            </button>
          </li>
        }
      </ul>
    }
    <form class="inline" on.submit={add()}>
      <select aria-label="Kind of statement" value={@topic} on.change={choose(value)}>
        for choice in Topic.all { <option value={choice.name}>{choice.label}</option> }
      </select>
      <input
        aria-label="Statement"
        aria-invalid={@is_wrong}
        value={edit @typed}
        on.input={@is_wrong = false}
      />
      <button>"Add"</button>
    </form>
    if @is_wrong { <small class="danger" role="alert">{@topic.hint}</small> }
  </section>
}
