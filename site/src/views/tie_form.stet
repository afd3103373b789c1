// Links a kin phrase to the two mentions that it joins.
import icons { Icon }
import ../matching/wording { name_of, tie_text }
import ../reading/kin { Kin, is_plural, role_of }
import ../reading/linking { guess_link }
import ../reading/words { words_at }
import ../rules/records { Extract, Id, Mention, Sex, Span, Tie }
import ../state/changes
import ../state/desk
import ./parts { profile_of }
import ./passage { ConflictReport }

pub view TiePanel(extract: Extract, mentions: [Mention], phrase: Span) {
  var is_adding = false

  live ties = desk.records.ties_in(extract.id).filter(tie => tie.phrase == phrase)
  live wants_both_parents = @ties.size == 1 and is_plural(words_at(extract.text, phrase))

  if not @ties.is_empty() { <TieList ties={@ties}/> }
  if mentions.size < 2 {
    <p class="muted">"Mark both of the people first. Then this phrase can link them."</p>
  } else if @ties.is_empty() or @wants_both_parents or @is_adding {
    // The form starts over, with a fresh guess, whenever there's something new to guess from.
    <TieForm
      key={(@ties.size, mentions.size)}
      extract={extract}
      mentions={mentions}
      phrase={phrase}
      taken={@ties.flat_map(tie => [tie.relative, tie.subject])}
      on.link={@is_adding = false}
    />
  } else {
    <button on.click={@is_adding = true}>"Link someone else by this phrase"</button>
  }
}

view TieForm(extract: Extract, mentions: [Mention], phrase: Span, taken: [Id], on.link) {
  var link = guess_link(extract.text, mentions, phrase, taken)
  var chosen_sex = Sex.unknown
  var tried: Tie? = none

  live known_sex = profile_of(@link.owner else 0)?.sex() else Sex.unknown
  live asks_parent = @link.kin is some(kin) and role_of(kin, @known_sex) is none
  live tie = @link.tie(if @asks_parent { @chosen_sex } else { @known_sex }, phrase)

  // It's worked out afresh, so that it goes away if an Undo clears up the conflict.
  live conflict = if @tie is some(tie) and @tried == tie {
    desk.archive.test_tie(tie)
  } else {
    none
  }

  fn save() {
    wanted = @tie else return
    @tried = wanted
    if @conflict is not none { return }
    if changes.attempt(it => it.add_tie(wanted.relative, wanted.role, wanted.subject, phrase)) {
      on.link()
    }
  }

  <form on.submit={save()}>
    <MentionSelect
      label="This person"
      extract={extract}
      mentions={mentions}
      chosen={edit @link.holder}
    />
    <label>
      "is the"
      <select value={edit @link.kin}>
        <option value="">"Choose…"</option>
        for kin in Kin.all { <option value={kin.name}>{kin.label}</option> }
      </select>
    </label>
    <MentionSelect label="of" extract={extract} mentions={mentions} chosen={edit @link.owner}/>
    if @asks_parent and @link.owner is not none {
      <label>
        "who is their"
        <select value={edit @chosen_sex}>
          <option value="unknown">"Choose…"</option>
          <option value="female">"mother"</option>
          <option value="male">"father"</option>
        </select>
      </label>
    }
    if @conflict is some(conflict) and @tried is some(tried) {
      <ConflictReport
        conflict={conflict}
        name={name_of(tried.subject, desk.archive, desk.profiles)}
      />
      <p class="muted">
        "If this record is right, then an earlier merger or tie is wrong, or two mentions have yet to be merged."
      </p>
    }
    <footer><button class="primary" disabled={@tie is none}>"Link them"</button></footer>
  </form>
}

view MentionSelect(label: Str, extract: Extract, mentions: [Mention], edit chosen: Id?) {
  <label>
    {label}
    <select value={edit @chosen}>
      <option value="">"Choose…"</option>
      for mention in mentions {
        <option value="{mention.id}">{option_text(extract, mentions, mention)}</option>
      }
    </select>
  </label>
}

// An extract often has the same words twice, so each is told apart by its turn.
fn option_text(extract: Extract, mentions: [Mention], mention: Mention) -> Text {
  words = words_at(extract.text, mention.span)
  alike = mentions.filter(it => words_at(extract.text, it.span) == words)
  turn = if alike.size > 1 { " #{(alike.find(mention) else 0) + 1}" } else { "" }
  person = profile_of(mention.id) else return "{words}{turn}"
  if mention.form != :name and person.main.id != mention.id {
    "{words}{turn} ({person.name()})"
  } else {
    "{words}{turn}"
  }
}

pub view TieList(ties: [Tie]) {
  <ul class="statements ties">
    for tie in ties {
      text = tie_text(tie, desk.archive, desk.profiles)
      <li>
        <span>{text}</span>
        <button
          class="ghost icon small"
          aria-label="Remove: {text}"
          title="Remove this tie"
          on.click={changes.attempt(it => it.remove_tie(tie.id))}
        >
          <Icon name={icons.x}/>
        </button>
      </li>
    }
  </ul>
}
