// The cells of a household's table. What's already marked is plain text, and a guess is a field.
import icons { Icon }
import text_search
import widgets/combobox { Option }
import ../matching/wording { detail_text }
import ../reading/details { Topic }
import ../reading/household_rows { Row }
import ../reading/household_table { has_wrong_age, lacks_name, relation_gap }
import ../reading/kin { Kin }
import ../reading/words { words_at }
import ../rules/records { Sex }
import ./mark_form { sex_label }

pub view LineCell(text: Str, at: Size, edit row: Row) {
  <label class="line">
    <input type="checkbox" aria-label="List row {at + 1}" checked={edit @row.is_included}/>
    <span class="turn">"{at + 1}"</span>
    <span class="words" class.left-out={not @row.is_included}>{words_at(text, @row.line)}</span>
  </label>
}

pub view NameCell(at: Size, edit row: Row) {
  <div class="cell">
    if @row.marked is some(marked) {
      <Known text={@row.label}/>
      for place, home in marked.homes key place { <Known text={detail_text(:lived_at(home))}/> }
    } else {
      is_wrong = @row.is_included and lacks_name(@row)
      <input
        aria-label="Name in row {at + 1}"
        aria-invalid={is_wrong}
        disabled={not @row.is_included}
        value={edit @row.label}
      />
      if is_wrong { <small class="danger">"Give a name."</small> }
    }
  </div>
}

pub view SexCell(at: Size, edit row: Row) {
  <div class="cell">
    if @row.marked is none {
      <select
        aria-label="Sex in row {at + 1}"
        disabled={not @row.is_included}
        value={edit @row.sex}
      >
        for choice in Sex.all { <option value={choice.name}>{sex_label(choice)}</option> }
      </select>
    } else {
      <Known text={sex_label(@row.sex)}/>
    }
  </div>
}

pub view AgeCell(at: Size, edit row: Row) {
  <div class="cell">
    for place, age in @row.marked_ages() key place { <Known text="{age}"/> }
    if @row.marked_ages().is_empty() {
      is_wrong = @row.is_included and has_wrong_age(@row)
      <input
        inputmode="numeric"
        aria-label="Age in row {at + 1}"
        aria-invalid={is_wrong}
        disabled={not @row.is_included}
        value={edit @row.age}
      />
      if is_wrong { <small class="danger">{Topic.age.hint}</small> }
    }
  </div>
}

pub view RelationCell(at: Size, edit row: Row, marked: [Text]) {
  <div class="cell">
    for place, tie in marked key place { <Known text={tie}/> }
    <select
      aria-label="Relation in row {at + 1}"
      disabled={not @row.is_included}
      value={edit @row.kin}
    >
      <option value="">
        if marked.is_empty() { "None" } else { "No other" }
      </option>
      for kin in Kin.all { <option value={kin.name}>{kin.label}</option> }
    </select>
  </div>
}

const most_owners = 2

pub view OwnersCell(at: Size, rows: [Row], on.change: List<Size>) {
  var search = ""

  // Listing every row for every other, at each key press, would slow a long table.
  var was_focused = false

  live row = rows[at]
  live gap = relation_gap(@row, rows)
  live is_full = @row.owners.size >= most_owners
  live options = List
    .filled_by(if @was_focused and not @is_full { rows.size } else { 0 }, other => Size(other))
    .filter(other => other != at and rows[other].is_included)
    .map(other => option_for(rows, other))
    .filter(it => @search.is_empty() or text_search.contains(it.label, text_search.fold(@search)))

  <div class="cell">
    <combobox.MultiSelect
      aria-label="Of in row {at + 1}"
      aria-invalid={@gap is not none}
      placeholder={if @row.owners.is_empty() { "Choose…" }}
      no_options={if @is_full { "It takes one row or two." } else { "No other row has that name." }}
      chosen={@row.owners.map(other => option_for(rows, other))}
      options={@options}
      on.focus={@was_focused = true}
      on.search={@search = value}
      on.change={on.change(
        value.map(it => Size(it.value.to_int() else panic("it's a row's place")))
      )}
    />
    if @gap is some(gap) { <small class="danger">{gap.hint}</small> }
  </div>
}

// Namesakes are told apart by their rows' numbers.
fn option_for(rows: [Row], at: Size) -> Option {
  Option { value: "{at}", label: "{at + 1}. {rows[at].label}" }
}

view Known(text: Str) {
  <span class="known" title="Already marked">
    <Icon name={icons.lock} aria-label="Already marked"/>{text}
  </span>
}
