// Says how some words mention a person, whether they're being marked or corrected.
import unicode
import ../reading/spotting { Reading }
import ../rules/records { Form, Sex }

table form_label(form: Form) -> Str {
  :name        => "A name"
  :pronoun     => "A pronoun"
  :description => "A description"
}

pub table sex_label(sex: Sex) -> Str {
  :unknown => "Not known"
  :male    => "Male"
  :female  => "Female"
}

pub view MarkForm(words: Str, guess: Reading, accept: Str, on.save: Reading, ...form) {
  var form = guess.form
  var name = guess.label
  var sex = guess.sex

  live label: Text = if @form == :name { unicode.words(@name).join(" ") } else { words }

  <form on.submit={on.save(Reading { form: @form, label: @label, sex: @sex })} ...>
    <div class="fields">
      <label>
        "These words are"
        <select value={edit @form}>
          for choice in Form.all {
            <option value={choice.name}>{form_label(choice)}</option>
          }
        </select>
      </label>
      <label>
        "Sex"
        <select value={edit @sex}>
          for choice in Sex.all { <option value={choice.name}>{sex_label(choice)}</option> }
        </select>
      </label>
    </div>
    if @form == :name {
      <label>"Name in the nominative" <input value={edit @name}/></label>
    }
    <footer><button class="primary" disabled={@label.is_empty()}>{accept}</button></footer>
  </form>
}
