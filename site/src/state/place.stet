// Where the historian is on the page. Undo can take away what an id here points to, so each is
// looked up afresh.
import ../rules/records { Id, Span }
import ./desk

// The text is kept too, since a span means nothing once that has changed.
data Selection { extract: Id, text: Text, span: Span }

pub table Screen | label: Str {
  records        | "Records"
  matches        | "Matches"
  people         | "People"
  unresolved     | "Unresolved"
}

pub var screen = Screen.records
var chosen_extract: Id? = none

// This is any of the person's mentions, so that a merger doesn't lose them.
var chosen_person: Id? = none
var selected: Selection? = none

// The pairs of mentions being compared. The last is on show, and the others are waiting on it.
pub var comparisons: List<(Id, Id)> = []

pub live extracts = desk.records.extracts.sorted_by(it => it.order())
pub live extract = @extracts.get(@extracts.find_where(it => it.id == @chosen_extract) else 0)

pub live selection: Span? = if @selected is some(it)
    and @extract is some(open)
    and (it.extract, it.text) == (open.id, open.text) {
  it.span
} else {
  none
}

pub live person = if @chosen_person is some(mention) and desk.records.mention(mention) is not none {
  desk.profiles.get(desk.archive.people.of(mention))
} else {
  desk.profiles.get(desk.survey.individuals().first() else 0)
}

pub fn go_to(next: Screen) { @screen = next }

pub fn open_extract(id: Id) {
  @chosen_extract = id
  @selected = none
}

pub fn select(span: Span) {
  open = @extract else return
  @selected = Selection { extract: open.id, text: open.text, span }
}

pub fn show_words(extract: Id, span: Span) {
  stop_comparing()
  go_to(:records)
  open_extract(extract)
  select(span)
}

pub fn show_person(mention: Id) {
  @chosen_person = mention
  go_to(:people)
  Window.focus("life")
}

pub fn clear_selection() { @selected = none }

pub fn compare(first: Id, second: Id) { @comparisons = [(first, second)] }

// Turns to another pair, on which the one that's being compared depends.
pub fn compare_first(first: Id, second: Id) { @comparisons.push((first, second)) }

pub fn finish_comparison() { _ = @comparisons.pop() }

pub fn stop_comparing() { @comparisons.clear() }
