// Where the historian is on the page. Undo can take away what an id here points to, so each is
// looked up afresh.
import ../rules/records { Id, Span }
import ../sample/sample { sample_records }
import ./desk

// The text is kept too, since a span means nothing once that has changed.
data Selection { extract: Id, text: Text, span: Span }

// The sample opens at its best question: which Jón took the driftwood?
const opening: Selection = find_opening()

fn find_opening() -> Selection {
  jon = sample_records.mentions.last_where(it => it.label == "Jón") else panic("he's in the sample")
  court_book = sample_records.extract(jon.extract) else panic("the sample is whole")
  Selection { extract: court_book.id, text: court_book.text, span: jon.span }
}

pub table Screen | label: Str {
  records        | "Records"
  matches        | "Matches"
  people         | "People"
  unresolved     | "Unresolved"
}

pub var screen = Screen.records
var chosen_extract: Id? = opening.extract

// This is any of the person's mentions, so that a merger doesn't lose them.
var chosen_person: Id? = none

// On a phone a selection covers half of the screen, which is no way to begin.
var selected: Selection? = if Window.matches_media("(width < 50rem)") { none } else { opening }

// The pairs of mentions being compared. The last is on show, and the others are waiting on it.
pub var comparisons: List<(Id, Id)> = []

pub live extracts = desk.records.extracts.sorted_by(it => it.order())
pub live extract = @extracts.get(@extracts.find_where(it => it.id == @chosen_extract) else 0)

pub live selection: Span? = if @selected is some(it)
    and @extract is some(open)
    and (it.extract, it.text) == (open.id, open.text) {
  it.span
} else {
  none
}

pub live person = if @chosen_person is some(mention) and desk.records.mention(mention) is not none {
  desk.profiles.get(desk.archive.people.of(mention))
} else {
  desk.profiles.get(desk.survey.individuals().first() else 0)
}

pub fn go_to(next: Screen) { @screen = next }

pub fn start_over() {
  go_to(:records)
  open_extract(opening.extract)
  @chosen_person = none
}

pub fn open_extract(id: Id) {
  @chosen_extract = id
  @selected = none
}

pub fn select(span: Span) {
  open = @extract else return
  @selected = Selection { extract: open.id, text: open.text, span }
}

pub fn reveal_selection() { Window.scroll_into_view("selected") }

pub fn show_words(extract: Id, span: Span) {
  stop_comparing()
  go_to(:records)
  open_extract(extract)
  select(span)
  reveal_selection()
}

pub fn show_person(mention: Id) {
  @chosen_person = mention
  go_to(:people)
  Window.focus("life")
  Window.scroll_to("life")
}

pub fn clear_selection() { @selected = none }

// A comparison is over once another tab has merged the pair, or unmarked one of them.
task drop_stale_comparison {
  restart on desk.records

  @comparisons.retain(((first, second)) => {
    desk.records.mention(first) is not none
      and desk.records.mention(second) is not none
      and not desk.archive.people.are_one(first, second)
  })
}

pub fn compare(first: Id, second: Id) { @comparisons = [(first, second)] }

// Turns to another pair, on which the one that's being compared depends.
pub fn compare_first(first: Id, second: Id) { @comparisons.push((first, second)) }

pub fn finish_comparison() { _ = @comparisons.pop() }

pub fn stop_comparing() { @comparisons.clear() }
