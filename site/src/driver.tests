// Steps that the page tests share. A step that only one subject needs stays in that subject's file.
import json
import test_tabs { BrowserTab, css, open_tab, wait }
import ./reading/words { is_capitalized }
import ./rules/loading { read_records }
import ./rules/records { Records }
import ./sample/scribe { Scribe }

pub fn open_empty_farm() -> BrowserTab {
  tab = open_tab("/")
  tab.click("Start your own farm")
  tab
}

pub fn open_on(scribe: Scribe) -> BrowserTab {
  tab = open_tab("/")
  tab.store(:unsent, "records", json.encode(scribe.archive.records))
  tab.reload()
  tab
}

pub fn paste(tab: BrowserTab, source: Str, year: Str, text: Str) {
  tab.click("Paste an extract")
  tab.type("Source", source)
  tab.type("Year", year)
  tab.type("Text", text)
  tab.click("Save extract")
}

// A word or a mention in the open extract.
pub fn word(text: Str) -> Text { css(".word", text: text) }

pub fn open_mention(tab: BrowserTab, extract: Str, mention: Str) {
  tab.click(extract)
  tab.click(word(mention))
}

pub fn go_to(tab: BrowserTab, screen: Str) {
  label = tab.texts(css("[role=tab]")).first_where(it => it.starts_with(screen))
    else panic("there's such a tab")
  tab.click(css("[role=tab]", text: label))
}

pub fn counts(tab: BrowserTab) -> List<Text> { tab.texts(css(".count")) }

// Accepts the guess for the phrase that has this word.
pub fn link(tab: BrowserTab, kin: Str) {
  tab.click(word(kin))
  tab.click("Link them")
}

// Adds a statement to the mention that's selected.
pub fn state(tab: BrowserTab, kind: Str, statement: Str) {
  tab.type("Kind of statement", kind)
  tab.type("Statement", statement)
  tab.click("Add")
}

// The opening paragraph of someone's life story, as Copy gives it.
pub fn copied_summary(tab: BrowserTab, person: Str) -> Text {
  go_to(tab, "People")
  tab.click(person)
  tab.click("Copy")
  (tab.copied() else panic("the story was copied")).lines()[2]
}

// A field of the form for a tie. Its label won't do, since the extract may have the word "of" too.
pub fn tie_field(place: Int) -> Text { css("#margin label:nth-of-type({place}) select") }

// What the form for a tie has filled in, as "This person / is the / of".
pub fn guess(tab: BrowserTab) -> Text {
  fields = [1, 2, 3].map(place => match tab.value(tie_field(place)) {
    "" => "–"
    chosen => tab.texts(css("#margin option[value='{chosen}']"))[0]
  })

  expect tab.is_disabled("Link them") == fields.has("–")
  fields.join(" / ")
}

// Pastes an extract, and marks all of its names. The button has to count `names`, if that's given.
pub fn paste_marked(tab: BrowserTab, source: Str, year: Str, text: Str, names: Int? = none) {
  paste(tab, source, year, text)
  match names {
    some(count) => tab.click("Mark {count.with_noun("name")}")
    none => tab.click(css(".leaf footer button"))
  }
}

// The family ties of the open extract.
pub fn ties(tab: BrowserTab) -> List<Text> { tab.texts(css(".stated li")) }

pub fn correct_text(tab: BrowserTab, text: Str) {
  tab.click("Correct this extract")
  tab.type("Text", text)
  tab.click("Save extract")
}

// Merges the two who are being compared.
pub fn merge_with_reason(tab: BrowserTab) {
  tab.type("Your reason", "The priest says so")
  tab.click("Merge them")
}

// Merges the mention that's selected with a namesake.
pub fn merge_with(tab: BrowserTab, namesake: Str) {
  tab.click("Compare with {namesake}")
  merge_with_reason(tab)
}

pub fn saved_records(tab: BrowserTab) -> Records {
  read_records(tab.stored(:unsent, "records") else "") else panic("they were saved")
}

// Chooses Save a copy, and returns what's in the file.
pub fn save_copy(tab: BrowserTab) -> Text {
  tab.click("More")
  tab.click("Save a copy")
  tab.downloads()[0].text()
}

pub fn open_file(tab: BrowserTab, name: Str, text: Str) {
  tab.add_file(name, "application/json", text.bytes)
  tab.type(css("input[type=file]"), name)
  wait(1s)
}

// The last step is undone in between, so that only the file can bring it back.
pub fn reopen_from_copy(tab: BrowserTab) {
  saved = save_copy(tab)
  tab.click("Undo")
  open_file(tab, "farm.json", saved)
  tab.click("Replace")
}

// Pastes an extract whose lines are parted by slashes, and opens its table.
pub fn open_household(tab: BrowserTab, source: Str, year: Str, text: Str) {
  paste(tab, source, year, text.replace(" / ", "\n"))
  tab.click("Read as a household")
}

pub fn save_household(tab: BrowserTab, farm: Str) {
  tab.type("Farm", farm)
  tab.click("Save household")
}

// Saves each as a household at Hóll in its year, and turns to Matches. A name with a byname, such
// as "yngri" or "á Hóli", is typed whole. The table has to guess any other.
pub fn open_households(households: [(Int, Text)]) -> BrowserTab {
  tab = open_empty_farm()
  for (year, text) in households {
    open_household(tab, "Manntal", "{year}", text)
    for at, line in text.split_text(" / ").list() {
      (field, name) = ("Name in row {at + 1}", line.cut(',').0)
      if name.words().any(it => not is_capitalized(it)) { tab.type(field, name) }
      expect tab.value(field) == name
    }

    save_household(tab, "Hóll")
  }

  go_to(tab, "Matches")
  tab
}

// The words on the button for strong matches, if it's there.
pub fn offer(tab: BrowserTab) -> List<Text> { tab.texts(css(".matches > button.primary")) }

// Each card under "Could be one person", as its verdict and the two names.
pub fn cards(tab: BrowserTab) -> List<Text> {
  names = tab.texts(css(".matches .match .name"))
  verdicts = tab.texts(css(".matches .match .verdict"))
  List.filled_by(verdicts.size, at => "{verdicts[at]}: {names[at * 2]} / {names[at * 2 + 1]}")
}
