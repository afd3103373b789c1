// Correcting a mention or an extract, and what becomes of its marks and its ties.
import test_tabs { BrowserTab, css, open_tab }
import ./driver {
  correct_text, go_to, link, merge_with, open_empty_farm, open_household, open_mention, paste,
  paste_marked, save_household, saved_records, state, tie_field, ties, word,
}

with test_tabs

test "a mention can be corrected, and unmarking it removes its ties" {
  tab = open_tab("/")
  tab.click("Parish book, arrivals, 1803")
  tab.click(word("Þóra Magnúsdóttir"))
  tab.click("Correct")
  tab.type("Name in the nominative", "Þórunn Magnúsdóttir")
  tab.click("Done")
  expect ties(tab) == ["Þórunn Magnúsdóttir is the mother of Jón Einarsson"]
  tab.click("Unmark")
  tab.click("Unmark it")
  expect ties(tab).is_empty() and tab.is_visible("Mark as a mention")
}

test "correcting an extract keeps its marks, and won't drop one unasked" {
  tab = open_tab("/")
  tab.click("Parish book, arrivals, 1803")
  correct_text(tab, "Jón Einarsson and his mother")
  expect tab.has_text(css("dialog .alert"), "would lose the mark on")
  tab.type("Text", "In May came Jón Einarsson, 21, and his mother Þórunn Magnúsdóttir, 50.")
  tab.type("Year", "1804")
  tab.click("Save extract")
  tab.click("Save as shown")
  expect tab.texts(css(".mention")) == ["Jón Einarsson", "his", "Þórunn Magnúsdóttir"]
  tab.click(word("Jón Einarsson"))
  expect tab.texts(css(".known .dates")) == ["b. c. 1783"]
}

test "a namesake who is added to an extract doesn't get another man's mark" {
  tab = open_empty_farm()
  paste(tab, "Deed", "1700", "Jón Pálsson sold it.")
  tab.click(word("Jón"))
  tab.click("Mark as a mention")
  correct_text(tab, "Jón Einarsson and Jón Pálsson sold it.")
  tab.reload()
  expect tab.texts(css(".mention")) == ["Jón Pálsson"]
}

// The page asks before a correction changes the words under a person's mark.

const head = "Jón Einarsson, bóndi, 40"
const misspelled = "Gudrun Jónsdóttir, dóttir hans, 10\nPall Jónsson, sonur hans, 8"
const mended = "Guðrún Jónsdóttir, dóttir hans, 10\nPáll Jónsson, sonur hans, 8"
const skipped = "Þóra Jónsdóttir, dóttir hans, 12"

fn open_misspelled() -> BrowserTab {
  tab = open_empty_farm()
  open_household(tab, "Manntal", "1835", "{head}\n{misspelled}")
  save_household(tab, "Hóll")
  tab
}

test "a mark that would pass to a sister is shown first, and declining changes nothing" {
  tab = open_misspelled()
  saved = saved_records(tab)
  correct_text(tab, "{head}\n{skipped}\n{mended}")
  expect tab.texts(css("dialog mark"))
    == ["Gudrun Jónsdóttir", "Pall Jónsson", "Þóra Jónsdóttir", "Páll Jónsson"]
  tab.click("Keep typing")
  expect saved_records(tab) == saved and tab.value("Text") == "{head}\n{skipped}\n{mended}"
}

test "a respelling is saved once it's agreed to, and a skipped line then goes in unasked" {
  tab = open_misspelled()
  correct_text(tab, "{head}\n{mended}")
  expect tab.texts(css("dialog mark"))
    == ["Gudrun Jónsdóttir", "Pall Jónsson", "Guðrún Jónsdóttir", "Páll Jónsson"]
  tab.click("Save as shown")

  correct_text(tab, "{head}\n{skipped}\n{mended}")
  expect tab.count(css("dialog")) == 0
  expect tab.texts(css("#text .mention")) == ["Jón Einarsson", "Guðrún Jónsdóttir", "Páll Jónsson"]
  tab.click(word("Guðrún Jónsdóttir"))
  expect tab.texts(css(".facts li")) == ["Aged 10", "Lives at Hóll"]
}

test "a pronoun is asked about too, and is read anew until Undo" {
  tab = open_empty_farm()
  paste_marked(tab, "Deed", "1800", "Una and his son Ari", names: 2)
  tab.click(word("his"))
  tab.click("Mark as a mention")
  was = saved_records(tab)
  correct_text(tab, "Una and her son Ari")
  expect tab.texts(css("dialog mark")) == ["his", "her"]
  tab.click("Save as shown")
  expect saved_records(tab).mentions.last().map(it => (it.label[..], it.sex.name))
    == ("her", "female")
  tab.click(word("her"))
  expect tab.has_text("It means Una (seen 1800)", "Likeliest")

  tab.click("Undo")
  expect saved_records(tab) == was
  expect was.mentions.last().map(it => (it.label[..], it.sex.name)) == ("his", "male")
}

test "an age or a kin phrase is corrected unasked" {
  text = each(misspelled.replace("10", "11"), misspelled.replace("sonur", "son"))
  tab = open_misspelled()
  correct_text(tab, "{head}\n{text}")
  expect tab.count(css("dialog")) == 0 and saved_records(tab).extracts[0].text == "{head}\n{text}"
}

// It asks where a mark goes when a correction adds or removes a namesake beside it.

const farmer = "Jón Jónsson, 45, farmer"

fn open_lone_farmer() -> BrowserTab {
  tab = open_empty_farm()
  paste_marked(tab, "Census", "1801", farmer)
  tab.click(word("Jón Jónsson"))
  state(tab, "Age", "45")
  tab
}

test "a namesake who is added on a mark's line is asked about, and declining changes nothing" {
  text = each("{farmer}, and Jón Jónsson, 12", "Jón Jónsson, 12, and {farmer}")
  is_escaped = each(false, true)
  tab = open_lone_farmer()
  saved = tab.stored(:unsent, "records")
  correct_text(tab, text)
  expect tab.stored(:unsent, "records") == saved
  expect tab.texts(css("dialog blockquote")) == [farmer, text]

  if is_escaped { tab.press("escape") } else { tab.click("Keep typing") }
  expect tab.count(css("dialog")) == 1 and tab.value("Text") == text
  expect tab.stored(:unsent, "records") == saved and tab.texts(css("#text")) == [farmer]
}

test "if the historian agrees, it's saved as it was shown" {
  tab = open_lone_farmer()
  correct_text(tab, "{farmer}, and Jón Jónsson, 12")
  expect tab.texts(css("dialog mark")) == ["Jón Jónsson", "Jón Jónsson"]
  tab.click("Save as shown")
  expect tab.count(css("dialog")) == 0
  tab.reload()
  expect tab.texts(css("#text .word"))
    == ["Jón Jónsson", "45", "farmer", "and", "Jón", "Jónsson", "12"]
  tab.click(word("Jón Jónsson"))
  expect tab.texts(css(".facts li")) == ["Aged 45"]
}

test "a namesake on a line of his own is saved unasked, and the lines can then be joined" {
  tab = open_lone_farmer()
  for joint in ["\n", ", and "] {
    correct_text(tab, "Jón Jónsson, 12{joint}{farmer}")
    expect tab.count(css("dialog")) == 0
    expect tab.texts(css("#text .word")).filter(it => it != "and")
      == ["Jón", "Jónsson", "12", "Jón Jónsson", "45", "farmer"]
  }
}

test "a correction that's refused isn't asked about" {
  tab = open_empty_farm()
  paste_marked(tab, "Census", "1801", "{farmer}\nUna, 40")
  correct_text(tab, "{farmer}, and Jón Jónsson, 12")
  expect tab.count(css("dialog")) == 1
  expect tab.has_text(css("dialog .alert"), "would lose the mark on “Una”")
}

test "it asks again if another tab has meanwhile marked more than was shown" {
  other = open_lone_farmer()
  other.click(word("farmer"))
  tab = open_tab("/")
  correct_text(tab, "{farmer}, and Jón Jónsson, 12, no farmer")
  other.click("Mark as a mention")
  saved = tab.stored(:unsent, "records")
  tab.click("Save as shown")
  expect tab.stored(:unsent, "records") == saved
  expect tab.texts(css("dialog mark")) == ["Jón Jónsson", "farmer", "Jón Jónsson", "farmer"]
  tab.click("Save as shown")
  expect other.texts(css("#text")) == ["{farmer}, and Jón Jónsson, 12, no farmer"]
}

test "agreeing doesn't undo a correction that another tab made meanwhile" {
  other = open_lone_farmer()
  tab = open_tab("/")
  correct_text(tab, "{farmer}, and Jón Jónsson, 12")
  correct_text(other, "{farmer} at Hóll")
  tab.click("Save as shown")
  expect other.texts(css("#text")) == ["{farmer} at Hóll"]
  expect tab.has_text(css("dialog .alert"), "another tab")
}

// A parent's ties follow a correction of their sex, or else the correction is refused.

test "a Helgi who is corrected to Helga is then a mother" {
  tab = open_empty_farm()
  paste_marked(tab, "Deed", "1700", "Ari, son of Helgi", names: 2)
  correct_text(tab, "Ari, son of Helga")
  tab.click("Save as shown")
  link(tab, "son")
  expect ties(tab) == ["Helga is the mother of Ari"]
}

fn open_deed(parent: Str) -> BrowserTab {
  tab = open_empty_farm()
  paste_marked(tab, "Deed", "1800", "Ari, son of {parent}")
  link(tab, "son")
  tab
}

fn correct_mention(tab: BrowserTab, mention: Str, name: Str, sex: Str) {
  tab.click(word(mention))
  tab.click("Correct")
  tab.type("Name in the nominative", name)
  tab.type("Sex", sex)
  tab.click("Done")
}

test "a parent who is corrected in the text changes role, and one Undo brings back both" {
  (was, old_role, now, new_role) =
    each(("Helgi", "father", "Helga", "mother"), ("Helga", "mother", "Helgi", "father"))

  tab = open_deed(was)
  correct_text(tab, "Ari, son of {now}")
  tab.click("Save as shown")
  expect ties(tab) == ["{now} is the {new_role} of Ari"]
  tab.click(word(now))
  expect tab.count(css(".second-look")) == 0
  tab.click("Undo")
  expect tab.texts(css("#text")) == ["Ari, son of {was}"]
  expect ties(tab) == ["{was} is the {old_role} of Ari"]
}

test "Correct saves the sex that's chosen, and the tie follows unless that's Not known" {
  (sex, saved, role) = each(("Female", "female", "mother"), ("Not known", "unknown", "father"))
  tab = open_deed("Helgi")
  correct_mention(tab, "Helgi", "Helga", sex)
  expect ties(tab) == ["Helga is the {role} of Ari"]
  tab.click("Correct")
  expect tab.value("Sex") == saved
}

// The son of Helgi has been merged with the son of Guðrún, and the deed is open.
fn open_merged_aris() -> BrowserTab {
  tab = open_deed("Helgi")
  paste_marked(tab, "Will", "1810", "Ari, son of Guðrún")
  link(tab, "son")
  tab.click(word("Ari"))
  merge_with(tab, "Ari (seen 1800)")
  tab.click("Deed, 1800")
  tab
}

type Way = in_the_text | by_correct

fn correct_to_helga(tab: BrowserTab, way: Way) {
  match way {
    :in_the_text => correct_text(tab, "Ari, son of Helga")
    :by_correct => correct_mention(tab, "Helgi", "Helga", "Female")
  }
}

test "a correction that gives a man two mothers is refused, until he's unmerged" {
  set_time_limit(120s)
  way = each(Way.all)
  tab = open_merged_aris()
  saved = tab.stored(:unsent, "records")
  correct_to_helga(tab, way)

  expect tab.texts(css(".conflict h4")) == ["Refused: Ari would have two birth mothers."]
  expect tab.texts(css(".conflict .statement"))
    == ["Helga is the mother of Ari", "Guðrún is the mother of Ari"]
  expect tab.texts(css(".conflict figcaption")) == ["Deed, 1800", "Will, 1810"]
  deed = if way == :in_the_text { "Ari, son of Helga" } else { "Ari, son of Helgi" }
  expect tab.texts(css(".conflict blockquote")) == [deed, "Ari, son of Guðrún"]
  expect tab.stored(:unsent, "records") == saved
  expect tab.texts(css("#text")) == ["Ari, son of Helgi"]
  if way == :in_the_text {
    expect tab.value("Text") == "Ari, son of Helga"
    tab.click("Cancel")
  } else {
    expect tab.value("Name in the nominative") == "Helga" and tab.value("Sex") == "female"
  }

  go_to(tab, "People")
  tab.click("Ari (seen 1800)")
  tab.click("Unmerge Ari (Will, 1810) and Ari (Deed, 1800)")
  go_to(tab, "Records")
  tab.click("Deed, 1800")
  correct_to_helga(tab, way)
  if way == :in_the_text { tab.click("Save as shown") }
  expect ties(tab) == ["Helga is the mother of Ari"]
  open_mention(tab, "Will, 1810", "Ari")
  expect tab.texts(css(".choice .verdict")) == ["Refused: two mothers"]
}

test "a refusal goes once the form is changed, or Undo takes back the merger" {
  tab = open_merged_aris()
  correct_to_helga(tab, :in_the_text)
  tab.type("Text", "Ari, son of Helg")
  expect tab.count(css(".conflict")) == 0
  tab.click("Cancel")

  correct_to_helga(tab, :by_correct)
  tab.type("Name in the nominative", "Halla")
  expect tab.count(css(".conflict")) == 0
  tab.click("Done")
  expect tab.count(css(".conflict")) == 1 and tab.count(css(".conflict button")) == 0
  tab.click("Undo")
  expect tab.count(css(".conflict")) == 0
  tab.click("Done")
  expect ties(tab) == ["Halla is the mother of Ari"]
}

test "a refusal quotes the text as it was typed, and names a pronoun's person as corrected" {
  tab = open_empty_farm()
  paste_marked(tab, "Deed", "1800", "Helgi and his son Ari\nUna, his mother")
  tab.click(css(".word:nth-child(5)"))
  tab.click("Mark as a mention")
  tab.click("It means Helgi (seen 1800)")
  link(tab, "son")
  tab.click(word("mother"))
  tab.type("of", "Ari")
  tab.click("Link them")

  correct_text(tab, "Helga and her son Ari, 12, at Hóll\nUna, his mother")
  expect tab.texts(css(".conflict .statement"))
    == ["Helga is the mother of Ari", "Una is the mother of Ari"]
  expect tab.texts(css(".conflict mark")) == ["her son", "Ari", "Ari", "Una", "his mother"]
}

test "a tie that would say what another does is refused, with both passages" {
  tab = open_deed("Helgi")
  tab.click("Link someone else by this phrase")
  tab.type("This person", "Helgi")
  tab.type("is the", "mother")
  tab.type(tie_field(3), "Ari")
  tab.click("Link them")
  correct_mention(tab, "Helgi", "Helga", "Female")
  expect tab.texts(css(".conflict h4")) == ["Refused: the mother of Ari is already marked."]
  expect tab.count(css(".conflict blockquote")) == 2
  expect ties(tab) == ["Helgi is the father of Ari", "Helgi is the mother of Ari"]
}
