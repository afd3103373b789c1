// A parent's ties follow a correction of their sex, or else the correction is refused.
import test_tabs { BrowserTab, css }
import ./driver {
  correct_text, go_to, link, merge_with, open_empty_farm, open_mention, paste_marked, tie_field,
  ties, word,
}

with test_tabs

fn open_deed(parent: Str) -> BrowserTab {
  tab = open_empty_farm()
  paste_marked(tab, "Deed", "1800", "Ari, son of {parent}")
  link(tab, "son")
  tab
}

fn correct_mention(tab: BrowserTab, mention: Str, name: Str, sex: Str) {
  tab.click(word(mention))
  tab.click("Correct")
  tab.type("Name in the nominative", name)
  tab.type("Sex", sex)
  tab.click("Done")
}

test "a parent who is corrected in the text changes role, and one Undo brings back both" {
  (was, old_role, now, new_role) =
    each(("Helgi", "father", "Helga", "mother"), ("Helga", "mother", "Helgi", "father"))

  tab = open_deed(was)
  correct_text(tab, "Ari, son of {now}")
  tab.click("Save as shown")
  expect ties(tab) == ["{now} is the {new_role} of Ari"]
  tab.click(word(now))
  expect tab.count(css(".second-look")) == 0
  tab.click("Undo")
  expect tab.texts(css("#text")) == ["Ari, son of {was}"]
  expect ties(tab) == ["{was} is the {old_role} of Ari"]
}

test "Correct saves the sex that's chosen, and the tie follows unless that's Not known" {
  (sex, saved, role) = each(("Female", "female", "mother"), ("Not known", "unknown", "father"))
  tab = open_deed("Helgi")
  correct_mention(tab, "Helgi", "Helga", sex)
  expect ties(tab) == ["Helga is the {role} of Ari"]
  tab.click("Correct")
  expect tab.value("Sex") == saved
}

// The son of Helgi has been merged with the son of Guðrún, and the deed is open.
fn open_merged_aris() -> BrowserTab {
  tab = open_deed("Helgi")
  paste_marked(tab, "Will", "1810", "Ari, son of Guðrún")
  link(tab, "son")
  tab.click(word("Ari"))
  merge_with(tab, "Ari (seen 1800)")
  tab.click("Deed, 1800")
  tab
}

type Way = in_the_text | by_correct

fn correct_to_helga(tab: BrowserTab, way: Way) {
  match way {
    :in_the_text => correct_text(tab, "Ari, son of Helga")
    :by_correct => correct_mention(tab, "Helgi", "Helga", "Female")
  }
}

test "a correction that gives a man two mothers is refused, until he's unmerged" {
  set_time_limit(120s)
  way = each(Way.all)
  tab = open_merged_aris()
  saved = tab.stored(:unsent, "records")
  correct_to_helga(tab, way)

  expect tab.texts(css(".conflict h4")) == ["Refused: Ari would have two birth mothers."]
  expect tab.texts(css(".conflict .statement"))
    == ["Helga is the mother of Ari", "Guðrún is the mother of Ari"]
  expect tab.texts(css(".conflict figcaption")) == ["Deed, 1800", "Will, 1810"]
  deed = if way == :in_the_text { "Ari, son of Helga" } else { "Ari, son of Helgi" }
  expect tab.texts(css(".conflict blockquote")) == [deed, "Ari, son of Guðrún"]
  expect tab.stored(:unsent, "records") == saved
  expect tab.texts(css("#text")) == ["Ari, son of Helgi"]
  if way == :in_the_text {
    expect tab.value("Text") == "Ari, son of Helga"
    tab.click("Cancel")
  } else {
    expect tab.value("Name in the nominative") == "Helga" and tab.value("Sex") == "female"
  }

  go_to(tab, "People")
  tab.click("Ari (seen 1800)")
  tab.click("Unmerge Ari (Will, 1810) and Ari (Deed, 1800)")
  go_to(tab, "Records")
  tab.click("Deed, 1800")
  correct_to_helga(tab, way)
  if way == :in_the_text { tab.click("Save as shown") }
  expect ties(tab) == ["Helga is the mother of Ari"]
  open_mention(tab, "Will, 1810", "Ari")
  expect tab.texts(css(".choice .verdict")) == ["Refused: two mothers"]
}

test "a refusal goes once the form is changed, or Undo takes back the merger" {
  tab = open_merged_aris()
  correct_to_helga(tab, :in_the_text)
  tab.type("Text", "Ari, son of Helg")
  expect tab.count(css(".conflict")) == 0
  tab.click("Cancel")

  correct_to_helga(tab, :by_correct)
  tab.type("Name in the nominative", "Halla")
  expect tab.count(css(".conflict")) == 0
  tab.click("Done")
  expect tab.count(css(".conflict")) == 1 and tab.count(css(".conflict button")) == 0
  tab.click("Undo")
  expect tab.count(css(".conflict")) == 0
  tab.click("Done")
  expect ties(tab) == ["Halla is the mother of Ari"]
}

test "a refusal quotes the text as it was typed, and names a pronoun's person as corrected" {
  tab = open_empty_farm()
  paste_marked(tab, "Deed", "1800", "Helgi and his son Ari\nUna, his mother")
  tab.click(css(".word:nth-child(5)"))
  tab.click("Mark as a mention")
  tab.click("It means Helgi (seen 1800)")
  link(tab, "son")
  tab.click(word("mother"))
  tab.type("of", "Ari")
  tab.click("Link them")

  correct_text(tab, "Helga and her son Ari, 12, at Hóll\nUna, his mother")
  expect tab.texts(css(".conflict .statement"))
    == ["Helga is the mother of Ari", "Una is the mother of Ari"]
  expect tab.texts(css(".conflict mark")) == ["her son", "Ari", "Ari", "Una", "his mother"]
}

test "a tie that would say what another does is refused, with both passages" {
  tab = open_deed("Helgi")
  tab.click("Link someone else by this phrase")
  tab.type("This person", "Helgi")
  tab.type("is the", "mother")
  tab.type(tie_field(3), "Ari")
  tab.click("Link them")
  correct_mention(tab, "Helgi", "Helga", "Female")
  expect tab.texts(css(".conflict h4")) == ["Refused: the mother of Ari is already marked."]
  expect tab.count(css(".conflict blockquote")) == 2
  expect ties(tab) == ["Helgi is the father of Ari", "Helgi is the mother of Ari"]
}
