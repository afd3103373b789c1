// One tab never erases what another has saved, or what's being typed in it.
import random
import test_tabs { BrowserTab, css, open_tab }
import ./driver {
  correct_text, counts, go_to, open_empty_farm, open_household, paste, paste_marked, save_copy,
  save_household, saved_records, state, word,
}
import ./rules/loading { read_records }

with test_tabs

test "two tabs share the records, and neither can undo the other's work" {
  jons = "Compare Jón (b. 1781) with Jón Einarsson (b. c. 1781)"
  (tab, other) = (open_tab("/"), open_tab("/"))
  paste(tab, "Deed", "1700", "Ari")
  go_to(tab, "Matches")
  tab.click(jons)

  go_to(other, "Matches")
  other.click(jons)
  other.click("Merge them")
  expect counts(tab) == ["8", "2", "8", "5"]
    and tab.count(css("dialog")) == 0
    and tab.is_disabled("Undo")
  other.click("Undo")
  expect tab.count(css("dialog")) == 0
}

// Another tab adds a will of 1701, and this one doesn't hear of it, as when it's frozen.
fn miss_a_will(tab: BrowserTab) {
  other = open_tab("/", browser: "elsewhere")
  other.store(:unsent, "records", tab.stored(:unsent, "records"))
  paste(other, "Will", "1701", "Una")
  tab.store(:unsent, "records", other.stored(:unsent, "records"), is_heard: false)
}

test "a tab that has missed another's work catches up, and keeps what was typed" {
  tab = open_empty_farm()
  miss_a_will(tab)
  paste(tab, "Tax roll", "1702", "Páll")
  expect tab.texts(css(".shelf .year")) == ["1701"]
  tab.click("Save extract")
  tab.reload()
  expect tab.texts(css(".shelf .year")) == ["1701", "1702"]
}

// The claims in app.stet say that there's no other way to save.
type Saving = change | correction | merger | strong_matches | replacement | undo | redo

test "no way of saving writes over work that the tab has missed" {
  saving = each(Saving.all)
  is_unsaved = each(false, true)
  tab = open_empty_farm()
  paste_marked(tab, "Deed", "1700", "Ari Pálsson sold it. Ari signed, and he left.", names: 2)
  if saving == :strong_matches {
    for name in ["Ari Pálsson", "Ari"] {
      tab.click(word(name))
      state(tab, "Born in", "1650")
      state(tab, "Died in", "1700")
    }
  }

  tab.click(word("he"))
  tab.click("Mark as a mention")
  tab.set_storage_full(is_unsaved)
  tab.click("Undo")
  tab.set_storage_full(false)
  miss_a_will(tab)
  saved = tab.stored(:unsent, "records")

  match saving {
    :change => tab.click("Mark as a mention")
    :correction => {
      tab.click("Correct this extract")
      tab.type("Source", "Deed of sale")
      tab.click("Save extract")
    }
    :merger => {
      tab.click(word("Ari"))
      tab.click("Compare with Ari Pálsson (seen 1700)")
      tab.type("Your reason", "The seller signs")
      tab.click("Merge them")
    }
    :strong_matches => {
      go_to(tab, "Matches")
      tab.click("Merge 1 strong match")
      expect tab.count(css(".toast")) == 1
      go_to(tab, "Records")
    }
    :replacement => for step in ["More", "Start an empty farm", "Replace"] { tab.click(step) }
    :undo => tab.click("Undo")
    :redo => tab.click("Redo")
  }

  expect tab.stored(:unsent, "records") == saved
  expect tab.has_text(css(".toast"), "changed in another tab")
  if is_unsaved {
    expect tab.texts(css(".shelf .year")) == ["1700"]
      and tab.has_text(css(".notice"), "isn't saved")
  } else {
    expect tab.texts(css(".shelf .year")) == ["1700", "1701"]
    expect tab.count(css(".toolbar button[disabled]")) == 2
  }
}

// The first tab is part way through correcting a deed.
fn open_two_tabs() -> (BrowserTab, BrowserTab) {
  other = open_empty_farm()
  paste(other, "Deed", "1700", "Ari")
  tab = open_tab("/")
  tab.click("Correct this extract")
  tab.type("Text", "Ari sold it")
  (tab, other)
}

test "a correction doesn't undo one that another tab made meanwhile" {
  (tab, other) = open_two_tabs()
  correct_text(other, "Ari and an hour's work")
  tab.click("Save extract")
  expect other.texts(css("#text")) == ["Ari and an hour's work"]
  expect tab.value("Text") == "Ari sold it" and tab.has_text(css("dialog .alert"), "another tab")
}

test "a correction stays open when another tab adds an earlier extract" {
  (tab, other) = open_two_tabs()
  paste(other, "Will", "1600", "Una")
  tab.click("Save extract")
  expect tab.texts(css("#text")) == ["Ari sold it"]
}

test "a correction's typing outlasts its extract, however another tab removes that" {
  steps: List<Text> =
    each(["Delete this extract", "Delete"], ["Undo"], ["More", "Load the sample farm", "Replace"])

  (tab, other) = open_two_tabs()
  for step in steps { other.click(step) }
  saved = tab.stored(:unsent, "records")
  tab.click("Save extract")
  expect tab.value("Text") == "Ari sold it" and tab.stored(:unsent, "records") == saved
}

test "a tab that couldn't save keeps its work on show, and leaves what another saved since" {
  (tab, other) = (open_empty_farm(), open_tab("/"))
  tab.set_storage_full(true)
  paste(tab, "Deed", "1700", "Ari")
  tab.set_storage_full(false)
  paste(other, "Will", "1701", "Guðrún Pálsdóttir")

  tab.click("Undo")
  expect other.texts(css("#text")) == ["Guðrún Pálsdóttir"]
  expect tab.texts(css(".toast")).count(it => it.contains("changed in another tab")) == 1
  paste(tab, "Tax roll", "1702", "Una")
  expect tab.value("Text") == "Una"
  expect tab.texts(css(".toast"))[0].contains("changed in another tab")
  tab.click("Cancel")

  expect tab.texts(css(".shelf .year")) == ["1700"] and tab.texts(css("#text")) == ["Ari"]
  expect tab.has_text(css(".notice"), "isn't saved")
  expect read_records(save_copy(tab))?.extracts.map(it => it.text) == ["Ari"]
  tab.reload()
  for it in [tab, other] {
    expect it.texts(css(".shelf .year")) == ["1701"]
    expect it.texts(css("#text")) == ["Guðrún Pálsdóttir"]
  }
}

test "a household's table stays open when it's refused for another tab's work" {
  (tab, other) = (open_empty_farm(), open_tab("/"))
  tab.set_storage_full(true)
  open_household(tab, "Manntal", "1835", "Jón Einarsson, bóndi, 40 / Una, kona hans, 38")
  tab.type("Age in row 2", "39")
  tab.set_storage_full(false)
  paste(other, "Will", "1701", "Ari")

  save_household(tab, "Hóll")
  expect tab.has_text(css(".toast"), "changed in another tab")
    and tab.has_text(css(".toast"), "Save a copy")
  expect tab.value("Age in row 2") == "39" and tab.value("Farm") == "Hóll"
  expect years_shown(other) == ["1701"]
    and saved_records(other).extracts.map(it => it.text) == ["Ari"]
}

type Act = paste | undo | redo | reload

fn years_shown(tab: BrowserTab) -> List<Text> { tab.texts(css(".shelf .year")) }

fn years_saved(tab: BrowserTab) -> List<Text> {
  saved_records(tab).extracts.map(it => "{it.year else 0}")
}

// Opening the tabs is the slow part, so this takes a few long sessions.
test "whatever two tabs do, each saves only over what it has shown, and is refused only otherwise" {
  set_time_limit(120s)
  var dice = random.new(each(0..8))
  tabs = [open_empty_farm(), open_tab("/")]

  // Undo would otherwise bring the sample back.
  tabs[0].reload()

  // What was saved when each tab last showed just that, with no warning.
  var seen: List<List<Text>> = [[], []]
  for at in 0..30 {
    (own, act, is_full) = (dice.below(2), Act.all[dice.below(4)], dice.below(3) == 0)
    tab = tabs[own]
    (shown, saved) = (years_shown(tab), years_saved(tab))
    tab.set_storage_full(is_full)
    match act {
      :paste => paste(tab, "Deed", "{1700 + at}", "Ari")
      :undo => if not tab.is_disabled("Undo") { tab.click("Undo") }
      :redo => if not tab.is_disabled("Redo") { tab.click("Redo") }
      :reload => tab.reload()
    }

    tab.set_storage_full(false)
    if tab.is_visible("Cancel") { tab.click("Cancel") }
    if act == :reload {
      expect years_shown(tab) == saved and years_saved(tab) == saved
    } else if seen[own] != saved {
      expect years_shown(tab) == shown and years_saved(tab) == saved
    } else if act == :paste {
      expect years_shown(tab) == shown + ["{1700 + at}"]
      expect years_saved(tab) == if is_full { saved } else { years_shown(tab) }
    }

    for place, it in tabs {
      if not it.texts(css(".notice")).any(notice => notice.contains("isn't saved")) {
        expect years_shown(it) == years_saved(it)
        seen[place] = years_shown(it)
      }
    }
  }
}
