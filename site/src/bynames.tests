// Words such as "yngri" and "á Hóli" are no surnames, and any given name can make one.
import test_tabs { BrowserTab, css }
import ./driver { cards, go_to, offer, open_households, open_mention, saved_records }

with test_tabs

const wives = "match: Guðrún Pálsdóttir / Guðrún Pálsdóttir"

pub fn open_farmers(later: Str) -> BrowserTab {
  open_households([
    (1835, "Jón Einarsson yngri, bóndi, 40 / Guðrún Pálsdóttir, kona hans, 38"),
    (1840, "{later}, bóndi, 45 / Guðrún Pálsdóttir, kona hans, 43"),
  ])
}

test "farmers are told apart by their patronymics, or as the elder and the younger" {
  (later, marked, doubt) = each(
    ("Jón Oddsson yngri", "Jón Oddsson", "Their surnames differ."),
    (
      "Jón Einarsson eldri",
      "Jón Einarsson",
      "One is called eldri (the elder), and the other yngri (the younger).",
    ),
  )

  tab = open_farmers(later)
  expect cards(tab) == ["Fair {wives}"] and offer(tab).is_empty()
  expect not tab.has_text(css(".evidence"), "husband")
  go_to(tab, "Records")
  open_mention(tab, "Manntal, 1840", marked)
  tab.click("Compare with Jón Einarsson yngri (b. c. 1795)")
  expect tab.texts(css("dialog .verdict")) == ["Doubtful"]
  expect tab.texts(css("dialog .doubt")) == [doubt]
}

test "a word after a name parts no man from himself, and each mention keeps its whole name" {
  later = each("Jón Einarsson", "Jón á Hóli")
  tab = open_farmers(later)
  expect cards(tab).sorted() == ["Strong {wives}", "Strong match: Jón Einarsson yngri / {later}"]
  tab.click("Merge 2 strong matches")
  expect saved_records(tab).mentions.filter(it => it.sex == :male).map(it => it.label)
    == ["Jón Einarsson yngri", later]
}

test "a Pálsson can be the son of Jón Páll" {
  tab = open_households([
    (1835, "Jón Páll Einarsson, bóndi, 40 / Einar, sonur hans, 10"),
    (1845, "Einar Pálsson, vinnumaður, 20"),
  ])
  expect cards(tab) == ["Fair match: Einar / Einar Pálsson"] and tab.count(css(".doubt")) == 0
}
