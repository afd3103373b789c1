// Two rows of one household are different people.
import json
import test_tabs { BrowserTab, css, open_tab }
import ./driver { word }
import ./sample/scribe { Scribe }

with test_tabs

fn open_on(scribe: Scribe) -> BrowserTab {
  tab = open_tab("/")
  tab.store(:unsent, "records", json.encode(scribe.archive.records))
  tab.reload()
  tab
}

test "a merger that breaks an older rule too is refused with both sets of passages" {
  var scribe = Scribe {}
  scribe.paste("Census", 1801, "Jón Pálsson, 40\nJón, his son, 9")
  (father, son) = (scribe.mark("Jón Pálsson"), scribe.mark("Jón"))
  scribe.link("his son", son, :son, father)
  scribe.archive.list_household(scribe.extract, [father, son])

  tab = open_on(scribe)
  tab.click(word("Jón"))
  tab.click("Compare with Jón Pálsson (seen 1801)")
  expect tab.texts(css("dialog .verdict")) == ["Refused: listed separately"]
  expect tab.texts(css(".conflict h4")) == [
    "Refused: a household lists them as two people.",
    "Refused: Jón would be their own ancestor.",
  ]
  expect tab.texts(css(".conflict blockquote"))
    == ["Jón Pálsson, 40 …", "… Jón, his son, 9", "Jón Pálsson, 40 Jón, his son, 9"]
  expect tab.texts(css("dialog footer button")) == ["Close"]
}
