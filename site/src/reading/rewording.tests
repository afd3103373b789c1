import ../rules/loading { is_whole }
import ../sample/scribe { Scribe }

// What the marks cover, and their labels, once "Jón Pálsson and his wife Helga" has been corrected.
fn marks_after(text: Str) -> List<Text> {
  var scribe = Scribe {}
  scribe.paste("Deed", 1700, "Jón Pálsson and his wife Helga")
  jon = scribe.mark("Jón Pálsson")
  scribe.link("his wife", scribe.mark("Helga"), :wife, jon)
  records =
    reword(scribe.archive.records, Extract { id: scribe.extract, source: "Deed", year: none, text })
  expect is_whole(records)
  records.mentions.map(it => "{words_at(text, it.span)}={it.label}")
    + records.ties.map(it => Text(words_at(text, it.phrase)))
}

expect marks_after("Þá came Jón Pálsson, 40, and his young wife Helga.")
  == ["Jón Pálsson=Jón Pálsson", "Helga=Helga", "his young wife"]

expect marks_after("Jóni Pálssyni and his widow Halla")
  == ["Jóni Pálssyni=Jón Pálsson", "Halla=Halla", "his widow"]

expect marks_after("Jón Pálsson and his wife") fails LostMark { words: "Helga" }

test "any correction keeps the records whole, or is refused" (text: Text) {
  _ = marks_after("Jón {text} wife Helga") catch _ { return }
}
