import ../sample/sample { sample_records }
import ./words { words_at }

test "the pieces of an extract spell its text" (text: Text) {
  for extract in sample_records.extracts + [Extract { id: 0, source: "", year: none, text }] {
    pieces = lay_out(sample_records, extract)
    expect pieces.map(it => words_at(extract.text, it.span)).join("") == extract.text
  }
}

test "a click takes in the whole of a name or a kin phrase" {
  extract = Extract { id: 0, source: "", year: none, text: "Jón Pálsson met his wife" }
  targets = lay_out(Records {}, extract).filter(it => it.content != :gap).map(it => it.target())
  expect targets.map(it => words_at(extract.text, it))
    == ["Jón Pálsson", "Jón Pálsson", "met", "his", "his wife"]
}
