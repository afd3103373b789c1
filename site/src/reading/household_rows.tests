import ../sample/scribe { Scribe }

// A slash parts the lines.
pub fn pasted(text: Str) -> Scribe {
  var scribe = Scribe {}
  scribe.paste("Manntal", 1835, text.replace(" / ", "\n"))
  scribe
}

pub fn rows_of(scribe: Scribe) -> List<Row> {
  read_rows(scribe.archive, scribe.archive.records.extract(scribe.extract) else panic("it's there"))
}

// Each row as its given name, its age, its relation and the numbers of the rows that it's "of".
fn guesses(scribe: Scribe) -> List<Text> {
  rows_of(scribe).map(row => {
    words: List<Text> = [row.label.cut(' ').0, row.age, row.kin?.name else ""]
    (words + row.owners.map(at => "#{at + 1}")).filter(it => it != "").join(" ")
  })
}

test "each line with a name gets a row for its first name, marked or dotted" {
  var scribe = pasted("Hóll, 1. býli / Hjá Jóni Pálssyni og Ara / 2 kýr / her ward Zakarías og Una")
  scribe.archive.relabel(scribe.mark("Ara"), :name, "Ari", :male)
  _ = scribe.mark("her")
  zakarias = scribe.mark("Zakarías")
  expect rows_of(scribe).map(it => (it.label[..], it.sex.name, it.mention))
    == [("Jón Pálsson", "male", none), ("Zakarías", "unknown", some(zakarias))]
  expect rows_of(pasted("Nobody lives here")).is_empty()
}

test "a pronoun passes over children, except for a wife or husband" {
  expect guesses(
    pasted("Jón / Ari, his son / Páll, his stepson / Una, his mother / Helga, his wife")
  ) == ["Jón", "Ari son #1", "Páll foster_child #1", "Una mother #1", "Helga wife #3"]
  expect guesses(
    pasted("Una / Helga, her child / Ari, her son / Jón, her husband / Páll, their son")
  ) == ["Una", "Helga child #1", "Ari son #1", "Jón husband #2", "Páll son #2 #4"]
}

test "nobody who fits leaves it open" {
  expect guesses(pasted("Ari, sonur bónda / Jón, his brother / Una, her sister / Páll, their son"))
    == ["Ari son", "Jón brother", "Una sister", "Páll son"]
}

test "a widow by herself is no couple, and an age stays on its line" {
  expect guesses(pasted("1. Jón / 2. Una, kona bónda, 30 / 3. Þóra, ekkja / 4. Ari, barn hjóna, 2"))
    == ["Jón", "Una 30 wife #1", "Þóra wife", "Ari 2 child #1 #2"]
}

test "in-laws have no relation, and a foster child isn't one by birth" {
  expect guesses(pasted("Jón / Una, his mother-in-law / Ari, his foster son / Páll, his grandson"))
    == ["Jón", "Una", "Ari foster_child #1", "Páll"]
  expect guesses(pasted("Jón has a foster / son, Ari")) == ["Jón", "Ari foster_child"]
}
