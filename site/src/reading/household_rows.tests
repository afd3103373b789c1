import ../rules/fixtures { hunch }
import ../sample/scribe { Scribe }

// A slash parts the lines.
pub fn pasted(text: Str) -> Scribe {
  var scribe = Scribe {}
  scribe.paste("Manntal", 1835, text.replace(" / ", "\n"))
  scribe
}

pub fn rows_of(scribe: Scribe) -> List<Row> {
  read_rows(scribe.archive, scribe.archive.records.extract(scribe.extract) else panic("it's there"))
}

// Each row as its given name, its age, its relation and the numbers of the rows that it's "of".
fn guesses(scribe: Scribe) -> List<Text> {
  rows_of(scribe).map(row => {
    words: List<Text> = [row.label.cut(' ').0, row.age, row.kin?.name else ""]
    (words + row.owners.map(at => "#{at + 1}")).filter(it => it != "").join(" ")
  })
}

test "each line with a name gets a row for its first name, marked or dotted" {
  var scribe = pasted("Hóll, 1. býli / Hjá Jóni Pálssyni og Ara / 2 kýr / her ward Zakarías og Una")
  scribe.archive.relabel(scribe.mark("Ara"), :name, "Ari", :male)
  _ = scribe.mark("her")
  zakarias = scribe.mark("Zakarías")
  expect rows_of(scribe).map(it => (it.label[..], it.sex.name, it.marked?.mention))
    == [("Jón Pálsson", "male", none), ("Zakarías", "unknown", some(zakarias))]
  expect rows_of(pasted("Nobody lives here")).is_empty()
}

test "a name that's marked across a line's end gives both lines its row" {
  var scribe = pasted("Hóll / Sæbjörg / Oddsdóttir, 5 / the widow")
  _ = scribe.mark("Sæbjörg\nOddsdóttir")
  _ = scribe.mark("the widow")
  expect lines_without_row(scribe.text, rows_of(scribe)) == ["Hóll", "the widow"]
}

test "a pronoun passes over children, except for a wife or husband" {
  expect guesses(
    pasted("Jón / Ari, his son / Páll, his stepson / Una, his mother / Helga, his wife")
  ) == ["Jón", "Ari son #1", "Páll foster_child #1", "Una mother #1", "Helga wife #3"]
  expect guesses(
    pasted("Una / Helga, her child / Ari, her son / Jón, her husband / Páll, their son")
  ) == ["Una", "Helga child #1", "Ari son #1", "Jón husband #2", "Páll son #2 #4"]
}

test "nobody who fits leaves it open" {
  expect guesses(pasted("Ari, sonur bónda / Jón, his brother / Una, her sister / Páll, their son"))
    == ["Ari son", "Jón brother", "Una sister", "Páll son"]
}

test "a widow by herself is no couple, and an age stays on its line" {
  expect guesses(pasted("1. Jón / 2. Una, kona bónda, 30 / 3. Þóra, ekkja / 4. Ari, barn hjóna, 2"))
    == ["Jón", "Una 30 wife #1", "Þóra wife", "Ari 2 child #1 #2"]
}

test "in-laws have no relation, and a foster child isn't one by birth" {
  expect guesses(pasted("Jón / Una, his mother-in-law / Ari, his foster son / Páll, his grandson"))
    == ["Jón", "Una", "Ari foster_child #1", "Páll"]
  expect guesses(pasted("Jón has a foster / son, Ari")) == ["Jón", "Ari foster_child"]
}

test "an age or a tie that's marked isn't guessed again, even through a pronoun" {
  var scribe =
    pasted("Jón, 40, he farms / Una, his wife, 30 / Ari, their son, 5 / Þóra, his mother")
  jon = scribe.mark("Jón")
  scribe.archive.add_fact(scribe.refer("he", jon), :aged(41))
  una = scribe.mark("Una")
  scribe.link("his wife", una, :wife, scribe.refer("his", jon))
  scribe.link("their son", scribe.mark("Ari"), :son, jon)

  // Ari was linked to only one of his parents.
  expect guesses(scribe) == ["Jón", "Una 30", "Ari 5 son #2", "Þóra mother #1"]
  rows = rows_of(scribe)
  expect rows[0].marked_ages() == [41] and rows.map(it => it.marked_ties().size) == [0, 1, 1, 0]
}

test "a phrase that's linked to someone else, or to a pronoun that's still open, gets no guess" {
  var scribe = pasted("Jón / Páll / Ari, his son / Una, his wife / Helga, his mother")
  (jon, _, ari, una) =
    (scribe.mark("Jón"), scribe.mark("Páll"), scribe.mark("Ari"), scribe.mark("Una"))
  scribe.link("his son", ari, :son, jon)
  scribe.link("his wife", una, :wife, scribe.mark("his"))
  expect guesses(scribe) == ["Jón", "Páll", "Ari", "Una", "Helga mother #2"]
  expect rows_of(scribe).map(it => it.marked_ties().size) == [0, 0, 1, 1, 0]
}

test "a tie that another line states isn't guessed again" {
  var scribe = pasted("Jón, husband of Una / Una, kona hans / Ari, sonur þeirra")
  (jon, named, una) = (scribe.mark("Jón"), scribe.mark("Una"), scribe.mark("Una"))
  scribe.link("husband of", jon, :husband, named)
  scribe.archive.merge(named, una, hunch)
  expect guesses(scribe) == ["Jón", "Una", "Ari son #1 #2"]
}

test "rows that are listed get no guesses, but a new row is guessed from what's saved of them" {
  var scribe =
    pasted("Jón, 40 / Una, kona hans / Ari, sonur þeirra / Þóra, móðir hans, 70 / Páll, barn hjóna")
  (jon, una, ari) = (scribe.mark("Jón"), scribe.mark("Una"), scribe.mark("Ari"))
  scribe.link("kona hans", una, :wife, jon)
  scribe.link("sonur þeirra", ari, :son, jon)
  scribe.archive.list_household(scribe.extract, [jon, una, ari])
  expect guesses(scribe) == ["Jón", "Una", "Ari", "Þóra 70 mother #1", "Páll child #1 #2"]
  expect rows_of(scribe).map(it => it.is_included) == [true, true, true, false, false]
}

test "someone who is listed has a row, even if they're no longer the first name on their line" {
  var scribe = pasted("Jón og Ari og Una / Páll")
  (ari, pall) = (scribe.mark("Ari"), scribe.mark("Páll"))
  scribe.archive.list_household(scribe.extract, [ari, pall])
  scribe.archive.relabel(pall, :description, "Páll", :male)
  expect rows_of(scribe).map(it => (it.label[..], it.is_included))
    == [("Jón", false), ("Ari", true), ("Páll", true)]
}
