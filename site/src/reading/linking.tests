import ./spotting { read_words, spot_kin_phrases, spot_names }

// Marks the names, and says what would be guessed for each kin phrase.
fn guesses(text: Str, taken: [Id] = []) -> List<Text> {
  var mentions = List<Mention>()
  for id, span in spot_names(text) {
    it = read_words(words_at(text, span))
    mentions.push(Mention { id, extract: 0, span, form: it.form, label: it.label, sex: it.sex })
  }

  spot_kin_phrases(text).map(phrase => {
    link = guess_link(text, mentions, phrase, taken)
    "{label_of(mentions, link.holder)}, {link.kin.label} of {label_of(mentions, link.owner)}"
  })
}

fn label_of(mentions: [Mention], id: Id?) -> Text { mentions[id else return "?"].label }

expect guesses("Jón came with his daughter Helga.") == ["Helga, daughter of Jón"]
expect guesses("Jón, son of Einar Jónsson") == ["Jón, son of Einar Jónsson"]
expect guesses("Jón died, and Einar his son has the lease.") == ["Einar, son of Jón"]
expect guesses("His widow Þóra") == ["Þóra, wife of ?"]

test "each line of a census refers to the head of the household" {
  census = "Jón, bóndi\nKristín, kona hans\nEinar, sonur þeirra\nSigríður, móðir hans"
  expect guesses(census) == ["Kristín, wife of Jón", "Einar, son of Jón", "Sigríður, mother of Jón"]
  expect guesses(census, taken: [0])[1] == "Einar, son of Kristín"
}
