import ../rules/records { Extract }
import ../sample/scribe { Scribe }
import ./rewording { reword }

// What would be shown for a correction, with the unsure marks in []. It's empty if nothing is
// asked.
fn asked(before: Str, marked: [Str], text: Str) -> Text {
  var scribe = Scribe {}
  scribe.paste("Census", 1801, before)
  for words in marked { _ = scribe.mark(words) }
  was = scribe.archive.records
  now = reword(was, Extract { ..was.extracts[0], text })
  marks = find_unsure_marks(was, now, scribe.extract) else return ""
  marks.lines_after().runs.map(it => if it.is_marked { "[{it.text}]" } else { it.text }).join("")
}

test "it asks when the changed lines have a mark's words more or fewer times" {
  expect asked("Jón, 45", ["Jón"], "Jón, 45, and Jón, 12") == "[Jón], 45, and Jón, 12"
  expect asked("Jón, 45, and Jón, 12", ["Jón"], "Jón, 12") == "[Jón], 12"
  expect asked("Jón, 45", ["Jón"], "Jón Pálsson, 12, and Jón, 45")
    == "[Jón] Pálsson, 12, and Jón, 45"
  expect asked("his son", ["his"], "his wife and his son") == "[his] wife and his son"

  // The namesake needn't be on the same line, and a stop is enough to change one.
  expect asked("Jón, 45\nUna", ["Jón"], "Jón, 46\nUna\nJón, 12") == "[Jón], 46 …"
  expect asked("Jón, 45", ["Jón"], "Jón, 45.\nJón, 12") == "[Jón], 45. …"

  // A mark may run over a line's end.
  expect asked("Jón\nPálsson, Jón Pálsson", ["Jón\nPálsson"], "Jón\nPálsson") == "[Jón\nPálsson]"
}

test "it asks when the words under a mark change at all" {
  expect asked("Jón, 45\nJón, 12", ["Jón"], "Jóni, 45\nJón, 12") == "[Jóni], 45 …"
  expect asked("Jón Pálsson", ["Jón Pálsson"], "Jón Ari Pálsson") == "[Jón Ari Pálsson]"
  expect asked("Una and his son", ["Una", "his"], "Una and her son") == "Una and [her] son"
  expect asked("the widower", ["the widower"], "the widow") == "[the widow]"
  expect asked(
    "Guðrún Jónsd., dóttir hans, 10",
    ["Guðrún Jónsd", "dóttir hans"],
    "Guðrún Pálsdóttir, dóttir hans, 12\nGuðrún Jónsdóttir, dóttir hans, 11",
  ) == "[Guðrún Pálsdóttir], [dóttir hans], 12 …"
}

test "it shows each unsure mark in its whole line, and no other mark" {
  long = "Ari, who came from the north in the spring of that year with"
  expect asked("{long} Jón and Jón", ["Ari", "Jón", "Jón"], "{long} Jón and Jón and Jón")
    == "{long} [Jón] and [Jón] and Jón"
}

test "it doesn't ask otherwise" {
  // The mark's own line is as it was.
  expect asked("Jón, 45", ["Jón"], "Jón, 12\nJón, 45") == ""
  expect asked("Jón, 45\nUna", ["Jón"], "Jón, 45\nUna and Jón") == ""

  // Its words are there as often as before.
  expect asked("Jón, 45, and Jón, 12", ["Jón"], "Jón, 46, and Jón, 13") == ""
  expect asked("Jón, 45", ["Jón"], "Jón, 45, and Jóns son Ari Jónsson") == ""
  expect asked("Jón Pálsson", ["Jón Pálsson"], "Jón Árnason and Jón Pálsson") == ""
}
