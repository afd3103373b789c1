import unicode
import ./spotting { read_words, spot_kin_phrases, spot_names }
import ./words { hull }

fn names_in(text: Str) -> List<Mention> {
  var mentions = List<Mention>()
  for id, span in spot_names(text) {
    it = read_words(words_at(text, span))
    mentions.push(Mention { id, extract: 0, span, form: it.form, label: it.label, sex: it.sex })
  }

  mentions
}

// Marks the names, and says what would be guessed for each kin phrase.
fn guesses(text: Str, taken: [Id] = []) -> List<Text> {
  mentions = names_in(text)
  spot_kin_phrases(text).map(phrase => told(guess_link(text, mentions, phrase, taken), mentions))
}

fn told(link: Link, mentions: [Mention]) -> Text {
  "{label_of(mentions, link.holder)}, {link.kin?.label else "?"} of {label_of(mentions, link.owner)}"
}

fn label_of(mentions: [Mention], id: Id?) -> Text { mentions[id else return "?"].label }

expect guesses("Jón came with his daughter Helga.") == ["Helga, daughter of Jón"]
expect guesses("Jón, son of Einar Jónsson") == ["Jón, son of Einar Jónsson"]
expect guesses("Jón died, and Einar his son has the lease.") == ["Einar, son of Jón"]
expect guesses("His widow Þóra") == ["Þóra, wife of ?"]

test "each line of a census refers to the head of the household" {
  census = "Jón, bóndi\nKristín, kona hans\nEinar, sonur þeirra\nSigríður, móðir hans"
  expect guesses(census) == ["Kristín, wife of Jón", "Einar, son of Jón", "Sigríður, mother of Jón"]
  expect guesses(census, taken: [0])[1] == "Einar, son of Kristín"
}

test "a comma or a line's end makes no compound, and nor does a longer word" {
  text = each(
    "Jón\nAri, his son in lawful marriage",
    "Jón\nAri, his son, in law the heir",
    "Jón\nAri, his son\nIn law he is the heir",
    "Jón\nAri, his son in\nLaw Rock",
    "Ari, servant of God, son of Jón",
    "Ari, servant of God\nson of Jón",
    "Ari of Grandi son of Jón",
  )

  expect guesses(text) == ["Ari, son of Jón"]
}

expect guesses("Jón\nÞóra, his step-mother-in-law").is_empty()

test "an Icelandic word that's broken at a hyphen is read whole" {
  expect guesses("Jón\nÞóra, tengda-\nmóðir hans").is_empty()
  expect guesses("Jón\nAri, sonar-sonur hans").is_empty()
  expect guesses("Jón\nÞóra, stjúp-\nmóðir hans") == ["Þóra, foster or stepparent of Jón"]
}

table Joint          | written: Str {
  space              | " "
  hyphen             | "-"
  spaced_hyphen      | " - "
  two_spaces         | "  "
  fixed_space        | "\u{a0}"
  printers_hyphen    | "\u{2010}"
  fixed_hyphen       | "\u{2011}"
  hyphen_at_line_end | "-\n"
}

type Compound = in_law(Joint, Joint) | grand(Joint) | god(Joint) | one_word
type Letters = small | capital | first_capital

fn spelled(word: Str, letters: Letters) -> Text {
  match letters {
    :small => word
    :capital => unicode.upper(word)
    :first_capital => {
      first = unicode.first_graphemes(word, 1)
      unicode.upper(first) + word[first.size..]
    }
  }
}

fn word_for(kin: Kin, pick: u8, letters: Letters) -> Text {
  known = kin.words.words().list()
  spelled(known[pick % known.size], letters)
}

// Whether each run of words in the phrase gives a tie as it's guessed, with its two people chosen.
fn ties_guessed(phrase: Str) -> List<Bool> {
  text = "Jón, farmer\nÞóra, {phrase}, 60"
  all = find_words(text)
  words = all[3..all.size - 1]
  var found = List<Bool>()
  for at, first in words {
    for last in words[at..] {
      span = hull(first, last)
      link = Link { ..guess_link(text, names_in(text), span, []), holder: 1, owner: 0 }
      found.push(link.tie(:male, span) is not none)
    }
  }

  found
}

test "a kin word gives a tie by itself, but no part of a compound of it does" (
  kin: Kin,
  pick: u8,
  compound: Compound,
  letters: (Letters, Letters),
) {
  word = word_for(kin, pick, letters.0)
  expect ties_guessed(word) == [true] and spot_kin_phrases("his {word}").size == 1

  phrase = match compound {
    :in_law(one, other) =>
      "{word}{one.written}{spelled("in", letters.1)}{other.written}{spelled("law", letters.1)}"
    :grand(joint) => "{spelled("grand", letters.1)}{joint.written}{word}"
    :god(joint) => "{spelled("god", letters.1)}{joint.written}{word}"
    :one_word => "{spelled("tengda", letters.1)}{word}"
  }

  expect not ties_guessed("his {phrase} of").has(true)
  expect spot_kin_phrases("his {phrase} of").is_empty()
}

test "a hyphen in a word that ends in a kin word changes nothing that's guessed" {
  (start, end) = each(
    ("tengda", "móðir"),
    ("guð", "faðir"),
    ("sonar", "sonur"),
    ("móður", "bróðir"),
    ("barna", "barn"),
    ("ljós", "móðir"),
    ("vinnu", "kona"),
    ("stjúp", "faðir"),
    ("fóstur", "dóttir"),
    ("step", "son"),
    ("step", "brother"),
    ("step", "sister"),
    ("fóstur", "bróðir"),
    ("fóstur", "systur"),
    ("stjúp", "bróður"),
    ("stjúp", "systir"),
  )

  for hyphen in ["-", "-\n", "\u{2010}", "\u{2010}\n", "\u{ad}", "\u{ad}\n"] {
    broken = "{start}{hyphen}{end}"
    whole = guesses("Jón\nAri, {start}{end} hans")
    expect guesses("Jón\nAri, {broken} hans") == whole
    if whole.is_empty() { expect not ties_guessed("{broken} hans").has(true) }
  }
}

expect guesses("Jón\nAri, half-brother of Jón") == ["Ari, brother of Jón"]

test "the Icelandic words for a foster or step sibling are known" {
  word = each("fósturbróðir", "fóstursystir", "stjúpbróðir", "stjúpsystir")
  expect guesses("Jón\nSturla, {word} hans") == ["Sturla, foster or step sibling of Jón"]
}

test "no step or foster phrase gives a tie of blood, in either language" {
  kin = each(Kin.all)
  for word in kin.words.words() {
    for foster in ["step", "foster", "adopted", "stjúp", "fóstur"] {
      for joint in [" ", "-", ""] {
        phrase = "{foster}{joint}{word}"
        link = guess_link(phrase, [], Span { start: 0, end: phrase.size }, [])
        role = Link { ..link, holder: 0, owner: 1 }.tie(:male, Span { start: 0, end: 1 })?.role
        expect (phrase, role is some(:mother | :father | :sibling)) == (phrase, false)
      }
    }
  }
}

// Says what would be guessed for the words in ‹›, with those in [] marked as the page would.
fn guess_for(marked: Str) -> Text {
  var text = "", mentions = List<Mention>(), opened: Size = 0, phrase = Span { start: 0, end: 0 }
  for letter in marked.chars {
    match letter {
      '‹' => phrase.start = text.size
      '›' => phrase.end = text.size
      '[' => opened = text.size
      ']' => {
        (span, it) = (Span { start: opened, end: text.size }, read_words(text[opened..]))
        id = mentions.size
        mentions.push(Mention { id, extract: 0, span, form: it.form, label: it.label, sex: it.sex })
      }
      else => text.push_char(letter)
    }
  }

  told(guess_link(text, mentions, phrase, []), mentions)
}

table Gap     | written: Str | is_straight: Bool {
  space       | " "          | true
  spaces      | "   "        | true
  fixed_space | "\u{a0}"     | true
  colon       | ": "         | true
  comma       | ", "         | false
  stop        | ". "         | false
  dash        | " - "        | false
  line_end    | "\n"         | false
  colon_line  | ":\n"        | false
  age         | " 12 "       | false
  word        | " bónda "    | false
}

table Person     | written: Str          | label: Str          | is_declined: Bool {
  nominative     | "Páll Bjarnason"      | "Páll Bjarnason"    | false
  respelled      | "Gudrunn"             | "Guðrún"            | false
  woman          | "Helga"               | "Helga"             | false
  unknown        | "Kols Jónssonar"      | "Kols Jónsson"      | false
  description    | "the farmer"          | "the farmer"        | false
  genitive       | "Jóns"                | "Jón"               | true
  woman_genitive | "Guðrúnar Pálsdóttur" | "Guðrún Pálsdóttir" | true
  dative         | "Sigurði"             | "Sigurður"          | true
  man_like_woman | "Helga Jónssonar"     | "Helgi Jónsson"     | true
}

test "with no pronoun, only “of” or a declined name says whose relative it is" (
  kin: Kin?,
  pick: u8,
  letters: Letters,
) {
  word = if kin is some(known) { word_for(known, pick, letters) } else { "bóndi" }
  relation = kin?.label else "?"
  for (opening, before) in [("", "?"), ("[Oddur]\n[Ari], ", "Ari"), ("[Ari] and [he]\n", "Ari")] {
    for ending in ["", " {spelled("of", letters)}"] {
      for gap in Gap.all {
        for next in Person.all {
          expected = if not gap.is_straight {
            "{before}, {relation} of ?"
          } else if ending != "" or next.is_declined {
            "{before}, {relation} of {next.label}"
          } else {
            "{next.label}, {relation} of ?"
          }

          marked = "{opening}‹{word}{ending}›{gap.written}[{next.written}]\n[Þóru]"
          expect (marked, guess_for(marked)) == (marked, expected)
        }
      }
    }
  }
}

// A pronoun isn't a marked person, and a word that only ends in those letters isn't "of".
expect guess_for("[Ari], ‹son of› [him] and [Jóns]") == "Ari, son of ?"
expect guess_for("[Ari], ‹father thereof› [Jón]") == "Jón, father of ?"

type Chain = apostrophe | curly_apostrophe | with_of | side_by_side | with_colon

test "a phrase about a relative's relative isn't ready to link, in whole or in part" (
  near: (Kin, u8),
  far: (Kin, u8),
  chain: Chain,
  letters: Letters,
  adjective: Bool,
) {
  (between, own) = (word_for(near.0, near.1, letters), word_for(far.0, far.1, letters))
  (s, of, late) =
    (spelled("s", letters), spelled("of", letters), if adjective { "late " } else { "" })
  (opening, middle, ending) = match chain {
    :apostrophe => ("", "his {late}{between}", "'{s} {late}{own}")
    :curly_apostrophe => ("", "his {late}{between}", "’{s} {late}{own}")
    :with_of => ("{own} {of} ", "his {late}{between}", "")
    :side_by_side => ("{own} ", "{between} hans", "")
    :with_colon => ("{own}: ", "{between} hans", "")
  }

  (above, below) = ("[Jón], farmer\n[Ari], ", "\n[Páll], farmhand")
  expect guess_for("{above}{opening}‹{middle}›{ending}{below}") == "?, {near.0.label} of ?"

  phrase = opening + middle + ending
  words = find_words(phrase)
  for at, first in words {
    for last in words[at..] {
      selected = phrase[first.start..last.end]
      marked = "{above}{phrase[..first.start]}‹{selected}›{phrase[last.end..]}{below}"
      guessed = guess_for(marked)

      // Cut short, "son of his" is an ordinary phrase with a pronoun.
      is_ordinary = selected == "{own} {of} his" or selected == "{own} {of} his late"
      expect (marked, guessed.has('?')) == (marked, not is_ordinary)
      if find_words(selected)
            .count(it => words_at(selected, it) == between or words_at(selected, it) == own)
          == 2 {
        expect guessed.starts_with("?, ") and guessed.ends_with(" of ?")
      }
    }
  }
}

test guess_for {
  // The one in between is marked, so there's somebody for the phrase to be about.
  "[Jón], by leave of ‹his wife› [Guðrún]"         => "Guðrún, wife of Jón"
  "[Jón]\n[Ari], by leave of ‹his wife›: [Guðrún]" => "Guðrún, wife of Ari"
  "[Jón] sold ‹[his wife]›'s field"                => "his wife, wife of Jón"
  "[Ari], by leave of ‹father› [Jón]"              => "Jón, father of ?"

  // A marked pronoun isn't such a person, and nor is someone further on.
  "[Jón]\n[Ari], ‹[his] wife›'s son"               => "?, wife of ?"
  "[Jón]\n[Ari], ‹his wife›'s son [Páll]"          => "?, wife of ?"
  "[Jón]\n[Ari], son of ‹his wife›, [Guðrún]"      => "?, wife of ?"
  "[Jón]\n[Ari], the ‹widow›'s son"                => "?, wife of ?"

  // Two kin words leave both people open, whoever is marked.
  "[Jón] and ‹his wife's son› [Ari]"               => "?, wife of ?"
  "[Jón] and ‹his wife [Guðrún] and son›"          => "?, wife of ?"
  "[Ari], ‹son of the widow of› [Jón]"             => "?, son of ?"

  // None of these speaks of anyone in between.
  "[Jón], a widower\n‹His daughter› came"          => "Jón, daughter of ?"
  "[Jón]\n[Þóra], widow, ‹his mother›"             => "Þóra, mother of Jón"
  "[Jón]\n[Þóra], spoken of\n‹his mother›"         => "Þóra, mother of Jón"
  "[Jón]\n[Þóra], under his roof ‹his mother›"     => "Þóra, mother of Jón"
  "[Jón]\n[Þóra], '‹his mother›'"                  => "Þóra, mother of Jón"
  "[Jón]\n[Þóra], ‹his mother›'sick'"              => "Þóra, mother of Jón"
  "[Jón]\n[Þóra], ‹his mother› of 73 years"        => "Þóra, mother of Jón"
}

test "the kin word of a step or foster phrase gives the relation of the whole phrase" (
  kin: Kin,
  pick: u8,
  joint: Joint?,
  letters: (Letters, Letters),
) {
  word = word_for(kin, pick, letters.0)
  expected: Kin = match kin {
    :son | :daughter | :child => :foster_child
    :father | :mother => :foster_parent
    :brother | :sister => :foster_sibling
    else => kin
  }

  for foster in ["step", "foster", "adopted"] {
    // With no joint, the line breaks at the space.
    prefix = spelled(foster, letters.1) + (joint?.written else "\n")
    expect guess_for("[Ari], ‹{prefix}{word}›") == "Ari, {expected.label} of ?"
    expect guess_for("[Ari], {prefix}‹{word}›") == "Ari, {expected.label} of ?"
    expect guess_for("[Ari], {prefix}‹{word} of› [Jón]") == "Ari, {expected.label} of Jón"

    // These aren't such phrases, and a step-mother-in-law is an in-law.
    for other in ["{foster}. ", "{foster}, ", "door{foster} "] {
      expect guess_for("[Ari], {other}‹{word}›") == "Ari, {kin.label} of ?"
    }

    expect guess_for("[Ari], {prefix}‹{word}›-in-law") == "Ari, ? of ?"
  }
}
