import ../matching/comparison { compare }
import ../matching/profile { build_profiles }
import ../reading/kin { Kin }
import ../rules/archive { Archive }
import ../rules/fixtures { hunch }
import ../rules/records { Id, Role, Tie }
import ../sample/scribe { Scribe }
import ./story { story_of }

// So few, and mostly Jóns, that relatives often read alike.
table Called | words: Str {
  jon        | "Jón"
  young_jon  | "Jón"
  helga      | "Helga"
}

data Listed { called: Called, kin: Kin }
type Household = List<Listed> where it.size <= 5
type Households = List<Household> where it.size <= 4
type Decision = merge(u8, u8) | keep_apart(u8, u8)

// Einar is in each household, and the later ones are pasted first. What's refused is left out.
fn einars_farm(households: [Household], decisions: [Decision]) -> (Archive, Id) {
  var scribe = Scribe {}, relatives = List<Id>()
  scribe.paste("A loose leaf", none, "Einar")
  einar = scribe.mark("Einar")
  for at, household in households {
    scribe.paste("Census", 1800 - at, "Einar {household.map(it => it.called.words).join(" ")}")
    head = scribe.mark("Einar")
    scribe.archive.merge(einar, head, hunch)
    for it in household {
      id = scribe.mark(it.called.words)
      if it.called == :young_jon { scribe.archive.add_fact(id, :born(1790)) }
      scribe.link("Einar", id, it.kin, head) catch _ { continue }
      relatives.push(id)
    }
  }

  if relatives.is_empty() { return (scribe.archive, einar) }
  for decision in decisions {
    (:merge(one, other) | :keep_apart(one, other)) = decision
    (first, second) = (relatives[one % relatives.size], relatives[other % relatives.size])
    if decision is :merge(_, _) {
      scribe.archive.merge(first, second, hunch) catch _ { continue }
    } else {
      scribe.archive.keep_apart(first, second) catch _ { continue }
    }
  }

  (scribe.archive, einar)
}

// The sentence about a man in which a tie's other end belongs.
table sentence_for(role: Role, is_subject: Bool) -> Str {
  :father or :mother | true  => "was the son of"
  :father or :mother | false => "was the father of"
  :foster_parent     | true  => "was fostered by"
  :foster_parent     | false => "fostered"
  :spouse            | _     => "was married to"
  :sibling           | _     => "was the brother of"
  :foster_sibling    | _     => "was the foster or step brother of"
}

const sentences: List<Text> = [
  "was the son of",
  "was fostered by",
  "was the brother of",
  "was the foster or step brother of",
  "was married to",
  "was the father of",
  "fostered",
]

// A slow model, worked out from the ties: the words for each relative, and their sources.
fn family_of(man: Id, archive: Archive) -> List<(Text, List<Int>)> {
  (records, people) = (archive.records, archive.people)
  profiles = build_profiles(archive)
  sources = records.extracts.sorted_by(it => it.order())
  var told = List<(Text, List<Int>)>()
  for sentence in sentences {
    var stated = List<(Bool, Int, Id)>()
    for at, extract in sources {
      for tie in records.ties_in(extract.id) {
        is_subject = people.of(tie.subject) == man
        if sentence_for(tie.role, is_subject) != sentence { continue }
        other = people.of(if is_subject { tie.relative } else { tie.subject })
        stated.push((tie.role == :mother, at + 1, other))
      }
    }

    // Fathers come before mothers.
    in_order = Set.of(stated.sorted_by(it => it.0).map(it => it.2))
    var earlier = List<Profile>()
    for id in in_order {
      relative = profiles[id]
      alike = earlier.filter(it => plain_words(it) == plain_words(relative))
      is_settled = alike.all(it => {
        compare(it, relative, profiles).verdict is :kept_apart | :doubtful | :own_ancestor
          | :two_mothers | :listed_separately
      })

      before = if alike.is_empty() { "" } else { "another " }
      after = if is_settled { "" } else { " (perhaps the same person)" }
      cited = List
        .filled_by(sources.size, at => at + 1)
        .filter(number => stated.any(it => it.1 == number and it.2 == id))
      told.push(("{before}{plain_words(relative)}{after}", cited))
      earlier.push(relative)
    }
  }

  told
}

fn plain_words(relative: Profile) -> Text {
  if relative.birth() is none { relative.name() } else { relative.title() }
}

// A clause without the words that join it to the others.
fn relative_in(clause: Clause) -> Text {
  var words = clause.text
  for opening in sentences.flat_map(it => ["Einar {it} ", "He {it} "]) + ["and "] {
    words = Text(words.strip_prefix(opening) else words)
  }

  words.strip_suffix(".") else words.strip_suffix(",") else words
}

test "each relative is told once, apart from the others, with just their own sources" (
  households: Households,
  decisions: List<Decision>,
) {
  (archive, einar) = einars_farm(households, decisions)
  profiles = build_profiles(archive)
  story = story_of(profiles[einar], archive, profiles)
  expect story.summary.map(it => (relative_in(it), it.sources)) == family_of(einar, archive)
}
