// Puts statements into words.
import ../rules/archive { Archive }
import ../rules/records { Detail, Id, Tie }
import ./profile { Profile, Profiles, relations_of }

// A mention's own name, or else its person's, since "his" would tell the reader little.
pub fn name_of(mention: Id, archive: Archive, profiles: Profiles) -> Text {
  if archive.records.mention(mention) is some(own) and own.form == :name { return own.label }
  profiles[archive.people.of(mention)].name()
}

pub fn tie_text(tie: Tie, archive: Archive, profiles: Profiles) -> Text {
  word = relations_of(tie.role).0.word(profiles[archive.people.of(tie.relative)].sex())
  "{name_of(tie.relative, archive, profiles)} is the {word} of {name_of(tie.subject, archive, profiles)}"
}

// What a tie makes its subject, or else its relative, as in "wife of Einar".
pub fn marked_tie_text(tie: Tie, is_subject: Bool, archive: Archive, profiles: Profiles) -> Text {
  (relation, inverse) = relations_of(tie.role)
  (own, kind, other) = if is_subject {
    (tie.subject, inverse, tie.relative)
  } else {
    (tie.relative, relation, tie.subject)
  }

  "{kind.word(profiles[archive.people.of(own)].sex())} of {name_of(other, archive, profiles)}"
}

pub fn detail_text(detail: Detail) -> Text {
  match detail {
    :born(year) => "Born in {year}"
    :aged(age) => "Aged {age}"
    :lived_at(place) => "Lives at {place}"
    :died(year) => "Died in {year}"
    :noted(note) => note
  }
}

pub fn relatives_text(person: Profile, profiles: Profiles) -> Text {
  person.relatives
    .sorted_by(it => Int(it.relation))
    .map(it => {
      relative = profiles[it.person]
      "{it.relation.word(relative.sex())} {relative.name()}"
    })
    .join(" · ")
}
