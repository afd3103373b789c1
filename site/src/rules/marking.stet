// The changes to what's marked that join nobody and take nobody apart. Adding a tie is in
// archive.stet, since it's tested as a merger is.
part of archive

pub fn Archive.add_extract(edit self, source: Str, year: Year?, text: Str) -> Id {
  id = next_id(edit @records)
  @records.extracts.push(Extract { id, source, year, text })
  id
}

pub fn Archive.mark(edit self, extract: Id, span: Span, form: Form, label: Str, sex: Sex) -> Id {
  if @records.extract(extract) is none { fail Refusal.missing }
  if @records.mentions.any(other => other.extract == extract and other.span.overlaps(span)) {
    fail Refusal.already_marked
  }

  id = next_id(edit @records)
  @records.mentions.push(Mention { id, extract, span, form, label, sex })
  id
}

pub fn Archive.relabel(edit self, mention: Id, form: Form, label: Str, sex: Sex) {
  spec was = old @records
  claim if fails { identical(self, old self) } else { is_correction(was, @records) }
  claim if fails Refusal.clash(clash) { is_justified(clash, was, @people) }

  // That mention is saved as it was given, and every other mention and phrase stays.
  spec place = was.mentions.find_where(it => it.id == mention)
  claim (fails Refusal.missing) == (place is none)
  claim succeeds or fails Refusal.missing or fails Refusal.clash(_)
  claim if succeeds {
    @records.mentions.size == was.mentions.size and every at in 0..was.mentions.size {
      @records.mentions[at]
        == if place == at {
          Mention { ..was.mentions[at], form, label, sex }
        } else {
          was.mentions[at]
        }
    }
  }

  claim @records.extracts == was.extracts
  claim every at in 0..was.ties.size { @records.ties[at].phrase == was.ties[at].phrase }

  at = @records.mentions.find_where(it => it.id == mention) else fail Refusal.missing
  var draft = copy @records
  draft.mentions[at] = Mention { ..draft.mentions[at], form, label, sex }
  @records = settle_ties(@records, draft, @people) catch clash { fail Refusal.clash(clash) }
}

pub fn Archive.set_stands_alone(edit self, mention: Id, stands_alone: Bool) {
  at = @records.mentions.find_where(it => it.id == mention) else fail Refusal.missing
  @records.mentions[at].stands_alone = stands_alone
}

pub fn Archive.add_fact(edit self, mention: Id, take detail: Detail) {
  spec given = Fact { id: old @records.next_id, mention, detail: old detail }
  claim if fails {
    identical(self, old self)
  } else {
    @records.facts == old @records.facts + [given]
  }

  if @records.mention(mention) is none { fail Refusal.missing }
  if @records.facts.any(fact => fact.mention == mention and fact.detail == detail) {
    fail Refusal.already_marked
  }

  @records.facts.push(Fact { id: next_id(edit @records), mention, detail })
}

pub fn Archive.remove_fact(edit self, fact: Id) {
  claim @records.facts == (old @records.facts).filter(it => it.id != fact)

  @records.facts.retain(it => it.id != fact)
}

pub fn Archive.remove_tie(edit self, tie: Id) {
  claim @records == Records { ..old @records, ties: (old @records.ties).filter(it => it.id != tie) }

  @records.ties.retain(it => it.id != tie)
}
